#!/bin/sh
# Lends 2,000 copies of one model through the built server, and serves a line for it. Nothing that's
# done then may take time for each pair of copies. It then removes an admin while 2,000 invitations wait.
exec python3 - <<'PYTHON'
import datetime, http.cookiejar, json, os, re, socket, subprocess, tempfile, time, urllib.request, uuid

COPIES, STUDENTS, INVITATIONS = 2000, 4, 2000
with socket.socket() as probe:
    probe.bind(("127.0.0.1", 0))
    port = probe.getsockname()[1]
site = f"http://127.0.0.1:{port}"
slowest = {}


def new_client():
    browser = urllib.request.build_opener(
        urllib.request.ProxyHandler({}), urllib.request.HTTPCookieProcessor(http.cookiejar.CookieJar()))

    def call(export, **arguments):
        headers = {"content-type": "application/json", "origin": site, "idempotency-key": str(uuid.uuid4())}
        request = urllib.request.Request(f"{site}/_calls/{export}", json.dumps(arguments).encode(), headers)
        started = time.monotonic()
        reply = browser.open(request, timeout=30).read()
        slowest[export] = max(slowest.get(export, 0), time.monotonic() - started)
        return json.loads(reply or "null")
    return call


def wait_for(attempt):
    for _ in range(600):
        try:
            return attempt()
        except (OSError, IndexError):
            time.sleep(0.05)
    raise TimeoutError


def new_student(staff, log, number):
    email, student = f"s{number}@example.com", new_client()
    staff("people/invite", name=f"S{number}", email=email, role="student")
    code = wait_for(lambda: re.findall(r"/reset#([\w.~-]+)", open(log).read())[number])
    student("reset/set_password", code=code, password="a-password")
    student("account/sign_in", email=email, password="a-password")
    return student


def serve_a_line(log):
    staff = new_client()
    staff("account/sign_in", email="admin@example.com", password="a-password")
    borrower = staff("desk/borrowers")[0]["id"]
    students = [new_student(staff, log, number) for number in range(STUDENTS)]
    due = str(datetime.date(1970, 1, 1) + datetime.timedelta(staff("desk/choices")["usual_due"]))
    items, loans = [], []
    for number in range(COPIES):
        items.append(staff("inventory/add", details={"name": "Camera", "tag": f"C{number}", "price": 100}))
        staff("inventory/group", id=items[-1], name="Camera")
        loans.append(staff("desk/check_out", item_id=items[-1], borrower_id=borrower, due=due)["loan_id"])

    for student in students:
        [listing] = student("catalog/list")["listings"]
        student("recalls/place", seen=listing["offer"])
    assert [row["loan"]["id"] for row in staff("desk/board")["loans"] if "recalled_by" in row] == loans[:STUDENTS]
    assert sum(loan.get("renewal_refusal") is None for loan in staff("borrowing/mine")["loans"]) == COPIES - STUDENTS

    assert staff("desk/take_back", loan_id=loans[-1])["hold_for"]["name"] == "S0"
    staff("inventory/retire", id=items[-1], seen_line=staff("inventory/item_file", id=items[-1])["line"])
    staff("inventory/restore", id=items[-1])
    staff("inventory/add_copy", model_name="Camera", details={"name": "Camera", "tag": "NEW", "price": 100})
    staff("schedule/add_closure", name="Snow", first=due)
    assert [it["held"]["item"]["tag"] for it in staff("desk/board")["pickups"]] == [f"C{COPIES - 1}", "NEW"]
    assert len(staff("inventory/list")) == COPIES + 1
    assert students[-1]("borrowing/mine")["recalls"][0]["place"]["number"] == STUDENTS
    assert ["held" in student("catalog/list")["listings"][0]["my_place"] for student in students] == [True, True, False, False]

    leaver = staff("people/list")[-1]["id"]
    staff("people/set_role", id=leaver, role="admin")
    for number in range(INVITATIONS):
        staff("people/invite", name="Guest", email=f"g{number}@example.com", role="staff")
    assert len(staff("people/set_disabled", id=leaver, is_disabled=True)) == INVITATIONS
    print("Slowest:", ", ".join(f"{export} {slowest[export]:.3f} s" for export in sorted(slowest)))


with tempfile.TemporaryDirectory() as folder, open(f"{folder}/log", "w") as log:
    settings = {"PORT": str(port), "DATA": f"{folder}/data", "SMTP": "log",
                "ADMIN_EMAIL": "admin@example.com", "ADMIN_PASSWORD": "a-password"}
    server = subprocess.Popen([os.environ["PROGRAM"]], env=os.environ | settings, stdout=log, stderr=log)
    try:
        wait_for(lambda: socket.create_connection(("127.0.0.1", port)).close())
        serve_a_line(log.name)
    finally:
        server.terminate()
        server.wait()
PYTHON
