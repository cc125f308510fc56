#!/bin/sh
# Lends 2,000 items through the built server, and then closes the day on which they're all due. It
# then renews them all, at the end of a semester whose last day is deep in a closure.
exec python3 - <<'PYTHON'
import datetime, http.cookiejar, json, os, socket, subprocess, tempfile, time, urllib.request, uuid

ITEMS = 2000
with socket.socket() as probe:
    probe.bind(("127.0.0.1", 0))
    port = probe.getsockname()[1]
site = f"http://127.0.0.1:{port}"
browser = urllib.request.build_opener(
    urllib.request.ProxyHandler({}), urllib.request.HTTPCookieProcessor(http.cookiejar.CookieJar()))


def call(export, **arguments):
    headers = {"content-type": "application/json", "origin": site, "idempotency-key": str(uuid.uuid4())}
    request = urllib.request.Request(f"{site}/_calls/{export}", json.dumps(arguments).encode(), headers)
    return json.loads(browser.open(request, timeout=30).read() or "null")


def date_of(day):
    return str(datetime.date(1970, 1, 1) + datetime.timedelta(day))


def wait_for_server():
    for _ in range(300):
        try:
            return browser.open(f"{site}/healthz")
        except OSError:
            time.sleep(0.1)


def lend_everything_and_close():
    call("account/sign_in", email="admin@example.com", password="a-password")
    borrower = call("desk/borrowers")[0]["id"]
    day = call("desk/choices")["usual_due"]
    due = date_of(day)
    for number in range(ITEMS):
        item = call("inventory/add", details={"name": "Camera", "tag": f"C{number}", "price": 100})
        call("desk/check_out", item_id=item, borrower_id=borrower, due=due)

    started = time.monotonic()
    forecast = call("schedule/forecast", first=due)
    call("schedule/add_closure", name="Snow", first=due)
    loans = call("desk/board")["loans"]
    assert len(loans) == ITEMS and all(row["loan"]["due"] > day for row in loans)
    assert forecast["loan_count"] == ITEMS and all(row["loan"]["due"] == forecast["due"] for row in loans)
    assert len(call("catalog/list")["listings"]) == ITEMS
    print(f"Moved and listed {ITEMS} loans in {time.monotonic() - started:.2f} s.")


def renew_everything():
    loans = call("borrowing/mine")["loans"]
    last_open = loans[0]["due"] + 7
    call("schedule/add_closure", name="Summer", first=date_of(last_open + 1), last=date_of(last_open + 120))

    started = time.monotonic()
    call("schedule/set_last_day", change={"was": None, "now": date_of(last_open + 120)})
    for loan in loans:
        assert call("borrowing/renew", loan_id=loan["id"], seen_due=loan["due"]) == last_open
    assert sum(loan["renewal_refusal"] == "at_last_day" for loan in call("borrowing/mine")["loans"]) == ITEMS
    print(f"Renewed and listed {ITEMS} loans in {time.monotonic() - started:.2f} s.")


with tempfile.TemporaryDirectory() as folder:
    settings = {"PORT": str(port), "DATA": f"{folder}/data",
                "ADMIN_EMAIL": "admin@example.com", "ADMIN_PASSWORD": "a-password"}
    server = subprocess.Popen([os.environ["PROGRAM"]], env=os.environ | settings, stderr=subprocess.DEVNULL)
    try:
        wait_for_server()
        lend_everything_and_close()
        renew_everything()
    finally:
        server.terminate()
        server.wait()
PYTHON
