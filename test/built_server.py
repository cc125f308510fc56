"""What the large_*.sh scripts share: starting the built server, and calling it as its page would."""
import contextlib, datetime, http.cookiejar, json, os, re, socket, subprocess, tempfile, time, urllib.request, uuid

PASSWORD = "a-password"


def date_of(day):
    return str(datetime.date(1970, 1, 1) + datetime.timedelta(day))


def wait_for(attempt):
    for _ in range(600):
        try:
            return attempt()
        except (OSError, IndexError):
            time.sleep(0.05)
    raise TimeoutError


class Server:
    def __init__(self, port, log):
        self.site, self.log, self.slowest = f"http://127.0.0.1:{port}", log, {}

    def new_client(self):
        """Returns a function that calls an export, and has cookies of its own."""
        browser = urllib.request.build_opener(
            urllib.request.ProxyHandler({}), urllib.request.HTTPCookieProcessor(http.cookiejar.CookieJar()))

        def call(export, **arguments):
            headers = {"content-type": "application/json", "origin": self.site, "idempotency-key": str(uuid.uuid4())}
            request = urllib.request.Request(f"{self.site}/_calls/{export}", json.dumps(arguments).encode(), headers)
            started = time.monotonic()
            reply = browser.open(request, timeout=30).read()
            self.slowest[export] = max(self.slowest.get(export, 0), time.monotonic() - started)
            return json.loads(reply or "null")
        return call

    def signed_in(self, name):
        client = self.new_client()
        client("account/sign_in", email=f"{name}@example.com", password=PASSWORD)
        return client

    def invited(self, admin, name, role="student"):
        """Invites someone, accepts by the link that's printed, and returns their client."""
        earlier = len(self.mailed_codes())
        admin("people/invite", name=name, email=f"{name}@example.com", role=role)
        code = wait_for(lambda: self.mailed_codes()[earlier])
        self.new_client()("reset/set_password", code=code, password=PASSWORD)
        return self.signed_in(name)

    def mailed_codes(self):
        with open(self.log) as log:
            return re.findall(r"/reset#([\w.~-]+)", log.read())


@contextlib.contextmanager
def running():
    """Runs $PROGRAM on an empty desk that has one admin, and then prints each export's slowest call."""
    with socket.socket() as probe:
        probe.bind(("127.0.0.1", 0))
        port = probe.getsockname()[1]
    with tempfile.TemporaryDirectory() as folder, open(f"{folder}/log", "w") as log:
        settings = {"PORT": str(port), "DATA": f"{folder}/data", "SMTP": "log",
                    "ADMIN_EMAIL": "admin@example.com", "ADMIN_PASSWORD": PASSWORD}
        process = subprocess.Popen([os.environ["PROGRAM"]], env=os.environ | settings, stdout=log, stderr=log)
        server = Server(port, log.name)
        try:
            wait_for(lambda: socket.create_connection(("127.0.0.1", port)).close())
            yield server
        finally:
            process.terminate()
            process.wait()
    print("Slowest:", ", ".join(f"{export} {seconds:.3f} s" for export, seconds in sorted(server.slowest.items())))
