# Runs the built server for a script, and calls it as its one manager.
import contextlib, http.client, json, os, subprocess, time, uuid

PORT = int(os.environ["PORT"])
EMAIL, PASSWORD = "marta@example.com", "a-long-password"


@contextlib.contextmanager
def running(data):
    settings = {"DATA": data, "ADMIN_EMAIL": EMAIL, "ADMIN_PASSWORD": PASSWORD}
    server = subprocess.Popen(
        [os.environ["PROGRAM"]], env=os.environ | settings,
        stdout=subprocess.DEVNULL, stderr=subprocess.DEVNULL,
    )
    try:
        wait_for_port()
        yield Manager()
    finally:
        server.terminate()
        server.wait()


def wait_for_port():
    for _ in range(600):
        try:
            return http.client.HTTPConnection("127.0.0.1", PORT).connect()
        except OSError:
            time.sleep(0.1)
    raise SystemExit("the server didn't start")


@contextlib.contextmanager
def promptly(step):
    began = time.monotonic()
    yield
    seconds = time.monotonic() - began
    print(f"{step}: {seconds * 1000:.0f} ms")
    assert seconds < 5, f"{step} is too slow to use"


class Manager:
    def __init__(self):
        self.connection = http.client.HTTPConnection("127.0.0.1", PORT, timeout=60)
        self.cookie = ""
        self.call("account/sign_in", email=EMAIL, password=PASSWORD)

    def call(self, export, **arguments):
        headers = {
            "Content-Type": "application/json", "Cookie": self.cookie,
            "Origin": f"http://127.0.0.1:{PORT}", "Idempotency-Key": str(uuid.uuid4()),
        }
        self.connection.request("POST", f"/_calls/{export}", json.dumps(arguments), headers)
        reply = self.connection.getresponse()
        body = reply.read()
        assert reply.status == 200, (export, reply.status, body)
        self.cookie = (reply.getheader("Set-Cookie") or self.cookie).split(";")[0]
        return json.loads(body)

    def timed(self, export, **arguments):
        with promptly(export):
            return self.call(export, **arguments)

    # She's the whole team, so her vote decides.
    def decide(self, number, outcome):
        review = self.call("cases/one", number=number)["review"]
        self.call("votes/cast", seen=review["ballot"], outcome=outcome, reason="")
        review = self.call("cases/one", number=number)["review"]
        self.call("closing/close", seen=review, outcome=outcome, reason="y" * 300)
