# Drives Chromium for a script. A scene's clock is simulated, so it can't tell that a page is slow.
import json, os, select, shutil, subprocess, tempfile, time

PROGRAM = os.environ.get("CHROME_PATH") or shutil.which("chromium") or shutil.which("google-chrome")
PATIENCE = 60  # seconds


def skip_if_missing():
    if not PROGRAM:
        with open(os.environ["SKIP_FILE"], "w") as reason:
            reason.write("Chromium isn't on PATH, and CHROME_PATH isn't set.")
        raise SystemExit(0)


class Tab:
    def __init__(self, address, cookie):
        self.profile = tempfile.TemporaryDirectory(ignore_cleanup_errors=True)
        flags = [
            "--headless", "--remote-debugging-pipe", "--disable-background-networking",
            "--window-size=1280,900", f"--user-data-dir={self.profile.name}",
        ]
        if os.geteuid() == 0:
            flags.append("--no-sandbox")  # It won't start as root otherwise.

        # Its debugger reads from descriptor 3, and writes to 4.
        self.process = subprocess.Popen(
            ["sh", "-c", 'exec "$@" 3<&0 4>&1 </dev/null >/dev/null 2>&1', "sh", PROGRAM, *flags],
            stdin=subprocess.PIPE, stdout=subprocess.PIPE,
        )
        self.last_id, self.unread, self.session = 0, b"", {}
        target = self.send("Target.createTarget", url="about:blank")
        self.session = self.send("Target.attachToTarget", flatten=True, **target)
        name, value = cookie.split("=", 1)
        self.send("Network.setCookie", name=name, value=value, url=address)
        self.send("Page.navigate", url=address)

    def __enter__(self):
        return self

    def __exit__(self, *_):
        self.process.terminate()
        self.process.wait()
        self.profile.cleanup()

    def send(self, method, **params):
        self.last_id += 1
        message = {"id": self.last_id, "method": method, "params": params} | self.session
        self.process.stdin.write(json.dumps(message).encode() + b"\0")
        self.process.stdin.flush()
        while (reply := self.receive()).get("id") != self.last_id:
            pass
        assert "error" not in reply, reply
        return reply["result"]

    def receive(self):
        while b"\0" not in self.unread:
            assert select.select([self.process.stdout], [], [], PATIENCE)[0], "the page has frozen"
            more = os.read(self.process.stdout.fileno(), 1 << 20)
            assert more, "Chromium has stopped"
            self.unread += more
        message, self.unread = self.unread.split(b"\0", 1)
        return json.loads(message)

    def run(self, script):
        reply = self.send("Runtime.evaluate", expression=script, returnByValue=True, awaitPromise=True)
        assert "exceptionDetails" not in reply, reply
        return reply["result"].get("value")

    def texts(self, selector):
        return self.run(f"[...document.querySelectorAll({json.dumps(selector)})].map(it => it.textContent)")

    # Returns once an element with this whole text has been drawn.
    def wait_for(self, selector, text):
        began = time.monotonic()
        while text not in self.texts(selector):
            assert time.monotonic() - began < PATIENCE, (text, self.texts("[role=alert], h2")[-5:])
            time.sleep(0.05)
        self.run("new Promise(drawn => requestAnimationFrame(() => setTimeout(drawn)))")

    # Clicks the first match that has this whole text, with the mouse.
    def click(self, selector, text):
        self.wait_for(selector, text)
        point = self.run(f"""{{
            const found = [...document.querySelectorAll({json.dumps(selector)})]
                .find(it => it.textContent == {json.dumps(text)});
            found.scrollIntoView({{ block: "center" }});
            const box = found.getBoundingClientRect();
            ({{ x: box.x + box.width / 2, y: box.y + box.height / 2 }})
        }}""")
        for event in ["mousePressed", "mouseReleased"]:
            self.send("Input.dispatchMouseEvent", type=event, button="left", clickCount=1, **point)
