"""What the scripts share: a Chromium of their own, which plays the built site in real time."""
import functools
import http.server
import json
import os
import shutil
import subprocess
import sys
import tempfile
import threading
import time

KEY_CODES = {
    "ArrowLeft": 37, "ArrowUp": 38, "ArrowRight": 39, "Escape": 27, "Space": 32, "m": 77, "r": 82}

READING = """
  window.reading = name => parseFloat([...document.querySelectorAll("dt")]
    .find(term => term.textContent == name).nextElementSibling.textContent)
"""


def skip(reason):
    with open(os.environ["SKIP_FILE"], "w") as file:
        file.write(reason)
    sys.exit(0)


class Refused(Exception):
    pass


class Browser:
    """Chromium with a GPU that's drawn in software. It takes commands on file 3, and answers on 4."""

    def __init__(self, program, profile):
        self.process = subprocess.Popen(
            ["sh", "-c", 'exec "$@" 3<&0 4>&1 >/dev/null 2>&1', "sh", program, "--headless",
             "--no-sandbox", "--remote-debugging-pipe", "--disable-background-networking",
             f"--user-data-dir={profile}", "--window-size=500,600", "--enable-gpu",
             "--use-angle=swiftshader", "--ignore-gpu-blocklist", "--enable-gpu-rasterization"],
            stdin=subprocess.PIPE, stdout=subprocess.PIPE)
        self.calls = 0
        self.tab = None

    def call(self, method, tab=None, **params):
        self.calls += 1
        message = {"id": self.calls, "method": method, "params": params}
        if tab:
            message["sessionId"] = tab
        self.process.stdin.write(json.dumps(message).encode() + b"\0")
        self.process.stdin.flush()
        while True:
            reply = b""
            while (byte := self.process.stdout.read(1)) != b"\0":
                assert byte, "Chromium has gone"
                reply += byte
            answer = json.loads(reply)
            if answer.get("id") == self.calls:
                if "error" in answer:
                    raise Refused(answer["error"])
                return answer["result"]

    def open(self, address):
        target = self.call("Target.createTarget", url=address)["targetId"]
        self.tab = self.call("Target.attachToTarget", targetId=target, flatten=True)["sessionId"]
        assert self.becomes_true("document.querySelector('.go') != null")
        self.run(READING)

    def start_flight(self):
        self.run("document.querySelector('.go').click()")
        assert self.becomes_true("document.querySelector('.dashboard') != null")

    def run(self, script):
        answer = self.call(
            "Runtime.evaluate", self.tab, expression=script, awaitPromise=True, replMode=True,
            userGesture=True)
        assert "exceptionDetails" not in answer, answer
        return answer["result"].get("value")

    def becomes_true(self, script, meanwhile=lambda: time.sleep(0.05)):
        deadline = time.monotonic() + 60
        while not self.run(script):
            if time.monotonic() > deadline:
                return False
            meanwhile()
        return True

    def comes_to(self, script):
        """The same across a change of page, which cuts off a question that's being asked."""
        try:
            return self.becomes_true(script)
        except Refused:
            time.sleep(1)
            return self.becomes_true(script)

    def key(self, kind, name):
        code = f"Key{name.upper()}" if len(name) == 1 else name
        self.call("Input.dispatchKeyEvent", self.tab, type=kind, code=code,
                  key=" " if name == "Space" else name, windowsVirtualKeyCode=KEY_CODES[name])

    def press(self, name):
        self.key("keyDown", name)
        self.key("keyUp", name)

    def waggle(self):
        for name in ["ArrowLeft", "ArrowRight"]:
            self.key("keyDown", name)
            self.run("await new Promise(done => setTimeout(() => requestAnimationFrame(done), 150))")
            self.key("keyUp", name)


class QuietFiles(http.server.SimpleHTTPRequestHandler):
    def log_message(self, *_):
        pass


def play(check):
    """Serves the built site, and calls `check` with a browser that shows its menu."""
    program = os.environ.get("CHROME_PATH") or shutil.which("chromium") or skip("It needs Chromium.")
    files = functools.partial(QuietFiles, directory=os.environ["SITE"])
    server = http.server.ThreadingHTTPServer(("127.0.0.1", 0), files)
    threading.Thread(target=server.serve_forever, daemon=True).start()
    with tempfile.TemporaryDirectory(ignore_cleanup_errors=True) as profile:
        browser = Browser(program, profile)
        try:
            browser.open(f"http://127.0.0.1:{server.server_port}/")
            check(browser)
        finally:
            browser.process.terminate()
            browser.process.wait()
