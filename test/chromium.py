"""Plays the built site in Chromium, for what a page test can't do to a browser."""
import contextlib
import functools
import http.server
import json
import math
import os
import select
import shutil
import signal
import subprocess
import tempfile
import threading
import time

# In seconds. It's generous, since the scripts run beside other tests.
PATIENCE = 60


def wait_until(condition, what):
    deadline = time.monotonic() + PATIENCE
    while not condition():
        assert time.monotonic() < deadline, f"gave up waiting until {what}"
        time.sleep(0.1)


class Site(http.server.SimpleHTTPRequestHandler):
    def log_message(self, *_):
        pass


@contextlib.contextmanager
def open_game(width, height, flags=()):
    """Gives hole 1 on a touch screen, with nothing saved."""
    server = http.server.ThreadingHTTPServer(
        ("127.0.0.1", 0), functools.partial(Site, directory=os.environ["SITE"])
    )
    threading.Thread(target=server.serve_forever, daemon=True).start()
    program = os.environ.get("CHROME_PATH") or os.environ.get("CHROME") or shutil.which("chromium")
    with tempfile.TemporaryDirectory(ignore_cleanup_errors=True) as profile:
        # Chromium reads commands from descriptor 3, and answers on 4.
        browser = subprocess.Popen(
            ["sh", "-c", 'exec "$@" 3<&0 4>&1 </dev/null >/dev/null 2>&1', "sh", program]
            + ["--headless", "--no-sandbox", "--remote-debugging-pipe"]
            + [f"--user-data-dir={profile}", *flags],
            stdin=subprocess.PIPE,
            stdout=subprocess.PIPE,
            bufsize=0,
            start_new_session=True,
        )
        try:
            yield Tab(browser, f"http://127.0.0.1:{server.server_port}/", width, height)
        finally:
            os.killpg(browser.pid, signal.SIGKILL)
            browser.wait()


class Tab:
    def __init__(self, browser, address, width, height):
        self.browser, self.width, self.height = browser, width, height
        self.unread, self.last_id, self.session = b"", 0, None
        target = self.send("Target.createTarget", url="about:blank")["targetId"]
        attached = self.send("Target.attachToTarget", targetId=target, flatten=True)
        self.session = attached["sessionId"]
        self.send(
            "Emulation.setDeviceMetricsOverride",
            width=width, height=height, deviceScaleFactor=1, mobile=True,
        )
        self.send("Emulation.setTouchEmulationEnabled", enabled=True, maxTouchPoints=5)
        self.send("Page.navigate", url=address)
        wait_until(lambda: self.status().startswith("Eight strokes"), "the hole opens")

    def send(self, method, **params):
        """Sends a DevTools command, and gives its result."""
        self.last_id += 1
        command = {"id": self.last_id, "method": method, "params": params}
        if self.session and not method.startswith("Browser."):
            command["sessionId"] = self.session
        self.browser.stdin.write(json.dumps(command).encode() + b"\0")
        while (message := self.receive()).get("id") != self.last_id:
            pass
        assert "error" not in message, f"{method}: {message['error']}"
        return message["result"]

    def receive(self):
        while b"\0" not in self.unread:
            assert select.select([self.browser.stdout], [], [], PATIENCE)[0], "Chromium hangs"
            more = self.browser.stdout.read(1 << 16)
            assert more, "Chromium has gone"
            self.unread += more
        message, self.unread = self.unread.split(b"\0", 1)
        return json.loads(message)

    def evaluate(self, script):
        answer = self.send(
            "Runtime.evaluate", expression=script, returnByValue=True, awaitPromise=True
        )
        assert "exceptionDetails" not in answer, answer["exceptionDetails"]
        return answer["result"].get("value")

    def texts(self, selector):
        matches = f"[...document.querySelectorAll('{selector}')]"
        return self.evaluate(f"{matches}.map(match => match.textContent)")

    def readout(self):
        return self.texts(".readout :is(h2, dd)")

    def status(self):
        return " ".join(self.texts(".dock [role=status]"))

    def touch(self, kind, fingers):
        """`fingers` has a place for each finger's number."""
        points = [{"id": finger, "x": x, "y": y} for finger, (x, y) in fingers.items()]
        self.send("Input.dispatchTouchEvent", type=kind, touchPoints=points)

    def slide(self, start, end):
        """Moves fingers that are down."""
        for step in range(1, 9):
            self.touch("touchMove", {
                finger: [a + (b - a) * step / 8 for a, b in zip(start[finger], end[finger])]
                for finger in start
            })

    def swipe(self, start, end):
        self.touch("touchStart", start)
        self.slide(start, end)
        self.touch("touchEnd", {})

    def play(self, degrees, power):
        """Drags with one finger, and waits for the stroke to be shown."""
        before = self.readout()[1]
        x, y, angle = self.width / 2, self.height / 2, math.radians(degrees)
        pull = 12 + 0.003 * power * min(self.width, self.height)
        self.swipe({1: (x, y)}, {1: (x - math.sin(angle) * pull, y + math.cos(angle) * pull)})
        wait_until(lambda: self.readout()[1] != before, "the stroke has been played")

    def press(self, key):
        for kind in ["keyDown", "keyUp"]:
            self.send("Input.dispatchKeyEvent", type=kind, key=key)
