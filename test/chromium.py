"""Drives the built site in Chromium, for what a page test can't do.

A page test's clock stands still while the page works, so nothing is ever pressed during a freeze.
Nor has it a high-contrast theme.
"""
import base64
import contextlib
import functools
import http.server
import json
import os
import shutil
import socket
import subprocess
import tempfile
import threading
import time

PATIENCE_SECONDS = 120


class QuietFiles(http.server.SimpleHTTPRequestHandler):
    def log_message(self, *_):
        pass


@contextlib.contextmanager
def open_tab():
    """Serves the site that `stet test --scripts` has built, and gives a tab in a fresh browser."""
    files = functools.partial(QuietFiles, directory=os.environ["SITE"])
    server = http.server.ThreadingHTTPServer(("127.0.0.1", 0), files)
    threading.Thread(target=server.serve_forever, daemon=True).start()
    ours, theirs = socket.socketpair()
    ours.settimeout(PATIENCE_SECONDS)
    with server, ours, tempfile.TemporaryDirectory(ignore_cleanup_errors=True) as profile:
        command = [os.environ.get("CHROME_PATH") or shutil.which("chromium"), "--headless"]
        command += ["--remote-debugging-pipe", "--mute-audio", f"--user-data-dir={profile}"]
        command += ["--disable-background-networking", "--disable-component-update"]

        # Chromium has no sandbox to offer root.
        command += ["--no-sandbox"] * (os.geteuid() == 0)

        # It takes orders on descriptor 3, and answers on 4.
        with theirs:
            browser = subprocess.Popen(
                ["sh", "-c", 'exec "$@" 3<&0 4<&0 </dev/null', "sh", *command],
                stdin=theirs,
                stdout=subprocess.DEVNULL,
                stderr=subprocess.DEVNULL,
            )
        try:
            yield Tab(ours, f"http://127.0.0.1:{server.server_port}")
        finally:
            browser.terminate()
            browser.wait()


class Tab:
    def __init__(self, pipe, origin):
        self.pipe, self.origin, self.session = pipe, origin, {}
        self.unread, self.last_id, self.awaited = b"", 0, set()
        target = self.call("Target.createTarget", url="about:blank")
        self.session = self.call("Target.attachToTarget", flatten=True, **target)

    def send(self, method, **params):
        """Doesn't wait for an answer, which a frozen page can't give."""
        self.last_id += 1
        self.awaited.add(self.last_id)
        message = {"id": self.last_id, "method": method, "params": params, **self.session}
        self.pipe.sendall(json.dumps(message).encode() + b"\0")

    def wait_for_answers(self):
        """Waits until all that was sent has been answered, and gives the last answer."""
        result = None
        while self.awaited:
            while b"\0" not in self.unread:
                self.unread += self.pipe.recv(1 << 20) or fail("Chromium has gone")
            text, self.unread = self.unread.split(b"\0", 1)
            reply = json.loads(text)
            if "id" in reply:
                self.awaited.remove(reply["id"])
                result = reply["result"] if "result" in reply else fail(reply)
        return result

    def call(self, method, **params):
        self.wait_for_answers()
        self.send(method, **params)
        return self.wait_for_answers()

    def run(self, script):
        reply = self.call("Runtime.evaluate", expression=script, returnByValue=True, awaitPromise=True)
        return fail(f"{script}: {reply}") if "exceptionDetails" in reply else reply["result"].get("value")

    def wait_until(self, condition):
        deadline = time.monotonic() + PATIENCE_SECONDS
        while not self.run(f"Boolean({condition})"):
            if time.monotonic() > deadline:
                fail(f"it never came true that {condition}")
            time.sleep(0.05)

    def settle(self):
        """Waits until the page has drawn what it has been told."""
        self.run("(async () => { for (let i = 0; i < 4; i++) await new Promise(requestAnimationFrame) })()")

    def resize(self, width, height, has_touch=False):
        self.has_touch = has_touch
        self.call("Emulation.setTouchEmulationEnabled", enabled=has_touch)
        size = {"width": width, "height": height, "deviceScaleFactor": 1, "mobile": has_touch}
        self.call("Emulation.setDeviceMetricsOverride", **size)

    def set_high_contrast(self, scheme):
        features = {"forced-colors": "active", "prefers-color-scheme": scheme, "prefers-reduced-motion": "reduce"}
        self.call("Emulation.setEmulatedMedia", features=[{"name": k, "value": v} for k, v in features.items()])

    def screenshot(self):
        return base64.b64decode(self.call("Page.captureScreenshot", optimizeForSpeed=True)["data"])

    def visit(self, address, save=None):
        """Loads the page, after putting `save` in the place of the logbook, if there is one."""
        self.call("Page.navigate", url=f"{self.origin}/icon.svg")
        self.wait_until("location.pathname == '/icon.svg'")
        if save is not None:
            self.run(f"localStorage.logbook = {json.dumps(json.dumps(save))}")
        self.call("Page.navigate", url=self.origin + address)
        self.wait_until("document.querySelector('.panel')")
        self.settle()

    def texts(self, selector):
        return self.run(f"[...document.querySelectorAll({json.dumps(selector)})].map(e => e.textContent)")

    def find(self, label):
        """A script for the button that has this label or this text."""
        names = "[e.ariaLabel, e.textContent]"
        return f"[...document.querySelectorAll('button')].find(e => {names}.includes({json.dumps(label)}))"

    def middle(self, label):
        """Scrolls a button into view, and gives its middle."""
        self.run(f"{self.find(label)}.scrollIntoView({{ block: 'nearest' }})")
        box = self.run(f"{self.find(label)}.getBoundingClientRect().toJSON()")
        return box["x"] + box["width"] / 2, box["y"] + box["height"] / 2

    def set_pressed(self, point, is_down):
        x, y = point
        if self.has_touch:
            kind, points = ("touchStart", [{"x": x, "y": y}]) if is_down else ("touchEnd", [])
            self.send("Input.dispatchTouchEvent", type=kind, touchPoints=points, timestamp=time.time())
        else:
            kind = "mousePressed" if is_down else "mouseReleased"
            press = {"x": x, "y": y, "button": "left", "clickCount": 1}
            self.send("Input.dispatchMouseEvent", type=kind, timestamp=time.time(), **press)

    def press_at(self, point):
        self.set_pressed(point, True)
        self.set_pressed(point, False)

    def press_key(self, key):
        text = {"text": "\r"} if key == "Enter" else {}
        self.send("Input.dispatchKeyEvent", type="keyDown", key=key, timestamp=time.time(), **text)
        self.send("Input.dispatchKeyEvent", type="keyUp", key=key, timestamp=time.time())

    def press(self, label):
        self.run("clicked = false; addEventListener('click', () => clicked = true, { capture: true })")
        self.press_at(self.middle(label))
        self.wait_until("clicked")
        self.settle()


def fail(why):
    raise AssertionError(why)
