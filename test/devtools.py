"""Serves the built site and drives it through Chromium's DevTools, for the scripts beside this file."""
import contextlib
import functools
import http.server
import json
import os
import signal
import subprocess
import threading
import time

import chromium

# The same wheel as in site/src/helpers.tests. Its sides need 400, 1180, 1040 and 1010 ms.
KEYSTONE = "/?wheel=-25.-100_25.-100_90.80_-60.70"
RUSH = "/?rush=2027-01-09"


class Site(http.server.SimpleHTTPRequestHandler):
    def log_message(self, *args):
        pass


class Tab:
    def __init__(self, browser, origin):
        self.browser, self.origin, self.calls, self.session, self.fingers = browser, origin, 0, {}, {}
        target = self.call("Target.createTarget", url="about:blank")
        self.session = self.call("Target.attachToTarget", flatten=True, **target)
        self.call("Emulation.setFocusEmulationEnabled", enabled=True)
        self.resize(1280, 800)

    def call(self, method, **params):
        self.calls += 1
        message = {"id": self.calls, "method": method, "params": params, **self.session}
        self.browser.stdin.write(json.dumps(message).encode() + b"\0")
        self.browser.stdin.flush()
        while True:
            reply = json.loads(b"".join(iter(lambda: self.browser.stdout.read(1) or b"\0", b"\0")))
            if reply.get("id") == self.calls:
                assert "error" not in reply, reply
                return reply["result"]

    def evaluate(self, code):
        reply = self.call("Runtime.evaluate", expression=code, awaitPromise=True, returnByValue=True)
        assert "exceptionDetails" not in reply, reply
        return reply["result"].get("value")

    def run_before_each_page(self, code):
        self.call("Page.enable")
        self.call("Page.addScriptToEvaluateOnNewDocument", source=code)

    def texts(self, selector):
        return self.evaluate(f"[...document.querySelectorAll({json.dumps(selector)})].map(it => it.textContent)")

    def news(self):
        """What the speech bubble says."""
        [text] = self.texts(".stage [role=status]")
        return text

    def resize(self, width, height):
        self.call("Emulation.setDeviceMetricsOverride", width=width, height=height, deviceScaleFactor=1, mobile=False)

    def draw(self):
        self.evaluate("new Promise(done => requestAnimationFrame(() => requestAnimationFrame(done)))")

    def wait_until(self, condition):
        while not self.evaluate(condition):
            time.sleep(0.05)

    def visit(self, address, age=1000):
        """Waits until the page is `age` milliseconds old, since no event can be stamped earlier than its start."""
        self.evaluate("window.is_old = true")
        self.call("Page.navigate", url=self.origin + address)
        self.wait_until(f"!window.is_old && !!document.querySelector('main') && performance.now() >= {age}")

    def middle(self, selector):
        box = self.evaluate(f"document.querySelector({json.dumps(selector)}).getBoundingClientRect().toJSON()")
        return {"x": box["x"] + box["width"] / 2, "y": box["y"] + box["height"] / 2}


@contextlib.contextmanager
def open_tab():
    """Serves the site, and gives a blank tab. The script is stopped if it takes over four minutes."""
    signal.signal(signal.SIGALRM, signal.default_int_handler)
    signal.alarm(240)
    server = http.server.ThreadingHTTPServer(("127.0.0.1", 0), functools.partial(Site, directory=os.environ["SITE"]))
    threading.Thread(target=server.serve_forever, daemon=True).start()
    with chromium.running("--remote-debugging-pipe", stdin=subprocess.PIPE, stdout=subprocess.PIPE) as browser:
        yield Tab(browser, f"http://127.0.0.1:{server.server_port}")


# Each of these presses something or lets it go, at a time in seconds.
def key(name, code, tab, is_down, at):
    kind = "keyDown" if is_down else "keyUp"
    text = {13: "\r", 32: " "}.get(code, "")  # Without its text, Enter presses no button.
    tab.call("Input.dispatchKeyEvent", type=kind, key=name, text=text, windowsVirtualKeyCode=code, timestamp=at)


def mouse(selector, tab, is_down, at):
    kind = "mousePressed" if is_down else "mouseReleased"
    tab.call("Input.dispatchMouseEvent", type=kind, button="left", clickCount=1, timestamp=at, **tab.middle(selector))


def finger(selector, tab, is_down, at, number=0):
    if is_down:
        tab.fingers[number] = {**tab.middle(selector), "id": number}
    points = list(tab.fingers.values()) if is_down else [tab.fingers.pop(number)]
    tab.call("Input.dispatchTouchEvent", type="touchStart" if is_down else "touchEnd", touchPoints=points, timestamp=at)


def on(pointer, selector):
    return functools.partial(pointer, selector)


space = functools.partial(key, " ", 32)
enter = functools.partial(key, "Enter", 13)
escape = functools.partial(key, "Escape", 27)
restart = functools.partial(key, "r", 82)
workshop = functools.partial(key, "w", 87)


def tap(tab, press):
    now = time.time()
    press(tab, True, now)
    press(tab, False, now)
    tab.draw()
