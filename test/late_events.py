#!/usr/bin/env python3
"""Checks that a perfect hold is still perfect if the page hears of it late, as a busy page does. A
page test's events are never late, and one that a script makes takes another path than a person's.
So this sends real input through Chromium's DevTools, stamped with times that have already gone by."""
import functools
import http.server
import json
import os
import signal
import subprocess
import threading
import time

import chromium

# The same wheel as in site/src/helpers.tests. Its first sides need 400 and 1180 ms.
KEYSTONE = "/?wheel=-25.-100_25.-100_90.80_-60.70"


class Site(http.server.SimpleHTTPRequestHandler):
    def log_message(self, *args):
        pass


class Tab:
    def __init__(self, browser):
        self.browser, self.calls, self.session, self.fingers = browser, 0, {}, {}
        target = self.call("Target.createTarget", url="about:blank")
        self.session = self.call("Target.attachToTarget", flatten=True, **target)
        self.call("Emulation.setFocusEmulationEnabled", enabled=True)
        self.call("Emulation.setDeviceMetricsOverride", width=1280, height=800, deviceScaleFactor=1, mobile=False)

    def call(self, method, **params):
        self.calls += 1
        message = {"id": self.calls, "method": method, "params": params, **self.session}
        self.browser.stdin.write(json.dumps(message).encode() + b"\0")
        self.browser.stdin.flush()
        while True:
            reply = json.loads(b"".join(iter(lambda: self.browser.stdout.read(1) or b"\0", b"\0")))
            if reply.get("id") == self.calls:
                assert "error" not in reply, reply
                return reply["result"]

    def evaluate(self, code):
        return self.call("Runtime.evaluate", expression=code, awaitPromise=True, returnByValue=True)["result"].get("value")

    def draw(self):
        self.evaluate("new Promise(done => requestAnimationFrame(() => requestAnimationFrame(done)))")

    def visit(self, address):
        self.evaluate("window.is_old = true")
        self.call("Page.navigate", url=address)

        # No event can be stamped earlier than the page's start.
        while not self.evaluate("!window.is_old && !!document.querySelector('main') && performance.now() > 1000"):
            time.sleep(0.05)

    def middle(self, selector):
        box = self.evaluate(f"document.querySelector({json.dumps(selector)}).getBoundingClientRect().toJSON()")
        return {"x": box["x"] + box["width"] / 2, "y": box["y"] + box["height"] / 2}


# Each of these presses something or lets it go, at a time in seconds.
def key(name, code, tab, is_down, at):
    kind = "keyDown" if is_down else "keyUp"
    tab.call("Input.dispatchKeyEvent", type=kind, key=name, windowsVirtualKeyCode=code, timestamp=at)


def changing_key(pressed, released, place, tab, is_down, at):
    """A key such as Shift goes down during the hold, and changes its letter."""
    kind, name = ("keyDown", pressed) if is_down else ("keyUp", released)
    tab.call("Input.dispatchKeyEvent", type=kind, key=name, code=place, timestamp=at)


def mouse(selector, tab, is_down, at):
    kind = "mousePressed" if is_down else "mouseReleased"
    tab.call("Input.dispatchMouseEvent", type=kind, button="left", clickCount=1, timestamp=at, **tab.middle(selector))


def mouse_with(other, bit, gap, selector, tab, is_down, at):
    """The mouse moves during the hold, and another button goes down. That comes up `gap` after the hold's end."""
    place = tab.middle(selector)
    send = functools.partial(tab.call, "Input.dispatchMouseEvent", clickCount=1, **place)
    if is_down:
        send(type="mousePressed", button="left", buttons=1, timestamp=at)
        send(type="mouseMoved", button="left", buttons=1, x=place["x"] + 9, timestamp=at + 0.1)
        send(type="mousePressed", button=other, buttons=1 + bit, timestamp=at + 0.2)
    elif gap > 0:
        send(type="mouseReleased", button="left", buttons=bit, timestamp=at)
        send(type="mouseReleased", button=other, buttons=0, timestamp=at + gap)
    else:
        send(type="mouseReleased", button=other, buttons=1, timestamp=at + gap)
        send(type="mouseReleased", button="left", buttons=0, timestamp=at)


def finger(selector, tab, is_down, at, number=0):
    if is_down:
        tab.fingers[number] = {**tab.middle(selector), "id": number}
    points = list(tab.fingers.values()) if is_down else [tab.fingers.pop(number)]
    tab.call("Input.dispatchTouchEvent", type="touchStart" if is_down else "touchEnd", touchPoints=points, timestamp=at)


def other_finger(selector, tab, is_down, at):
    finger(selector, tab, is_down, at, number=1)


def on(pointer, selector):
    return functools.partial(pointer, selector)


space = functools.partial(key, " ", 32)
enter = functools.partial(key, "Enter", 13)
escape = functools.partial(key, "Escape", 27)
restart = functools.partial(key, "r", 82)
workshop = functools.partial(key, "w", 87)

# Each way to hold, after the taps that lead up to it. The way that a key takes to the page depends
# on where those have left the focus, and a pointer's depends on what it lands on.
HOLDS = {
    "Space, on a page that has just opened": [space],
    "Space, after a click on the title": [on(mouse, "h1"), space],
    "Space, after a click on the picture": [on(mouse, ".scene"), space],
    "Space, after a finger on the picture": [on(finger, ".scene"), space],
    "Space, after a click on the pedal": [on(mouse, ".pedal"), space],
    "Space, after a click on another button": [on(mouse, "[aria-label=Mute]"), space],
    "Space, after a dialog": [workshop, escape, space],
    "Space, after starting again": [restart, space],
    "Enter, after starting again": [restart, enter],
    "F, let go with Option down": [functools.partial(changing_key, "f", "ƒ", "KeyF")],
    "J, let go with Shift down, on a keyboard that gives no place": [functools.partial(changing_key, "j", "J", "")],
    **{
        f"a mouse, on {selector}, with its {other} button {change}": [functools.partial(mouse_with, other, bit, gap, selector)]
        for other, bit in [("right", 2), ("middle", 4)]
        for change, gap in [("let go first", -0.1), ("still down", 0.1)]
        for selector in [".pedal", ".scene"]
    },
    **{
        f"a {pointer.__name__}, on {selector}": [on(pointer, selector)]
        for pointer in [mouse, finger]
        for selector in [".pedal strong", ".pedal small", ".scene", ".scene .bowl"]
    },
}

# The second of each pair is pressed before the first is let go. What it lands on may be drawn
# afresh when the first hump is cast, as the bubble and the wet hump are.
TURNS = {
    "F and then J": [functools.partial(key, "f", 70), functools.partial(key, "j", 74)],
    "Space and then the mouse": [space, on(mouse, ".scene")],
    "the mouse and then Space": [on(mouse, ".pedal"), space],
    **{
        f"a finger on {first} and then one on {second}": [on(finger, first), on(other_finger, second)]
        for first, second in [
            (".scene", ".callout"),
            (".scene", ".pedal"),
            (".pedal", ".wet"),
            (".pedal strong", ".pedal small"),
        ]
    },
}


def tap(tab, press):
    now = time.time()
    press(tab, True, now)
    press(tab, False, now)
    tab.draw()


def verdict(tab, hold):
    now = time.time()
    hold(tab, True, now - 0.7)
    tab.draw()
    hold(tab, False, now - 0.3)
    tab.draw()
    return tab.evaluate("document.querySelector('.stage [role=status]').textContent")


def verdicts_in_turn(tab, first, second):
    while tab.evaluate("performance.now()") < 2000:
        time.sleep(0.05)
    start = time.time() - 1.8
    first(tab, True, start)
    tab.draw()
    second(tab, True, start + 0.35)
    for thumb, end in [(first, 0.4), (second, 1.53)]:
        tab.draw()
        thumb(tab, False, start + end)
        tab.draw()
    return tab.evaluate("['.stage [role=status]', '.strip .count'].map(it => document.querySelector(it).textContent)")


def verdict_on_leg_two(tab):
    """The pedal has the focus, which it has to keep while the wheel is changed."""
    tap(tab, restart)
    start = time.time()
    for hump in range(12):
        space(tab, True, start + hump)
        time.sleep(max(start + hump + 1 - time.time(), 0))
        space(tab, False, start + hump + 1)
    while "Leg 2" not in tab.evaluate("document.querySelector('.progress').textContent"):
        time.sleep(0.1)

    time.sleep(1.5)
    now = time.time()
    space(tab, True, now - 1.4)
    tab.draw()
    space(tab, False, now - 0.22)
    tab.draw()
    return tab.evaluate("document.querySelector('.stage [role=status]').textContent")


signal.signal(signal.SIGALRM, signal.default_int_handler)
signal.alarm(240)
server = http.server.ThreadingHTTPServer(("127.0.0.1", 0), functools.partial(Site, directory=os.environ["SITE"]))
threading.Thread(target=server.serve_forever, daemon=True).start()
verdicts = {}
with chromium.running("--remote-debugging-pipe", stdin=subprocess.PIPE, stdout=subprocess.PIPE) as browser:
    tab = Tab(browser)
    for name, (*taps, hold) in HOLDS.items():
        tab.visit(f"http://127.0.0.1:{server.server_port}{KEYSTONE}")
        for press in taps:
            tap(tab, press)
        verdicts[name] = verdict(tab, hold)

    for name, thumbs in TURNS.items():
        tap(tab, restart)
        verdicts[name], humps = verdicts_in_turn(tab, *thumbs)
        assert humps == "2 of 16 humps", (name, humps)

    tab.visit(f"http://127.0.0.1:{server.server_port}/?rush=2027-01-09")
    verdicts["Space, on the second leg of a rush"] = verdict_on_leg_two(tab)

print(json.dumps(verdicts, indent=2))
assert all(text.startswith("Spot on") for text in verdicts.values())
