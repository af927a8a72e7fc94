#!/usr/bin/env python3
"""Checks that a perfect hold is still perfect if the page hears of it late, as a busy page does. A
page test's events are never late, and one that a script makes takes another path than a person's.
So this sends real input through Chromium's DevTools, stamped with times that have already gone by."""
import functools
import json
import time

from devtools import KEYSTONE, RUSH, enter, escape, finger, key, mouse, on, open_tab, restart, space, tap, workshop


def changing_key(pressed, released, place, tab, is_down, at):
    """A key such as Shift goes down during the hold, and changes its letter."""
    kind, name = ("keyDown", pressed) if is_down else ("keyUp", released)
    tab.call("Input.dispatchKeyEvent", type=kind, key=name, code=place, timestamp=at)


def mouse_with(other, bit, gap, selector, tab, is_down, at):
    """The mouse moves during the hold, and another button goes down. That comes up `gap` after the hold's end."""
    place = tab.middle(selector)
    send = functools.partial(tab.call, "Input.dispatchMouseEvent", clickCount=1, **place)
    if is_down:
        send(type="mousePressed", button="left", buttons=1, timestamp=at)
        send(type="mouseMoved", button="left", buttons=1, x=place["x"] + 9, timestamp=at + 0.1)
        send(type="mousePressed", button=other, buttons=1 + bit, timestamp=at + 0.2)
    elif gap > 0:
        send(type="mouseReleased", button="left", buttons=bit, timestamp=at)
        send(type="mouseReleased", button=other, buttons=0, timestamp=at + gap)
    else:
        send(type="mouseReleased", button=other, buttons=1, timestamp=at + gap)
        send(type="mouseReleased", button="left", buttons=0, timestamp=at)


def mouse_leaving(selector, tab, is_down, at):
    """The mouse leaves the window during the hold, and is let go outside it."""
    if is_down:
        mouse(selector, tab, True, at)
    else:
        send = functools.partial(tab.call, "Input.dispatchMouseEvent", button="left", x=-50, y=-50, timestamp=at)
        send(type="mouseMoved", buttons=1)
        send(type="mouseReleased", clickCount=1)


def other_finger(selector, tab, is_down, at):
    finger(selector, tab, is_down, at, number=1)


# Each way to hold, after the taps that lead up to it. The way that a key takes to the page depends
# on where those have left the focus, and a pointer's depends on what it lands on.
HOLDS = {
    "Space, on a page that has just opened": [space],
    "Space, after a click on the title": [on(mouse, "h1"), space],
    "Space, after a click on the picture": [on(mouse, ".scene"), space],
    "Space, after a finger on the picture": [on(finger, ".scene"), space],
    "Space, after a click on the pedal": [on(mouse, ".pedal"), space],
    "Space, after a click on another button": [on(mouse, "[aria-label=Mute]"), space],
    "Space, after a dialog": [workshop, escape, space],
    "Space, after starting again": [restart, space],
    "Enter, after starting again": [restart, enter],
    "F, let go with Option down": [functools.partial(changing_key, "f", "ƒ", "KeyF")],
    "J, let go with Shift down, on a keyboard that gives no place": [functools.partial(changing_key, "j", "J", "")],
    **{
        f"a mouse, on {selector}, with its {other} button {change}": [functools.partial(mouse_with, other, bit, gap, selector)]
        for other, bit in [("right", 2), ("middle", 4)]
        for change, gap in [("let go first", -0.1), ("still down", 0.1)]
        for selector in [".pedal", ".scene"]
    },
    **{f"a mouse, on {selector}, let go outside the window": [on(mouse_leaving, selector)] for selector in [".pedal", ".scene"]},
    **{
        f"a {pointer.__name__}, on {selector}": [on(pointer, selector)]
        for pointer in [mouse, finger]
        for selector in [".pedal strong", ".pedal small", ".scene", ".scene .bowl"]
    },
}

# The second of each pair is pressed before the first is let go. What it lands on may be drawn
# afresh when the first hump is cast, as the bubble and the wet hump are.
TURNS = {
    "F and then J": [functools.partial(key, "f", 70), functools.partial(key, "j", 74)],
    "Space and then the mouse": [space, on(mouse, ".scene")],
    "the mouse and then Space": [on(mouse, ".pedal"), space],
    **{
        f"a finger on {first} and then one on {second}": [on(finger, first), on(other_finger, second)]
        for first, second in [
            (".scene", ".callout"),
            (".scene", ".pedal"),
            (".pedal", ".wet"),
            (".pedal strong", ".pedal small"),
        ]
    },
}


def verdict(tab, hold):
    now = time.time()
    hold(tab, True, now - 0.7)
    tab.draw()
    hold(tab, False, now - 0.3)
    tab.draw()
    return tab.news()


def verdicts_in_turn(tab, first, second):
    tab.wait_until("performance.now() >= 2000")
    start = time.time() - 1.8
    first(tab, True, start)
    tab.draw()
    second(tab, True, start + 0.35)
    for thumb, end in [(first, 0.4), (second, 1.53)]:
        tab.draw()
        thumb(tab, False, start + end)
        tab.draw()
    return tab.news(), tab.texts(".strip .count")


def verdict_on_leg_two(tab):
    """The pedal has the focus, which it has to keep while the wheel is changed."""
    tap(tab, restart)
    start = time.time()
    for hump in range(12):
        space(tab, True, start + hump)
        time.sleep(max(start + hump + 1 - time.time(), 0))
        space(tab, False, start + hump + 1)
    while "Leg 2" not in tab.texts(".progress")[0]:
        time.sleep(0.1)

    time.sleep(1.5)
    now = time.time()
    space(tab, True, now - 1.4)
    tab.draw()
    space(tab, False, now - 0.22)
    tab.draw()
    return tab.news()


verdicts = {}
with open_tab() as tab:
    for name, (*taps, hold) in HOLDS.items():
        tab.visit(KEYSTONE)
        for press in taps:
            tap(tab, press)
        verdicts[name] = verdict(tab, hold)

    for name, thumbs in TURNS.items():
        tap(tab, restart)
        verdicts[name], humps = verdicts_in_turn(tab, *thumbs)
        assert humps == ["2 of 16 humps"], (name, humps)

    tab.visit(RUSH)
    verdicts["Space, on the second leg of a rush"] = verdict_on_leg_two(tab)

print(json.dumps(verdicts, indent=2))
assert all(text.startswith("Spot on") for text in verdicts.values())
