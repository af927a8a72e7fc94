#!/usr/bin/env python3
"""Checks that a press from before the result appeared doesn't dismiss it, even if a busy page hears
of the press only afterward. The browser then aims all of it at the button, and only its time tells."""
import time

from devtools import enter, finger, mouse, on, open_tab, restart, space, tap

# Each way to press Try again, which has the focus.
PRESSES = {
    "Space": space,
    "Enter": enter,
    "the mouse": on(mouse, ".result .primary"),
    "a finger": on(finger, ".result .primary"),
}


def has_result(tab):
    return bool(tab.texts(".result"))


def empty_the_bowl(tab):
    """Waits for the result, and gives a time just before it appeared."""
    tap(tab, restart)
    now = time.time()
    for start in [now - 0.5, now - 0.2]:
        space(tab, True, start)
        space(tab, False, start + 0.2)
    while not has_result(tab):
        before = now
        time.sleep(0.05)
        now = time.time()
    tab.draw()
    return before - 0.05


outcomes = {}
with open_tab() as tab:
    tab.visit("/")
    for name, press in PRESSES.items():
        early = empty_the_bowl(tab)
        press(tab, True, early)
        press(tab, False, time.time())
        tab.draw()
        if not has_result(tab):
            outcomes[name] = "the early press dismissed it"
            continue
        tap(tab, press)
        outcomes[name] = "a new press did nothing" if has_result(tab) else "right"

print(outcomes)
assert set(outcomes.values()) == {"right"}
