#!/usr/bin/env python3
"""Checks that holding the mouse's right button pours nothing and opens no menu. A page test can only
click that button, and can't tell whether a menu opened."""
import time

from devtools import open_tab

# The browser opens its menu unless the page has prevented that by the time the window hears of it.
WATCH_MENUS = "window.menus = []; addEventListener('contextmenu', it => menus.push(!it.defaultPrevented))"


def right_button(tab, selector, kind):
    tab.call("Input.dispatchMouseEvent", type=kind, button="right", clickCount=1, **tab.middle(selector))
    tab.draw()


with open_tab() as tab:
    for selector in [".pedal", ".scene"]:
        tab.visit("/")
        tab.evaluate(WATCH_MENUS)
        right_button(tab, selector, "mousePressed")
        time.sleep(1)
        assert tab.texts(".wet") == [], selector
        right_button(tab, selector, "mouseReleased")
        assert tab.news() == "Hold to pour: Let go at the flag", selector
        assert tab.texts(".strip .count") == ["0 of 12 humps"], selector
        assert tab.evaluate("menus") == [False], selector
