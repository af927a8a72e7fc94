#!/usr/bin/env python3
"""Checks the notices in a browser that refuses the clipboard, which a page test's never does."""
import time

from devtools import finger, mouse, on, open_tab, tap, workshop

EIGHT_CORNERS = "/?wheel=-38.-92_38.-92_92.-38_92.38_38.92_-38.92_-92.38_-92.-38"
COPY_LINK = ".workshop footer :nth-child(2)"


def set_clipboard(tab, setting):
    tab.call("Browser.setPermission", permission={"name": "clipboard-write"}, setting=setting)


def click(tab, selector):
    tab.evaluate(f"document.querySelector({selector!r}).scrollIntoView({{block: 'nearest'}})")
    tap(tab, on(mouse, selector))
    time.sleep(0.6)  # Any sooner, and the next click might be taken for half of a double one.


def texts(tab, selector):
    return tab.evaluate(f"[...document.querySelectorAll({selector!r})].map(it => it.textContent)")


def cut_off(tab):
    """The notices that have a line of text, or their ×, outside their own box or the window."""
    return tab.evaluate("""[...document.querySelectorAll('.toast')].filter(notice => {
        const range = document.createRange();
        range.selectNodeContents(notice);
        const box = notice.getBoundingClientRect();
        const isInside = (it, { left, top, right, bottom }) =>
            left <= it.left && top <= it.top && it.right <= right && it.bottom <= bottom;
        const { clientWidth, clientHeight } = document.documentElement;
        return !isInside(range.getBoundingClientRect(), box) || !isInside(box, new DOMRect(0, 0, clientWidth, clientHeight));
    }).map(it => it.textContent)""")


def verdict_on_pedal(tab, seconds):
    now = time.time()
    finger(".pedal", tab, True, now - seconds)
    finger(".pedal", tab, False, now)
    tab.draw()
    return texts(tab, ".stage [role=status]")


def copy_twice_and_pave(tab):
    tab.visit("/")
    tap(tab, workshop)
    for button in ['[aria-label="8 sides"]', COPY_LINK, COPY_LINK]:
        click(tab, button)
    assert texts(tab, ".toast span") == [f"The browser wouldn't copy it. The link is {tab.origin}{EIGHT_CORNERS}"]
    assert cut_off(tab) == []

    click(tab, ".workshop .primary")
    assert texts(tab, "h2") == ["Homemade"] and len(texts(tab, ".toast")) == 1
    assert verdict_on_pedal(tab, 0.59) == ["Spot on: to the millisecond"]
    click(tab, ".toast-dismiss")
    assert texts(tab, ".toast") == []


with open_tab() as tab:
    set_clipboard(tab, "denied")
    for size in [(360, 640), (568, 320), (1280, 800)]:
        print(size)
        tab.resize(*size)
        copy_twice_and_pave(tab)
