#!/usr/bin/env python3
"""Checks the notices in a browser that refuses the clipboard, which a page test's never does."""
import time

from devtools import escape, finger, mouse, on, open_tab, tap, workshop

EIGHT_CORNERS = "/?wheel=-38.-92_38.-92_92.-38_92.38_38.92_-38.92_-92.38_-92.-38"
COPY_LINK = ".workshop footer :nth-child(2)"
SIZES = [(320, 256), (320, 480), (360, 640), (568, 320), (844, 390), (1280, 800)]

# This has the most corners, and most of them have three digits. It counts as shaped by hand.
LONG_WHEEL = "-45.-110_45.-110_110.-45_110.45_45.110_-45.110_-110.45_-110.-45"


def set_clipboard(tab, setting):
    tab.call("Browser.setPermission", permission={"name": "clipboard-write"}, setting=setting)


def click(tab, selector):
    tab.evaluate(f"document.querySelector({selector!r}).scrollIntoView({{block: 'nearest'}})")
    tap(tab, on(mouse, selector))
    time.sleep(0.6)  # Any sooner, and the next click might be taken for half of a double one.


def cut_off(tab):
    """The notices that have a line of text, or their ×, outside their own box or the window."""
    return tab.evaluate("""[...document.querySelectorAll('.toast')].filter(notice => {
        const range = document.createRange();
        range.selectNodeContents(notice);
        const box = notice.getBoundingClientRect();
        const isInside = (it, { left, top, right, bottom }) =>
            left <= it.left && top <= it.top && it.right <= right && it.bottom <= bottom;
        const { clientWidth, clientHeight } = document.documentElement;
        return !isInside(range.getBoundingClientRect(), box) || !isInside(box, new DOMRect(0, 0, clientWidth, clientHeight));
    }).map(it => it.textContent)""")


def verdict_on_pedal(tab, seconds):
    now = time.time()
    finger(".pedal", tab, True, now - seconds)
    finger(".pedal", tab, False, now)
    tab.draw()
    return tab.news()


def copy_twice_and_pave(tab):
    tab.visit("/")
    tap(tab, workshop)
    for button in ['[aria-label="8 sides"]', COPY_LINK, COPY_LINK]:
        click(tab, button)
    assert tab.texts(".toast span") == [f"The browser wouldn't copy it. The link is {tab.origin}{EIGHT_CORNERS}"]
    assert cut_off(tab) == []

    click(tab, ".workshop .primary")
    assert tab.texts("h2") == ["Homemade"] and len(tab.texts(".toast")) == 1
    assert verdict_on_pedal(tab, 0.59) == "Spot on: to the millisecond"
    click(tab, ".toast-dismiss")
    assert tab.texts(".toast") == []


def covered(tab, selector):
    return tab.evaluate(f"""[...document.querySelectorAll({selector!r})].filter(button => {{
        const a = button.getBoundingClientRect(), b = document.querySelector('.toasts').getBoundingClientRect();
        return a.left < b.right && b.left < a.right && a.top < b.bottom && b.top < a.bottom;
    }}).map(it => it.textContent)""")


def check_every_size(tab, buttons):
    assert tab.texts(".toast") and tab.texts(buttons)
    for size in SIZES:
        tab.resize(*size)
        tab.evaluate("scrollTo(0, 9999)")  # That brings the pedal as high as it goes.
        tab.draw()
        assert (cut_off(tab), covered(tab, buttons)) == ([], []), (size, cut_off(tab), covered(tab, buttons))


def check_every_place(tab):
    """Starts and ends with no dialog open."""
    check_every_size(tab, ".pedal")
    click(tab, '[aria-label="How to play"]')
    check_every_size(tab, ".help footer button")
    tap(tab, escape)
    tap(tab, workshop)
    check_every_size(tab, ".workshop footer button")
    click(tab, '[aria-label="3 sides"]')
    check_every_size(tab, ".confirm-buttons button")
    tap(tab, escape)
    tap(tab, escape)


def selected_by_dragging(tab):
    box = tab.evaluate("document.querySelector('.toast span').getBoundingClientRect().toJSON()")
    start, end = {"x": box["left"] + 1, "y": box["top"] + 3}, {"x": box["right"] - 1, "y": box["bottom"] - 3}
    for kind, place in [("mousePressed", start), ("mouseMoved", end), ("mouseReleased", end)]:
        tab.call("Input.dispatchMouseEvent", type=kind, button="left", clickCount=1, **place)
    return tab.evaluate("getSelection().toString()")


def show_every_notice(tab):
    """Each is shown while the one before is still there, and none goes by itself while it's being measured."""
    tab.evaluate(f"localStorage.setItem('square-wheels.draft', JSON.stringify('{LONG_WHEEL}'))")
    tab.run_before_each_page("""
        const later = setTimeout;
        window.setTimeout = (run, delay, ...rest) => later(run, delay > 1000 ? 1e6 : delay, ...rest)""")
    tab.visit("/?rush=2027-02-30&wheel=1.2_3")
    check_every_place(tab)
    assert len(tab.texts(".toast")) == 2

    link = f"{tab.origin}/?wheel={LONG_WHEEL}"
    for setting in ["denied", "granted", "granted", "denied"]:
        set_clipboard(tab, setting)
        tap(tab, workshop)
        click(tab, COPY_LINK)
        copies = tab.texts(".toast span")
        assert len(copies) == 1 and copies[0].endswith(link if setting == "denied" else "this wheel."), copies
        assert tab.evaluate("[...document.querySelectorAll('.toast button')].filter(it => it.checkVisibility()).length") == 1
        if setting == "denied":
            assert selected_by_dragging(tab).endswith(link) and tab.texts("dialog h2") == ["Wheel workshop"]
        tap(tab, escape)
        check_every_place(tab)

    for _ in range(2):
        verdict_on_pedal(tab, 0.2)
    while not tab.texts(".result"):
        time.sleep(0.1)
    click(tab, ".result .link")
    check_every_size(tab, ".hump-log footer button")


with open_tab() as tab:
    set_clipboard(tab, "denied")
    for size in [(360, 640), (568, 320), (1280, 800)]:
        print(size)
        tab.resize(*size)
        copy_twice_and_pave(tab)
    show_every_notice(tab)
