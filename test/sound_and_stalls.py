#!/usr/bin/env python3
"""Checks what a page test can't reach: the sound that Web Audio really makes, a window that loses
the focus without being hidden, and a release that's heard only after a stall has drawn later frames.
sound_and_stalls.js plays each scenario, and this file judges what it saw and heard."""
import json
from pathlib import Path

from devtools import KEYSTONE, RUSH, open_tab


def play(scenario, address):
    with open_tab() as tab:
        tab.run_before_each_page(Path(__file__).with_suffix(".js").read_text())
        tab.visit(address, age=0)  # The page's clock moves only when the scenario moves it.
        report = tab.evaluate(f"{scenario}(document.querySelector('main'))")
    print(scenario, json.dumps(report, indent=2))
    return report


def is_pitch(heard, expected):
    return abs(heard / expected - 1) < 0.01


report = play("oneThumb", KEYSTONE)
assert report["after_release"] == "Spot on: to the millisecond"
assert report["after_blur"] == "Interrupted: Pour that one again"
assert report["humps"] == "1 of 16 humps"
assert report["after_stall"] == "Spot on: to the millisecond"

# The hum starts at 165 Hz and climbs an octave a second. A good hump rings an octave above it.
assert is_pitch(report["first_hum_at_300_ms"], 165 * 2**0.3)
assert is_pitch(report["ring"], 2 * 165 * 2**0.4)
assert is_pitch(report["second_hum_at_1000_ms"], 330)
assert report["loudness_before_blur"] > 0.1
assert report["loudness_after_blur"] < 0.001

# J is pressed at 200 ms, and its hum takes over from F's at 500. A blur then cuts off two holds.
report = play("twoThumbs", KEYSTONE)
assert report["humps"] == "1 of 16 humps"
assert is_pitch(report["hum_at_400_ms"], 165 * 2**0.4)
assert is_pitch(report["hum_at_1000_ms"], 165 * 2**0.8)
assert report["loudness_after_blur"] < 0.001

# The release at 4 s leaves 1.6 s of lead, of which 0.6 is left at 5 s and 0.4 at the blur.
report = play("stalledRush", RUSH)
assert report == {
    "during_stall": "0.0 s",
    "after_stall": ["Spot on: to the millisecond", "0.6 s"],
    "after_blur": ["Paused: Hold to go on", "0.4 s"],
    "saved": None,
}

# That release's lead has run out too, but more may be on the way, so only the result settles that.
report = play("stalledPastResult", RUSH)
one_hump, two_humps = ({"2027-01-09": {"humps": humps, "soup": 500}} for humps in [1, 2])
assert report == {"at_first_result": one_hump, "after_release": one_hump, "at_second_result": two_humps}
