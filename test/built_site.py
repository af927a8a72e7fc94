#!/usr/bin/env python3
"""Plays the built site in Chromium, for things that a page test can't reach: the sound that Web
Audio really makes, a window that loses the focus without being hidden, and a release that's heard
after later frames. built_site.js is the player, and this file judges what it saw and heard."""
import http.server
import json
import os
import queue
import threading
import urllib.parse
from pathlib import Path

import chromium

# The same wheel as in site/src/helpers.tests. Its sides need 400, 1180, 1040 and 1010 ms.
KEYSTONE = "/?wheel=-25.-100_25.-100_90.80_-60.70"

site = Path(os.environ["SITE"])
reports = queue.Queue()


class SiteWithPlayer(http.server.SimpleHTTPRequestHandler):
    def __init__(self, *args):
        super().__init__(*args, directory=site)

    def do_GET(self):
        path, _, query = self.path.partition("?")
        if path == "/":
            page = (site / "index.html").read_text()
            self.reply("text/html", page.replace("<title>", '<script src="/player.js"></script><title>', 1))
        elif path == "/player.js":
            self.reply("text/javascript", Path(__file__).with_suffix(".js").read_text())
        elif path == "/report":
            self.reply("text/plain", "")
            reports.put(json.loads(urllib.parse.unquote(query)))
        else:
            super().do_GET()

    def reply(self, content_type, text):
        self.send_response(200)
        self.send_header("Content-Type", f"{content_type}; charset=utf-8")
        self.end_headers()
        self.wfile.write(text.encode())

    def log_message(self, *args):
        pass


def play(address):
    server = http.server.ThreadingHTTPServer(("127.0.0.1", 0), SiteWithPlayer)
    threading.Thread(target=server.serve_forever, daemon=True).start()
    with chromium.running(f"http://127.0.0.1:{server.server_port}{address}"):
        return reports.get(timeout=180)


def is_pitch(heard, expected):
    return abs(heard / expected - 1) < 0.01


report = play(KEYSTONE)
print(json.dumps(report, indent=2))
assert "error" not in report
assert report["after_release"] == "Spot on: to the millisecond"
assert report["after_blur"] == "Interrupted: Pour that one again"
assert report["humps"] == "1 of 16 humps"
assert report["after_stall"] == "Spot on: to the millisecond"

# The hum starts at 165 Hz and climbs an octave a second. A good hump rings an octave above it.
assert is_pitch(report["first_hum_at_300_ms"], 165 * 2**0.3)
assert is_pitch(report["ring"], 2 * 165 * 2**0.4)
assert is_pitch(report["second_hum_at_1000_ms"], 330)
assert report["loudness_before_blur"] > 0.1
assert report["loudness_after_blur"] < 0.001

# J is pressed at 200 ms, and its hum takes over from F's at 500. A blur then cuts off two holds.
report = play(KEYSTONE + "#turns")
print(json.dumps(report, indent=2))
assert report["humps"] == "1 of 16 humps"
assert is_pitch(report["hum_at_400_ms"], 165 * 2**0.4)
assert is_pitch(report["hum_at_1000_ms"], 165 * 2**0.8)
assert report["loudness_after_blur"] < 0.001

# The release at 4 s leaves 1.6 s of lead, of which 0.6 is left at 5 s and 0.4 at the blur.
report = play("/?rush=2027-01-09")
print(json.dumps(report, indent=2))
assert report == {
    "during_stall": "0.0 s",
    "after_stall": ["Spot on: to the millisecond", "0.6 s"],
    "after_blur": ["Paused: Hold to go on", "0.4 s"],
    "saved": None,
}
