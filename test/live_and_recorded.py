#!/usr/bin/env python3
"""Plays a storm on the built site in Chromium, and compares the samples that reach the speakers
with those of the downloaded recording. listener.js does the listening, inside the page."""
import base64
import http.server
import json
import os
import queue
import shutil
import signal
import subprocess
import sys
import tempfile
import threading
from concurrent.futures import ThreadPoolExecutor
from pathlib import Path

SITE = Path(os.environ["SITE"])
LISTENER = Path(__file__).with_name("listener.js")

# Every ware, under a cascade of tarps. The tuning, the easing and the tempo aren't the defaults.
STALLS = [
    "i..b......z.....",
    "......c......i..",
    "..z.......b.....",
    "........j......c",
    ".....c.z........",
    "r......b.r..j...",
]
LEFT, RIGHT = 0, 1
TARPS = [(0, 2, 4, RIGHT), (1, 5, 3, RIGHT), (2, 8, 8, LEFT), (3, 7, 1, LEFT), (4, 8, 2, RIGHT)]
HARMATTAN, SQUALLS = 1, 1

# At this tempo a step is a whole number of samples, so that the two can be laid side by side.
TEMPO = 126

# A card's clock moves a block at a time.
SOUND_CARDS = [
    {"rate": 44100, "blockFrames": 1024},
    {"rate": 44100, "blockFrames": 4096},
    {"rate": 48000, "blockFrames": 1024},
]


def link():
    stalls = [".bizrcj".index(letter) for letter in "".join(STALLS)]
    tarps = [byte for tarp in TARPS for byte in tarp]
    code = bytes([1, HARMATTAN, SQUALLS, TEMPO, *stalls, *tarps, 255])
    return "/#" + base64.urlsafe_b64encode(code).decode().rstrip("=")


class Handler(http.server.SimpleHTTPRequestHandler):
    def __init__(self, *args):
        super().__init__(*args, directory=SITE)

    def do_GET(self):
        if self.path == "/":
            page = (SITE / "index.html").read_bytes()
            tag = b'<script src="/listener.js"></script>'
            self.reply("text/html", page.replace(b"<script", tag + b"<script", 1))
        elif self.path == "/listener.js":
            card = f"const soundCard = {json.dumps(self.server.card)};\n"
            self.reply("text/javascript", card.encode() + LISTENER.read_bytes())
        else:
            super().do_GET()

    def do_POST(self):
        report = json.loads(self.rfile.read(int(self.headers["Content-Length"])))
        self.reply("text/plain", b"")
        self.server.reports.put(report)

    def reply(self, kind, body):
        self.send_response(200)
        self.send_header("Content-Type", kind)
        self.end_headers()
        self.wfile.write(body)

    def log_message(self, *_):
        pass


def listen(card):
    names = [os.environ.get("CHROME"), os.environ.get("CHROME_PATH"), "chromium", "google-chrome"]
    chromium = next((name for name in names if name and shutil.which(name)), None)
    if chromium is None:
        sys.exit("This needs Chromium, on PATH or in CHROME_PATH.")

    server = http.server.ThreadingHTTPServer(("127.0.0.1", 0), Handler)
    server.card, server.reports = card, queue.Queue()
    threading.Thread(target=server.serve_forever, daemon=True).start()
    with tempfile.TemporaryDirectory(ignore_cleanup_errors=True) as profile:
        flags = ["--headless", "--no-sandbox", "--disable-gpu", "--disable-dev-shm-usage"]
        flags += ["--disable-background-networking", f"--user-data-dir={profile}"]
        browser = subprocess.Popen(
            [chromium, *flags, f"http://127.0.0.1:{server.server_port}{link()}"],
            stdout=subprocess.DEVNULL,
            stderr=subprocess.DEVNULL,
            start_new_session=True,
        )
        try:
            return server.reports.get(timeout=240)
        finally:
            os.killpg(browser.pid, signal.SIGKILL)
            browser.wait()


with ThreadPoolExecutor() as pool:
    reports = list(pool.map(listen, SOUND_CARDS))

for card, report in zip(SOUND_CARDS, reports):
    times = report.pop("startTimes", [])
    print(card, report)
    assert "error" not in report

    # The first drop is seen to land 0.45 s after the press.
    block = card["blockFrames"] / card["rate"]
    assert abs(report["firstSound"] - 0.45) < block, "the sound doesn't come with the picture"

    for earlier, later in zip(times, times[1:]):
        steps = max(round((later - earlier) * TEMPO / 15), 1)
        assert abs((later - earlier) / steps - 15 / TEMPO) < 0.0005, f"off the beat at {later} s"

    # On such a card the page moves each step by up to 0.2 ms, so the samples can't be lined up.
    if block > 0.03:
        continue

    # These are in steps of a 16-bit sample. The faintest sound in the storm is about a hundred.
    # At another rate than the recording's, filling in between samples dulls the echo a little.
    tolerance = 2 if card["rate"] == 44100 else 150
    assert report["loudest"] > 10_000, "the recording is nearly silent"
    assert report["difference"] <= tolerance, "the recording isn't what the speakers played"
    assert report["unrecorded"] <= 2, "the speakers played something before or after the recording"
