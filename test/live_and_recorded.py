#!/usr/bin/env python3
"""Plays a storm on the built site in Chromium, and compares the samples that reach the speakers
with those of the downloaded recording. live_and_recorded.js does the listening, inside the page."""
from pathlib import Path

from support.chromium import run_with_each
from support.links import link

SCRIPT = Path(__file__).with_suffix(".js")

# Every ware, under a cascade of tarps. The tuning, the easing and the tempo aren't the defaults.
STALLS = [
    "i..b......z.....",
    "......c......i..",
    "..z.......b.....",
    "........j......c",
    ".....c.z........",
    "r......b.r..j...",
]
LEFT, RIGHT = 0, 1
CASCADE = [(0, 2, 4, RIGHT), (1, 5, 3, RIGHT), (2, 8, 8, LEFT), (3, 7, 1, LEFT), (4, 8, 2, RIGHT)]

# One more tarp comes down with its water, and another is turned in the downpour.
TIMED = [(0, 8, 8, RIGHT, 5, 6), (5, 0, 4, RIGHT, 11, 18), (5, 0, 4, LEFT, 19, 27)]
TARPS = [(*tarp, 1, 32) for tarp in CASCADE] + TIMED
HARMATTAN, SQUALLS = 1, 1

# At this tempo a step is a whole number of samples, so that the two can be laid side by side.
TEMPO = 126

# A card's clock moves a block at a time.
SOUND_CARDS = [
    {"rate": 44100, "blockFrames": 1024},
    {"rate": 44100, "blockFrames": 4096},
    {"rate": 48000, "blockFrames": 1024},
]

reports = run_with_each(SCRIPT, link(STALLS, TARPS, HARMATTAN, SQUALLS, TEMPO), SOUND_CARDS)

for card, report in zip(SOUND_CARDS, reports):
    times = report.pop("startTimes", [])
    print(card, report)
    assert "error" not in report

    # The first drop is seen to land 0.45 s after the press.
    block = card["blockFrames"] / card["rate"]
    assert abs(report["firstSound"] - 0.45) < block, "the sound doesn't come with the picture"

    for earlier, later in zip(times, times[1:]):
        steps = max(round((later - earlier) * TEMPO / 15), 1)
        assert abs((later - earlier) / steps - 15 / TEMPO) < 0.0005, f"off the beat at {later} s"

    # On such a card the page moves each step by up to 0.2 ms, so the samples can't be lined up.
    if block > 0.03:
        continue

    # These are in steps of a 16-bit sample. The faintest sound in the storm is about a hundred.
    # At another rate than the recording's, filling in between samples dulls the echo a little.
    tolerance = 2 if card["rate"] == 44100 else 150
    assert report["loudest"] > 10_000, "the recording is nearly silent"
    assert report["difference"] <= tolerance, "the recording isn't what the speakers played"
    assert report["unrecorded"] <= 2, "the speakers played something before or after the recording"
