#!/usr/bin/env python3
"""Plays a storm on the built site in Chromium, and compares when each splash is drawn with when its
sound would reach the ear. seen_and_heard.js does the watching, inside the page."""
from pathlib import Path

from support.chromium import run_with_each
from support.links import link

SCRIPT = Path(__file__).with_suffix(".js")

# In seconds. The first is in a browser that reports no delay.
SOUND_CARDS = [
    {"buffer": 0.01},
    {"buffer": 0.023, "delay": 0.3},
    *({"buffer": buffer, "delay": delay} for buffer in [0.096, 0.186] for delay in [0, 0.3, 0.56]),
]

# A terrace of basins sounds on every step, but for the beat before the downpour and the last bar.
STEPS = [step for step in range(496) if not 252 <= step < 256]

for card, report in zip(SOUND_CARDS, run_with_each(SCRIPT, link(["b" * 16]), SOUND_CARDS)):
    assert "error" not in report, report["error"]
    heard, seen = [time + card.get("delay", 0) for time in report["played"]], report["seen"]
    assert len(heard) == len(STEPS), f"{card} played {len(heard)} sounds"
    assert len(seen) == len(STEPS), f"{card} showed {len(seen)} splashes"

    for at in range(1, len(STEPS)):
        length = (heard[at] - heard[at - 1]) / (STEPS[at] - STEPS[at - 1])
        assert abs(length - 0.15) < 0.0005, f"{card} is off the beat at step {STEPS[at]}"

    # A long buffer has the first bar to settle in.
    first = 16 if card["buffer"] > 0.03 else 0
    lags = [splash - sound for splash, sound in zip(seen, heard)][first:]
    print(card, f"splashes come {min(lags) * 1000:.0f} to {max(lags) * 1000:.0f} ms after sounds")
    assert max(map(abs, lags)) <= 0.06, "a splash isn't seen as it's heard"
