#!/usr/bin/env python3
"""Opens the largest market on the built site in Chromium: a stall on every tile, under another tarp
in every bar. largest_market.js works the page, and the times that are printed are real."""
from pathlib import Path

from support.chromium import run
from support.links import largest_market

SCRIPT = Path(__file__).with_suffix(".js")

report = run(SCRIPT, largest_market())
print(report)
assert "error" not in report
assert report["inBar1"] == {"up": 96, "waiting": 4 * 96}
assert report["inBar32"] == {"up": 96, "waiting": 0}
assert report["afterSweep"] == {"up": 95, "waiting": 0}

# A terrace gets 64 + 256 + 180 + 1,271 + 304 cups in the five parts of the storm.
assert report["count"] == "12,450 cups caught = 0 in tarps + 0 falling + 12,450 gone to sea"
