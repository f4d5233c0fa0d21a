#!/usr/bin/env python3
"""Sets out three stalls on a freshly loaded page in Chromium, and times each note in real
milliseconds from letting go, less the speakers' own start. first_note.js works the page."""
from pathlib import Path

from support.chromium import run, run_with_each
from support.links import largest_market, link

SCRIPT = Path(__file__).with_suffix(".js")
BARE = link([])

# A stall under a tarp would be quiet, so bar 1 has none.
LARGEST = largest_market(first_bar=2)

for address, pause in [(BARE, 200), (BARE, 0), (LARGEST, 200)]:
    report = run(SCRIPT, address, {"pauseMs": pause})
    print(pause, report)
    assert "error" not in report and report["roofs"] == 3 and not report["hasNewMessage"]
    assert [len(notes) for notes in report["waits"]] == [1, 1, 1]

    # With no pause after the ware is picked, the first note waits for the voices to be made. That
    # depends on the machine and on the scripts that run beside this one, so it's only printed.
    assert all(notes[0] <= 600 for notes in report["waits"][0 if pause else 1 :])

FAULTS = [{"fault": fault} for fault in ["is missing", "can't be made", "won't start"]]

for fault, report in zip(FAULTS, run_with_each(SCRIPT, BARE, FAULTS)):
    print(fault, report)
    assert report == {"waits": [[], [], []], "roofs": 3, "hasNewMessage": False}
