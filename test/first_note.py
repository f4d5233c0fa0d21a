#!/usr/bin/env python3
"""Sets out three stalls on a freshly loaded page in Chromium, and times each note in real
milliseconds from letting go, less the speakers' own start. first_note.js works the page."""
from pathlib import Path

from support.chromium import link, run, run_on_each

SCRIPT = Path(__file__).with_suffix(".js")
BARE = link([])

# In the largest market, every tile has a stall, and another tarp in each bar but the first.
TARPS = [
    (terrace, column, 1, bar % 2, bar, bar)
    for bar in range(2, 33)
    for terrace in range(6)
    for column in range(16)
]

for address, pause in [(BARE, 200), (BARE, 0), (link(["b" * 16] * 6, TARPS), 200)]:
    report = run(SCRIPT, address, {"pauseMs": pause})
    print(pause, report)
    assert "error" not in report and report["roofs"] == 3 and not report["hasNewMessage"]
    assert [len(notes) for notes in report["waits"]] == [1, 1, 1]

    # With no pause after the ware is picked, the first note waits for the voices to be made. That
    # depends on the machine and on the scripts that run beside this one, so it's only printed.
    assert all(notes[0] <= 600 for notes in report["waits"][0 if pause else 1 :])

FAULTS = [{"fault": fault} for fault in ["is missing", "can't be made", "won't start"]]

for card, report in zip(FAULTS, run_on_each(SCRIPT, BARE, FAULTS)):
    print(card, report)
    assert report == {"waits": [[], [], []], "roofs": 3, "hasNewMessage": False}
