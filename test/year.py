#!/usr/bin/env python3
"""Checks that a year of kept frames slows down neither queries nor uploads, and can be withdrawn."""
import os

from helpers import beacon, frame, write_pass

FRAMES, POINTS, PASSES, PASS_FRAMES = 1_000_000, 30, 100, 100

# Encoding a million frames one by one would take longer than the rest of this script.
TEMPLATE = frame({f"p{n}": "VALUE" for n in range(POINTS)}, seconds="SECONDS", station="STATION")


def frame_at(seconds):
    """The first frame is the only one from oslo."""
    line = TEMPLATE.replace("STATION", "perth" if seconds else "oslo")
    return line.replace('"SECONDS"', str(seconds)).replace('"VALUE"', str(seconds % 100))


write_pass("year", map(frame_at, range(FRAMES)))
year = beacon("upload", "year")
assert year.stdout == "confirmed 1,000,000 frames, 30 points updated\n", year
assert os.path.getsize("store/telemetry.frames") <= os.path.getsize("year")
os.remove("year")

# Reading the kept frames takes about half as long as the year's upload did.
for first in range(FRAMES, FRAMES + PASSES * PASS_FRAMES, PASS_FRAMES):
    upload = beacon("upload", stdin="".join(map(frame_at, range(first, first + PASS_FRAMES))))
    query = beacon("latest")
    times = (upload.cpu_seconds, query.cpu_seconds)
    assert max(times) < year.cpu_seconds / 20, times

withdrawal = beacon("withdraw", "--station", "perth")
assert withdrawal.stdout == "confirmed withdrawal, 30 points changed\n", withdrawal
assert withdrawal.cpu_seconds < 2 * year.cpu_seconds, (withdrawal, year)
rows = [row[2:6] for row in beacon("latest").rows()]
assert rows == [["0", "1", "0", "oslo"]] * POINTS, rows

restore = beacon("restore", "--station", "perth")
assert restore.stdout == "confirmed restore, 30 points changed\n", restore
assert restore.cpu_seconds < 2 * year.cpu_seconds, (restore, year)
assert beacon("latest").stdout == query.stdout
