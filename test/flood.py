#!/usr/bin/env python3
"""Checks that once a flood of a million points is withdrawn, no command pays for it."""
from helpers import beacon, frame, write_pass

FLOOD_FRAMES, POINTS = 33_334, 30

# A child's peak includes this script's own memory, of about 12 MB. The flood takes 300 MB.
MAX_MEGABYTES = 40


def points(prefix):
    return {f"{prefix}p{n}": n for n in range(POINTS)}


write_pass("oslo", [frame(points(""))])
write_pass("perth", (frame(points(prefix), station="perth") for prefix in range(FLOOD_FRAMES)))
beacon("upload", "oslo")
shown = beacon("latest").stdout
beacon("upload", "perth")
flooded_seconds = beacon("withdrawals").cpu_seconds

assert beacon("withdraw", "--station", "perth").stdout == "confirmed withdrawal, 1,000,020 points changed\n"
for command in ["latest", "withdrawals", "upload oslo"]:
    answer = beacon(*command.split())
    assert answer.megabytes < MAX_MEGABYTES, (command, answer.megabytes)
    assert answer.cpu_seconds < flooded_seconds / 5, (command, answer.cpu_seconds)

assert beacon("latest").stdout == shown
assert beacon("restore", "--station", "perth").stdout == "confirmed restore, 1,000,020 points changed\n"
