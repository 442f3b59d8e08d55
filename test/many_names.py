#!/usr/bin/env python3
"""Checks that naming a satellite's points takes about as long as listing them.

It runs the built program, $PROGRAM, in an empty folder.
"""
import json
import os
import resource
import subprocess

BEACON = [os.environ["PROGRAM"], "--store", "store"]
POINTS = [f"p{n}" for n in range(60_000)]

# Times are compared with each other, and are CPU time, so a slow or busy machine doesn't matter.
MAX_RATIO = 4


def cpu_seconds():
    usage = resource.getrusage(resource.RUSAGE_CHILDREN)
    return usage.ru_utime + usage.ru_stime


def query(names):
    """Returns the answer, and the best time of three."""
    times = []
    for _ in range(3):
        before = cpu_seconds()
        answer = subprocess.run(BEACON + ["latest", "cube", *names], capture_output=True, text=True)
        times.append(cpu_seconds() - before)
    return answer, min(times)


frame = dict(satellite="cube", reboots=1, seconds=1, station="oslo", heard_at="2027-01-07T08:00:00Z")
frame["points"] = dict.fromkeys(POINTS, 1)
subprocess.run(BEACON + ["upload"], check=True, input=json.dumps(frame), text=True)
listing, listing_seconds = query([])

answer, seconds = query(POINTS)
assert answer.stdout == listing.stdout
assert seconds < MAX_RATIO * listing_seconds, f"{seconds:.2f} s against {listing_seconds:.2f} s"
