#!/usr/bin/env python3
"""Checks that naming a satellite's points takes about as long as listing them.

It runs the built program, $PROGRAM, in an empty folder.
"""
import json
import os
import random
import resource
import subprocess

BEACON = [os.environ["PROGRAM"], "--store", "store"]
POINTS = [f"p{n}" for n in range(60_000)]

# Times are compared with each other, and are CPU time, so a slow or busy machine doesn't matter.
MAX_RATIO = 4


def cpu_seconds():
    usage = resource.getrusage(resource.RUSAGE_CHILDREN)
    return usage.ru_utime + usage.ru_stime


def query(names):
    """Returns the answer, and the best time of three."""
    times = []
    for _ in range(3):
        before = cpu_seconds()
        answer = subprocess.run(BEACON + ["latest", "cube", *names], capture_output=True, text=True)
        times.append(cpu_seconds() - before)
    return answer, min(times)


frame = dict(satellite="cube", reboots=1, seconds=1, station="oslo", heard_at="2027-01-07T08:00:00Z")
frame["points"] = dict.fromkeys(POINTS, 1)
subprocess.run(BEACON + ["upload"], check=True, input=json.dumps(frame), text=True)
listing, listing_seconds = query([])

rng = random.Random(1)
cases = {
    "all": POINTS,
    "all, shuffled": rng.sample(POINTS, len(POINTS)),
    "some": rng.sample(POINTS, 10_000),
    "some, repeated": rng.choices(POINTS, k=len(POINTS)),
    "one, repeated": POINTS[-1:] * len(POINTS),
    "all, and then an unknown one": POINTS + ["amps"],
    "only unknown ones": [f"q{n}" for n in range(len(POINTS))],
}
too_slow = []
for case, names in cases.items():
    answer, seconds = query(names)
    is_known = set(names) <= set(POINTS)
    shown = [row.split()[1] for row in answer.stdout.splitlines()[1:]]
    assert (answer.returncode, shown) == ((0, sorted(set(names))) if is_known else (1, [])), case
    if set(names) == set(POINTS):
        assert answer.stdout == listing.stdout, case
    if seconds > MAX_RATIO * listing_seconds:
        too_slow.append(f"{case}: {seconds:.2f} s")

assert not too_slow, f"listing took {listing_seconds:.2f} s, but {too_slow}"
