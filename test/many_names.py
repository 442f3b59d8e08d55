#!/usr/bin/env python3
"""Checks that naming a satellite's points takes about as long as listing them."""
import random

from helpers import beacon, frame

POINTS = [f"p{n}" for n in range(60_000)]

# Times are compared with each other, and are CPU time, so a slow or busy machine doesn't matter.
MAX_RATIO = 4


def query(names, exit_code=0):
    """Returns the quickest of three answers."""
    answers = [beacon("latest", "cube", *names, exit_code=exit_code) for _ in range(3)]
    return min(answers, key=lambda answer: answer.cpu_seconds)


beacon("upload", stdin=frame(dict.fromkeys(POINTS, 1)))
listing = query([])

rng = random.Random(1)
cases = {
    "all": POINTS,
    "all, shuffled": rng.sample(POINTS, len(POINTS)),
    "some": rng.sample(POINTS, 10_000),
    "some, repeated": rng.choices(POINTS, k=len(POINTS)),
    "one, repeated": POINTS[-1:] * len(POINTS),
    "all, and then an unknown one": POINTS + ["amps"],
    "only unknown ones": [f"q{n}" for n in range(len(POINTS))],
}
too_slow = []
for case, names in cases.items():
    is_known = set(names) <= set(POINTS)
    answer = query(names, exit_code=0 if is_known else 1)
    assert [row[1] for row in answer.rows()] == (sorted(set(names)) if is_known else []), case
    if set(names) == set(POINTS):
        assert answer.stdout == listing.stdout, case
    if answer.cpu_seconds > MAX_RATIO * listing.cpu_seconds:
        too_slow.append(f"{case}: {answer.cpu_seconds:.2f} s")

assert not too_slow, f"listing took {listing.cpu_seconds:.2f} s, but {too_slow}"
