#!/usr/bin/env python3
"""Checks that a stream of queries can't keep an upload waiting, nor a stream of uploads a query.

It runs the built program, $PROGRAM, in an empty folder. The store is large, so that commands overlap.
"""
import itertools
import json
import os
import subprocess
import threading
from concurrent.futures import ThreadPoolExecutor

BEACON = [os.environ["PROGRAM"], "--store", "store"]
SATELLITES, POINTS, LOOPS = 1_000, 100, 8

# A wait is measured in the other commands that finish during it, which a slow machine doesn't raise.
MAX_OVERTAKES = 25 * LOOPS
clock = itertools.count()


def upload(satellites=1):
    frame = dict(reboots=1, seconds=next(clock), station="oslo", heard_at="2027-01-07T08:00:00Z")
    frame["points"] = {f"p{n}": n for n in range(POINTS)}
    lines = "\n".join(json.dumps(frame | dict(satellite=f"sat{n}")) for n in range(satellites))
    subprocess.run(BEACON + ["upload"], check=True, input=lines, text=True, stdout=subprocess.DEVNULL)


def query():
    subprocess.run(BEACON + ["latest", "sat0"], check=True, stdout=subprocess.DEVNULL)


def check_gets_a_turn(command, rival):
    under_way, done = threading.Barrier(LOOPS + 1, timeout=60), threading.Event()
    overtakes = []

    def repeat_rival():
        rival()
        under_way.wait()
        while not done.is_set() and len(overtakes) < MAX_OVERTAKES:
            rival()
            overtakes.append(rival)

    with ThreadPoolExecutor(LOOPS) as pool:
        loops = [pool.submit(repeat_rival) for _ in range(LOOPS)]
        under_way.wait()
        try:
            for _ in range(3):
                overtakes.clear()
                command()
                assert len(overtakes) < MAX_OVERTAKES, f"the {command.__name__} was kept waiting"
        finally:
            done.set()
        for loop in loops:
            loop.result()


upload(SATELLITES)
check_gets_a_turn(upload, rival=query)
check_gets_a_turn(query, rival=upload)
