#!/usr/bin/env python3
"""Checks that a stream of queries can't keep an upload waiting, nor a stream of uploads a query.

The store is large, so that commands overlap.
"""
import itertools
import threading
from concurrent.futures import ThreadPoolExecutor

from helpers import beacon, frame

SATELLITES, POINTS, LOOPS = 1_000, 100, 8

# A wait is measured in the other commands that finish during it, which a slow machine doesn't raise.
MAX_OVERTAKES = 25 * LOOPS
clock = itertools.count()


def upload(satellites=1):
    seconds, points = next(clock), {f"p{n}": n for n in range(POINTS)}
    beacon("upload", stdin="".join(frame(points, f"sat{n}", seconds=seconds) for n in range(satellites)))


def query():
    beacon("latest", "sat0")


def check_gets_a_turn(command, rival):
    under_way, done = threading.Barrier(LOOPS + 1, timeout=60), threading.Event()
    overtakes = []

    def repeat_rival():
        rival()
        under_way.wait()
        while not done.is_set() and len(overtakes) < MAX_OVERTAKES:
            rival()
            overtakes.append(rival)

    with ThreadPoolExecutor(LOOPS) as pool:
        loops = [pool.submit(repeat_rival) for _ in range(LOOPS)]
        under_way.wait()
        try:
            for _ in range(3):
                overtakes.clear()
                command()
                assert len(overtakes) < MAX_OVERTAKES, f"the {command.__name__} was kept waiting"
        finally:
            done.set()
        for loop in loops:
            loop.result()


upload(SATELLITES)
check_gets_a_turn(upload, rival=query)
check_gets_a_turn(query, rival=upload)
