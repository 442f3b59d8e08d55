#!/usr/bin/env python3
"""Has stations upload shuffled frames at once, while some are killed and an operator queries.

There are enough points for checkpoints.
"""
import random
import time

from helpers import beacon, frame, start, write_pass

STATIONS, FRAMES_EACH, SATELLITES, POINTS = 8, 10_000, 400, 200
rng = random.Random(1)


def random_frames(station, newest):
    """Yields a station's frames, and notes each point's newest in `newest`."""
    for _ in range(FRAMES_EACH):
        satellite = f"sat{rng.randrange(SATELLITES)}"
        reboots, seconds = rng.randrange(5), rng.randrange(20)
        points = {f"p{n}": reboots * 1000 + seconds for n in rng.sample(range(POINTS), 25)}
        yield frame(points, satellite, reboots, seconds, station)
        for point in points:
            # Stations are written in order of name, so the first keeps a tie.
            was = newest.get((satellite, point))
            if was is None or (reboots, seconds) > was[:2]:
                newest[satellite, point] = (reboots, seconds, station)


def query():
    table = {}
    for row in beacon("latest").rows():
        satellite, point, value, reboots, seconds, station, _ = row
        assert int(value) == int(reboots) * 1000 + int(seconds), row
        table[satellite, point] = (int(reboots), int(seconds), station)
    return table


expected = {}
stations = [f"station{n}" for n in range(STATIONS)]
for station in stations:
    write_pass(station, random_frames(station, expected))

beacon("upload")
uploads = {station: start("upload", station) for station in stations}
killed = stations[::2]
shown = {}
for station in killed:
    time.sleep(0.1)
    uploads[station].kill()
    table = query()
    assert all(table[key][:2] >= was[:2] for key, was in shown.items()), "a point went back"
    shown = table

for station, upload in uploads.items():
    code = upload.wait()
    assert code == 0 or (station in killed and code == -9), (station, code)
    if code != 0:
        assert start("upload", station).wait() == 0

assert query() == expected

# The kept frames give the same table, so no killed upload has spoiled them.
for command, table in [("withdraw", {}), ("restore", expected)]:
    changes = [start(command, "--station", station) for station in stations]
    assert all(change.wait() == 0 for change in changes)
    assert query() == table
