#!/usr/bin/env python3
"""Has stations upload shuffled frames at once, while some are killed and an operator queries.

It runs the built program, $PROGRAM, in an empty folder. There are enough points for checkpoints.
"""
import json
import os
import random
import subprocess
import time

BEACON = [os.environ["PROGRAM"], "--store", "store"]
STATIONS, FRAMES_EACH, SATELLITES, POINTS = 8, 10_000, 400, 200
rng = random.Random(1)


def write_pass(station, newest):
    with open(station, "w") as out:
        for _ in range(FRAMES_EACH):
            satellite = f"sat{rng.randrange(SATELLITES)}"
            reboots, seconds = rng.randrange(5), rng.randrange(20)
            points = {f"p{n}": reboots * 1000 + seconds for n in rng.sample(range(POINTS), 25)}
            frame = dict(satellite=satellite, reboots=reboots, seconds=seconds, points=points)
            print(json.dumps(frame | dict(station=station, heard_at="2027-01-07T08:00:00Z")), file=out)
            for point in points:
                # Stations are written in order of name, so the first keeps a tie.
                was = newest.get((satellite, point))
                if was is None or (reboots, seconds) > was[:2]:
                    newest[satellite, point] = (reboots, seconds, station)


def query():
    output = subprocess.run(BEACON + ["latest"], check=True, stdout=subprocess.PIPE, text=True)
    table = {}
    for line in output.stdout.splitlines()[1:]:
        satellite, point, value, reboots, seconds, station, _ = line.split()
        assert int(value) == int(reboots) * 1000 + int(seconds), line
        table[satellite, point] = (int(reboots), int(seconds), station)
    return table


def start_upload(station):
    return subprocess.Popen(BEACON + ["upload", station], stdout=subprocess.DEVNULL)


expected = {}
stations = [f"station{n}" for n in range(STATIONS)]
for station in stations:
    write_pass(station, expected)

subprocess.run(BEACON + ["upload"], check=True, input=b"")
uploads = {station: start_upload(station) for station in stations}
killed = stations[::2]
shown = {}
for station in killed:
    time.sleep(0.1)
    uploads[station].kill()
    table = query()
    assert all(table[key][:2] >= was[:2] for key, was in shown.items()), "a point went back"
    shown = table

for station, upload in uploads.items():
    code = upload.wait()
    assert code == 0 or (station in killed and code == -9), (station, code)
    if code != 0:
        assert start_upload(station).wait() == 0

assert query() == expected

# The kept frames give the same table, so no killed upload has spoiled them.
for command, table in [("withdraw", {}), ("restore", expected)]:
    changes = [subprocess.Popen(BEACON + [command, "--station", station]) for station in stations]
    assert all(change.wait() == 0 for change in changes)
    assert query() == table
