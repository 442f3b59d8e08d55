#!/usr/bin/env python3
"""Checks that once a flood of a million points is withdrawn, no command pays for it.

It runs the built program, $PROGRAM, in an empty folder.
"""
import json
import os
import subprocess

FLOOD_FRAMES, POINTS = 33_334, 30

# A child's peak includes this script's own memory, of about 12 MB. The flood takes 300 MB.
MAX_MEGABYTES = 40


def beacon(*arguments):
    """Returns the output, the CPU time and the most memory that it took, in MB."""
    command = [os.environ["PROGRAM"], "--store", "store", *arguments]
    with subprocess.Popen(command, stdout=subprocess.PIPE, text=True) as process:
        output = process.stdout.read()
        _, status, usage = os.wait4(process.pid, 0)
    assert status == 0, (arguments, status)
    return output, usage.ru_utime + usage.ru_stime, usage.ru_maxrss / 1024


def write_pass(station, prefixes):
    with open(station, "w") as out:
        for prefix in prefixes:
            frame = dict(satellite="cube", reboots=1, seconds=1, station=station)
            points = {f"{prefix}p{n}": n for n in range(POINTS)}
            print(json.dumps(frame | dict(heard_at="2027-01-07T08:00:00Z", points=points)), file=out)


write_pass("oslo", [""])
write_pass("perth", range(FLOOD_FRAMES))
beacon("upload", "oslo")
shown, _, _ = beacon("latest")
beacon("upload", "perth")
_, flooded_seconds, _ = beacon("withdrawals")

assert beacon("withdraw", "--station", "perth")[0] == "confirmed withdrawal, 1,000,020 points changed\n"
for command in ["latest", "withdrawals", "upload oslo"]:
    _, seconds, megabytes = beacon(*command.split())
    assert megabytes < MAX_MEGABYTES and seconds < flooded_seconds / 5, (command, megabytes, seconds)

assert beacon("latest")[0] == shown
assert beacon("restore", "--station", "perth")[0] == "confirmed restore, 1,000,020 points changed\n"
