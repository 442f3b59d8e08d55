#!/usr/bin/env python3
"""Checks that a year of kept frames slows down neither queries nor uploads, and can be withdrawn.

It runs the built program, $PROGRAM, in an empty folder.
"""
import os
import resource
import subprocess

FRAMES, POINTS, PASSES, PASS_FRAMES = 1_000_000, 30, 100, 100


def cpu_seconds():
    usage = resource.getrusage(resource.RUSAGE_CHILDREN)
    return usage.ru_utime + usage.ru_stime


def beacon(*arguments, stdin=""):
    """Returns the output and the CPU time, which a busy machine doesn't raise much."""
    before = cpu_seconds()
    command = [os.environ["PROGRAM"], "--store", "store", *arguments]
    answer = subprocess.run(command, input=stdin, check=True, stdout=subprocess.PIPE, text=True)
    return answer.stdout, cpu_seconds() - before


POINTS_TEXT = ",".join(f'"p{n}":VALUE' for n in range(POINTS))


def frame(seconds):
    """The first frame is the only one from oslo."""
    station = "perth" if seconds else "oslo"
    points = POINTS_TEXT.replace("VALUE", str(seconds % 100))
    return (
        f'{{"satellite":"cube","reboots":1,"seconds":{seconds},"station":"{station}",'
        f'"heard_at":"2027-01-07T08:00:00Z","points":{{{points}}}}}\n'
    )


with open("year", "w") as out:
    out.writelines(map(frame, range(FRAMES)))

output, year_seconds = beacon("upload", "year")
assert output == "confirmed 1,000,000 frames, 30 points updated\n", output
assert os.path.getsize("store/telemetry.frames") <= os.path.getsize("year")
os.remove("year")

# Reading the kept frames takes about half as long as the year's upload did.
for start in range(FRAMES, FRAMES + PASSES * PASS_FRAMES, PASS_FRAMES):
    _, upload_seconds = beacon("upload", stdin="".join(map(frame, range(start, start + PASS_FRAMES))))
    shown, query_seconds = beacon("latest")
    assert max(upload_seconds, query_seconds) < year_seconds / 20, (upload_seconds, query_seconds)

output, seconds = beacon("withdraw", "--station", "perth")
assert output == "confirmed withdrawal, 30 points changed\n", output
assert seconds < 2 * year_seconds, (seconds, year_seconds)
rows = [row.split()[2:6] for row in beacon("latest")[0].splitlines()[1:]]
assert rows == [["0", "1", "0", "oslo"]] * POINTS, rows

output, seconds = beacon("restore", "--station", "perth")
assert output == "confirmed restore, 30 points changed\n", output
assert seconds < 2 * year_seconds, (seconds, year_seconds)
assert beacon("latest")[0] == shown
