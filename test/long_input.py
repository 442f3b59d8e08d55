#!/usr/bin/env python3
"""Checks that each line of a long input counts, from a file and from a pipe.

It runs the built program, $PROGRAM, in an empty folder. Each frame has a point of its own.
"""
import json
import os
import subprocess

FRAMES = 300_000


def beacon(store, *arguments, stdin=""):
    command = [os.environ["PROGRAM"], "--store", store, *arguments]
    return subprocess.run(command, input=stdin, capture_output=True, text=True)


def frame(satellite, points):
    heard = dict(station="oslo", heard_at="2027-01-07T08:00:00Z")
    return json.dumps(dict(satellite=satellite, reboots=1, seconds=1, points=points) | heard)


def values(store, satellite):
    answer = beacon(store, "latest", satellite)
    assert answer.returncode == 0, answer.stderr
    return {row[1]: row[2] for row in map(str.split, answer.stdout.splitlines()[1:])}


# The last line is some megabytes long, and has no line ending.
essay = "x" * 3_000_000
lines = [frame("cube", {f"p{n}": n}) for n in range(FRAMES)] + [frame("dove", {"note": essay})]
text = "\n".join(lines)
with open("pass", "w") as out:
    out.write(text)

for store, files, stdin in [("from_file", ["pass"], ""), ("from_pipe", [], text)]:
    answer = beacon(store, "upload", *files, stdin=stdin)
    assert answer.stdout == f"confirmed {len(lines):,} frames, {len(lines):,} points updated\n", answer
    assert values(store, "cube") == {f"p{n}": str(n) for n in range(FRAMES)}
    assert values(store, "dove") == {"note": f'"{essay}"'}

# A bad line at the very end still saves nothing.
answer = beacon("refused", "upload", stdin=text + "\n{")
assert answer.returncode == 1 and f"line {len(lines) + 1}: " in answer.stderr, answer
assert not os.path.exists("refused")
