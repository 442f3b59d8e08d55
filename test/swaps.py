#!/usr/bin/env python3
"""Swaps the store after each file that a command opens, and checks that neither store is harmed.

It runs the built program, $PROGRAM, in an empty folder. A simulation can't pause a command inside
the log's own steps, such as the one that writes telemetry.end, so this has strace stop it.
"""
import itertools
import json
import os
import shutil
import signal
import subprocess
import sys

PROGRAM = os.environ["PROGRAM"]


def frame(station, seconds):
    heard = dict(station=station, heard_at="2027-01-07T08:00:00Z")
    return json.dumps(dict(satellite="cube", reboots=1, seconds=seconds, points={"v": seconds}) | heard)


def beacon(store, *arguments, stdin=""):
    command = [PROGRAM, "--store", store, *arguments]
    return subprocess.run(command, input=stdin, check=True, stdout=subprocess.PIPE, text=True).stdout


def copy(source, target):
    shutil.rmtree(target, ignore_errors=True)
    shutil.copytree(source, target)


def contents(store):
    """What the store shows, and what its kept frames give when the table is made again."""
    commands = ["latest", "withdrawals", "withdraw --station nobody", "latest"]
    return [beacon(store, *command.split()) for command in commands]


def before_and_after(store, command):
    copy(store, "before")
    copy(store, "after")
    beacon("after", *command)
    return contents("before"), contents("after")


def run_with_swap(path, command, opens):
    """Returns the exit code, or None if the command opens fewer files than that."""
    stop = ["-e", "trace=openat2", "-e", f"inject=openat2:signal=STOP:when={opens}"]
    traced = ["strace", *stop, PROGRAM, "--store", path, *command]
    pipes = dict(stdout=subprocess.DEVNULL, stderr=subprocess.PIPE, text=True)
    with subprocess.Popen(traced, process_group=0, **pipes) as process:
        if not any("stopped by SIGSTOP" in line for line in process.stderr):
            return None
        try:
            os.rename("data", "old")
            os.rename("other", "data")
        finally:
            os.killpg(process.pid, signal.SIGCONT)
        process.stderr.read()
        return process.wait()


if not shutil.which("strace") or subprocess.run(["strace", "-o", "trace", "true"]).returncode != 0:
    with open(os.environ["SKIP_FILE"], "w") as out:
        out.write("it needs strace")
    sys.exit()

for store, station, uploads in [("long", "oslo", 8), ("short", "perth", 1)]:
    for seconds in range(uploads):
        beacon(store, "upload", stdin=frame(station, seconds))
    beacon(store, "withdraw", "--station", "lima")
    beacon(store, "upload", stdin=frame("lima", 50))

with open("pass", "w") as out:
    out.write(frame("quito", 20))

spellings = itertools.cycle(["data", "./data/", os.path.abspath("data"), "long/../data"])
changes = ["upload pass", "withdraw --satellite cube", "restore --station lima"]
for command, (first, second) in itertools.product(
    map(str.split, changes), itertools.permutations(["long", "short"])
):
    path = next(spellings)
    a_before, a_after = before_and_after(first, command)
    b_before, b_after = before_and_after(second, command)
    for opens in itertools.count(1):
        shutil.rmtree("old", ignore_errors=True)
        copy(first, "data")
        copy(second, "other")
        code = run_with_swap(path, command, opens)
        if code is None:
            break

        found = (contents("old"), contents("data"))
        is_made = found in [(a_after, b_before), (a_before, b_after)]
        is_absent = found == (a_before, b_before)
        assert (is_made and code in (0, 3)) or (is_absent and code == 3), (command, first, opens, code)

    assert opens > 10, "strace didn't stop the command"
