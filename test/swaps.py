#!/usr/bin/env python3
"""Swaps the store after each file that a command opens, and checks that neither store is harmed.

A simulation can't pause a command inside the log's own steps, such as the one that writes
telemetry.end, so this has strace stop it.
"""
import itertools
import os
import shutil
import signal
import subprocess
import sys

from helpers import beacon, command_line, frame, write_pass


def copy(source, target):
    shutil.rmtree(target, ignore_errors=True)
    shutil.copytree(source, target)


def contents(store):
    """What the store shows, and what its kept frames give when the table is made again."""
    commands = ["latest", "withdrawals", "withdraw --station nobody", "latest"]
    return [beacon(*command.split(), store=store).stdout for command in commands]


def before_and_after(store, command):
    copy(store, "before")
    copy(store, "after")
    beacon(*command, store="after")
    return contents("before"), contents("after")


def run_with_swap(path, command, opens):
    """Returns the exit code, or None if the command opens fewer files than that."""
    stop = ["-e", "trace=openat2", "-e", f"inject=openat2:signal=STOP:when={opens}"]
    traced = ["strace", *stop, *command_line(*command, store=path)]
    pipes = dict(stdout=subprocess.DEVNULL, stderr=subprocess.PIPE, text=True)
    with subprocess.Popen(traced, process_group=0, **pipes) as process:
        if not any("stopped by SIGSTOP" in line for line in process.stderr):
            return None
        try:
            os.rename("data", "old")
            os.rename("other", "data")
        finally:
            os.killpg(process.pid, signal.SIGCONT)
        process.stderr.read()
        return process.wait()


if not shutil.which("strace") or subprocess.run(["strace", "-o", "trace", "true"]).returncode != 0:
    with open(os.environ["SKIP_FILE"], "w") as out:
        out.write("it needs strace")
    sys.exit()

for store, station, uploads in [("long", "oslo", 8), ("short", "perth", 1)]:
    for seconds in range(uploads):
        beacon("upload", store=store, stdin=frame({"v": seconds}, seconds=seconds, station=station))
    beacon("withdraw", "--station", "lima", store=store)
    beacon("upload", store=store, stdin=frame({"v": 50}, seconds=50, station="lima"))

write_pass("pass", [frame({"v": 20}, seconds=20, station="quito")])

spellings = itertools.cycle(["data", "./data/", os.path.abspath("data"), "long/../data"])
changes = ["upload pass", "withdraw --satellite cube", "restore --station lima"]
for command, (first, second) in itertools.product(
    map(str.split, changes), itertools.permutations(["long", "short"])
):
    path = next(spellings)
    a_before, a_after = before_and_after(first, command)
    b_before, b_after = before_and_after(second, command)
    for opens in itertools.count(1):
        shutil.rmtree("old", ignore_errors=True)
        copy(first, "data")
        copy(second, "other")
        code = run_with_swap(path, command, opens)
        if code is None:
            break

        found = (contents("old"), contents("data"))
        is_made = found in [(a_after, b_before), (a_before, b_after)]
        is_absent = found == (a_before, b_before)
        assert (is_made and code in (0, 3)) or (is_absent and code == 3), (command, first, opens, code)

    assert opens > 10, "strace didn't stop the command"
