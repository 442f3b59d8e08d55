"""What the scripts share. Each runs the built program, $PROGRAM, in an empty folder."""
import json
import os
import subprocess
from typing import NamedTuple

compact_json = json.JSONEncoder(separators=(",", ":")).encode


def frame(points, satellite="cube", reboots=1, seconds=1, station="oslo"):
    """Returns a line of input."""
    clock = dict(satellite=satellite, reboots=reboots, seconds=seconds)
    heard = dict(station=station, heard_at="2027-01-07T08:00:00Z")
    return compact_json(dict(**clock, **heard, points=points)) + "\n"


def write_pass(name, frames):
    with open(name, "w") as out:
        out.writelines(frames)


class Answer(NamedTuple):
    stdout: str
    stderr: str
    cpu_seconds: float  # A busy machine doesn't raise this much.
    megabytes: float  # The peak, which is never less than the script's own memory.

    def rows(self):
        """Returns the cells of a table, without its headings."""
        return [line.split() for line in self.stdout.splitlines()[1:]]


def command_line(*arguments, store="store"):
    return [os.environ["PROGRAM"], "--store", store, *arguments]


def start(*arguments):
    """Starts a command without waiting for it."""
    return subprocess.Popen(command_line(*arguments), stdout=subprocess.DEVNULL)


def beacon(*arguments, store="store", stdin="", exit_code=0):
    """Runs a command, and checks its exit code."""
    pipes = dict.fromkeys(["stdin", "stdout", "stderr"], subprocess.PIPE)
    with subprocess.Popen(command_line(*arguments, store=store), text=True, **pipes) as process:
        # `communicate` would lose the usage. The program prints nothing until its input has ended.
        process.stdin.write(stdin)
        process.stdin.close()
        stdout, stderr = process.stdout.read(), process.stderr.read()
        _, status, usage = os.wait4(process.pid, 0)
        process.returncode = os.waitstatus_to_exitcode(status)

    assert process.returncode == exit_code, (arguments[:8], process.returncode, stderr)
    return Answer(stdout, stderr, usage.ru_utime + usage.ru_stime, usage.ru_maxrss / 1024)
