#!/usr/bin/env python3
"""Checks that each line of a long input counts, from a file and from a pipe.

Each frame has a point of its own.
"""
import os

from helpers import beacon, frame, write_pass

FRAMES = 300_000


def values(store, satellite):
    return {row[1]: row[2] for row in beacon("latest", satellite, store=store).rows()}


# The last line is some megabytes long, and has no line ending.
essay = "x" * 3_000_000
lines = [frame({f"p{n}": n}) for n in range(FRAMES)] + [frame({"note": essay}, "dove").rstrip()]
write_pass("pass", lines)
text = "".join(lines)

for store, files, stdin in [("from_file", ["pass"], ""), ("from_pipe", [], text)]:
    answer = beacon("upload", *files, store=store, stdin=stdin)
    assert answer.stdout == f"confirmed {len(lines):,} frames, {len(lines):,} points updated\n", answer
    assert values(store, "cube") == {f"p{n}": str(n) for n in range(FRAMES)}
    assert values(store, "dove") == {"note": f'"{essay}"'}

# A bad line at the very end still saves nothing.
answer = beacon("upload", store="refused", stdin=text + "\n{", exit_code=1)
assert f"line {len(lines) + 1}: " in answer.stderr, answer
assert not os.path.exists("refused")
