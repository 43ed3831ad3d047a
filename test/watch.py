#!/usr/bin/env python3
"""Watches cooks through a pipe, on real threads."""
import re
import signal
import subprocess
import time

from helpers.frames import frames_in
from helpers.pictures import SQUARES, WHITE
from helpers.program import IS_OPTIMIZED, PROGRAM, check_exact_outputs, output_of

LONGEST = [PROGRAM, "--seed", "1", "--steps", "10000000000"]
FRAME_LINES = 41


def frames(steps, interval, threads=4):
    """Checks that the right steps have frames, and returns the frames by their steps."""
    usual = output_of(f"--seed 1 --steps {steps}", threads=4)
    output = output_of(f"--seed 1 --steps {steps} --watch {interval}", threads=threads)
    found = frames_in(output, usual)
    assert [frame.step for frame in found] == [*range(interval, steps, interval), steps]
    return {frame.step: frame.text for frame in found}


# The frames are exact in mid-round, at a round's end, with just a last frame, and with none.
HOOK = b"P2 4 4 9\n9 9 9 9\n9 0 4 9\n9 9 0 9\n9 9 9 9\n"
PALE = b"P2 3 2 20\n20 17 20\n15 20 19\n"
check_exact_outputs([
    ("- --steps 2 --watch 1", WHITE, "ce0910c2288e5485"),
    ("- --steps 130 --watch 60", WHITE, "fcb8f14e240e922f"),
    ("squares.pgm --steps 51 --watch 25", SQUARES, "03f905fcb8824b35"),
    ("hook.pgm --steps 2000 --watch 990", HOOK, "fc4c5a1a20d2c185"),
    ("pale.pgm --steps 3010 --watch 10000000000", PALE, "564f470b97c362a9"),
    ("- --steps 0 --watch 5", SQUARES, "bb059f3c8a477c0e"),
])

# A step's frame doesn't depend on the interval or on the threads. This cook throttles all over.
every_step = frames(610, 1)
for interval, threads in (7, 1), (13, 2), (25, 3), (99, 4):
    assert frames(610, interval, threads).items() <= every_step.items()

if IS_OPTIMIZED:
    start = time.monotonic()
    frames(30_000, 100)
    assert time.monotonic() - start < 5, "the usual cook should take seconds, even if it's watched"


def memory_after(process, count):
    """Reads some more frames, and returns the most memory that the process has used, in KB."""
    for _ in range(count * FRAME_LINES):
        assert process.stdout.readline()
    with open(f"/proc/{process.pid}/status") as file:
        return int(re.search(r"VmHWM:\s+(\d+)", file.read())[1])


# Frames come while the longest cook goes on, and it ends when its reader leaves, as `head` does.
# Kept frames would take over 3 KB each.
pipes = dict(stdout=subprocess.PIPE, stderr=subprocess.PIPE)
for interval, count in ("100", 1), ("1", 1000):
    process = subprocess.Popen(LONGEST + ["--watch", interval], **pipes)
    try:
        early = memory_after(process, 1 + count // 10)
        assert memory_after(process, count) < early + 1000
        process.stdout.close()
        assert process.wait(20) == -signal.SIGPIPE and process.stderr.read() == b""
    finally:
        process.kill()

# A full disk ends it just as it ends a cook that isn't watched.
with open("/dev/full", "w") as full:
    pipes = dict(stdout=full, stderr=subprocess.PIPE, timeout=20)
    watched = subprocess.run(LONGEST + ["--watch", "100"], **pipes)
    usual = subprocess.run([PROGRAM, "--steps", "0"], **pipes)
assert (watched.returncode, watched.stderr) == (3, usual.stderr)
