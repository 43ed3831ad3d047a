#!/usr/bin/env python3
"""Pipes in far more than the picture, and expects the built program to stop reading."""
import os
import subprocess

COMMAND = [os.environ["PROGRAM"], "-", "--steps", "0"]
MEGABYTE = 1 << 20


def check(start, filler):
    """Sends `start`, and then `filler` again and again. 64 MB stands in for no end."""
    pipes = dict(stdout=subprocess.PIPE, stderr=subprocess.PIPE)
    process = subprocess.Popen(COMMAND, stdin=subprocess.PIPE, bufsize=0, **pipes)
    block, sent = filler * (65536 // len(filler) + 1), 0
    try:
        process.stdin.write(start)
        while sent < 64 * MEGABYTE:
            sent += process.stdin.write(block)
    except BrokenPipeError:
        pass
    printed = process.communicate()
    assert sent < MEGABYTE + len(start), f"it took {sent:,} bytes after {start[:20]}"

    alone = subprocess.run(COMMAND, input=start, **pipes)
    assert (process.returncode, *printed) == (alone.returncode, alone.stdout, alone.stderr)
    return process.returncode


# As from /dev/zero, and from a camera that sends one frame after another.
FRAME = b"P5 2 2 255\n\x00\xff\x80\x40"
assert check(b"\0\0", b"\0") == 1
assert check(FRAME, FRAME) == 0
