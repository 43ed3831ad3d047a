#!/usr/bin/env python3
"""Pipes in far more than the picture, and expects the built program to stop reading."""
import random
import subprocess

from helpers.pictures import SQUARES
from helpers.program import PROGRAM, check_exact_outputs, run

ARGUMENTS = "- --steps 0"
MEGABYTE = 1 << 20


def check(start, filler):
    """Sends `start`, and then `filler` again and again. 64 MB stands in for no end."""
    pipes = dict(stdin=subprocess.PIPE, stdout=subprocess.PIPE, stderr=subprocess.PIPE)
    process = subprocess.Popen([PROGRAM, *ARGUMENTS.split()], bufsize=0, **pipes)
    block, sent = filler * (65536 // len(filler) + 1), 0
    try:
        process.stdin.write(start)
        while sent < 64 * MEGABYTE:
            sent += process.stdin.write(block)
    except BrokenPipeError:
        pass
    printed = process.communicate()
    assert sent < MEGABYTE + len(start), f"it took {sent:,} bytes after {start[:20]}"

    alone = run(ARGUMENTS, start)
    assert (process.returncode, *printed) == (alone.returncode, alone.stdout, alone.stderr)
    return process.returncode


# As from /dev/zero, and from a camera that sends one frame after another.
FRAME = b"P5 2 2 255\n\x00\xff\x80\x40"
assert check(b"\0\0", b"\0") == 1
assert check(FRAME, FRAME) == 0

# In P2, what follows the last pixel is ignored only if something parts it from that number.
check_exact_outputs([("- --steps 30", SQUARES + b"P2 and then anything\n", "cfc8f785a13290cf")])
refused = run("- --steps 30", SQUARES.strip() + b"P2 1 1 9 0\n")
assert (refused.returncode, refused.stdout) == (1, b"") and b"picture" in refused.stderr

# Any form and size of picture, whole or damaged anywhere, with anything after it.
draw = random.Random(0)
codes = set()
for _ in range(60):
    width, height = draw.choices([1, 7, 200], k=2)
    white = draw.choice([9, 200, 60000])
    pixels = [draw.randint(0, white) for _ in range(width * height)]
    as_text, at = draw.random() < 0.5, draw.choice([None, draw.randrange(len(pixels))])
    if at is not None:
        pixels[at] = white + 1
    header = [b"P2" if as_text else b"P5", b"%d" % width, b"%d" % height, b"%d" % white]
    if draw.random() < 0.25:
        header[draw.randrange(4)] = draw.choice([b"0", b"x"])
    samples = (b"%d " % p if as_text else p.to_bytes(1 + (white > 255), "big") for p in pixels)
    picture = b" ".join(header) + b"\n" + b"".join(samples)
    codes.add(check(picture, draw.choice([picture, b"\0", b" ", b"7", b"#", draw.randbytes(99)])))
assert codes == {0, 1}
