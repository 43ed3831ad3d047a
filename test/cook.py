#!/usr/bin/env python3
"""Cooks whole pancakes with the built program, and checks what it prints against the pictures."""
import math

from helpers.pictures import pgm, ring
from helpers.program import check_exact_outputs
from helpers.report import cook

# The last column is the most error that's allowed, in percent. Sharp edges can only be soft.
for name, darkness, most in [
    ("white", lambda x, y: 0, 0),
    ("black", lambda x, y: 1, 1),
    ("ramp", lambda x, y: x / 63, 1),
    ("waves", lambda x, y: 0.5 + 0.4 * math.sin(x / 2) * math.sin(y / 3), 2),
    ("ring", ring, 11),
    ("chessboard", lambda x, y: (x // 8 + y // 8) % 2, 16),
]:
    assert cook(name, "-", pgm(darkness))[0] <= most

assert cook("a short cook", "- --steps 10000", pgm(ring))[0] <= 11
assert cook("a long cook", "- --steps 99999", pgm(ring))[0] <= 11

# Past the warm-up, a black pixel among white ones asks only for what its core needs.
dots = pgm(lambda x, y: x % 2 == 0 and y % 2 == 0)
check_exact_outputs([("dots.pgm --steps 6000", dots, "a684349053efcab2")])

row = bytes(x * 256 // 4000 for x in range(4000))
assert cook("16 million pixels", "-", b"P5 4000 4000 255\n" + row * 4000)[0] <= 1
