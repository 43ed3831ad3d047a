#!/usr/bin/env python3
"""Cooks detail that's too fine for the chip, and expects it to come out about the right tone."""
import random
from statistics import mean

from helpers.pictures import pgm
from helpers.program import skip_unless_optimized
from helpers.report import cook_in_colour

skip_unless_optimized()


def check(name, is_black):
    wanted, cooked, (error, even_error) = cook_in_colour(pgm(is_black))
    print(f"{name}: {mean(cooked):.3f} for {mean(wanted):.3f}, {error}% against {even_error}%")
    assert set(wanted) == {0, 1}, "the picture is drawn unblurred"
    assert abs(mean(cooked) - mean(wanted)) <= 0.03 and error <= even_error + 0.5


# Patterns that put both black and white over every core.
check("one pixel in four", lambda x, y: x % 2 == 0 and y % 2 == 0)
check("a chessboard", lambda x, y: (x + y) % 2)
check("straddling squares", lambda x, y: ((x + 1) // 2 + (y + 1) // 2) % 2)
check("straddling columns", lambda x, y: (x + 1) // 2 % 2)
check("straddling rows", lambda x, y: (y + 1) // 2 % 2)

# Any small tile that repeats, and any speckle, from nearly white to nearly black.
draw = random.Random(0)
for _ in range(40):
    width, height = draw.choice([(2, 2), (1, 3), (3, 2), (3, 3), (4, 4), (64, 64)])
    count = width * height
    black = set(draw.sample(range(count), draw.randrange(1, count)))
    name = f"{len(black)} of {width} by {height}"
    check(name, lambda x, y: y % height * width + x % width in black)
