#!/usr/bin/env python3
"""Cooks for a long time with cores off, and expects the batter around them not to burn."""
import math
import random

from helpers.pictures import pgm
from helpers.program import skip_unless_optimized
from helpers.report import cook, cook_in_colour

skip_unless_optimized()


def error_of(name, arguments, picture=b""):
    return cook(f"{name} {arguments}", arguments, picture, most_seconds=120)[0]


def some_block(draw):
    """Returns its columns and rows. It leaves the last row on, so spare tasks have bare corners."""
    spans = []
    for last in 32, 31:
        first = draw.randint(1, last)
        spans.append(range(first, min(first + draw.choice([1, 1, 2, 4, 9, 32]), last + 1)))
    return spans


# Wherever cores are off, the batter over them and their neighbours may stay pale. The pancake is no
# more than a point worse than that, and no cell is twice as dark as it should be.
draw = random.Random(0)
cells = [(x, y) for y in range(64) for x in range(64) if math.hypot(x - 31.5, y - 31.5) <= 32]
for _ in range(16):
    blocks = [some_block(draw) for _ in range(draw.randint(1, 5))]
    shade, steps = draw.uniform(0.2, 0.7), draw.choice([10_000, 30_000, 100_000, 300_000])
    arguments = " ".join(f"--off={xs[0]}-{xs[-1]},{ys[0]}-{ys[-1]}" for xs, ys in blocks)
    arguments += f" --steps={steps}"
    _, cooked, (error, _) = cook_in_colour(pgm(lambda x, y: shade), arguments)

    hole = sum(
        any(xs[0] - 2 <= x // 2 <= xs[-1] and ys[0] - 2 <= y // 2 <= ys[-1] for xs, ys in blocks)
        for x, y in cells
    )
    fair_error = 100 * shade * math.sqrt(hole / len(cells))
    print(arguments, f"{error}% of {fair_error:.1f}%, at most {max(cooked):.2f} for {shade:.2f}")
    assert error <= fair_error + 1 and max(cooked) < 2 * shade

# However long the cook, a hole's neighbours don't burn, so the error stays near the hole's own.
for steps in 10_000, 30_000, 300_000, 3_000_000:
    assert error_of("a panda", f"--seed 1 --off 8-11,7-9 --steps {steps}") <= 15
assert error_of("black", "- --off 16,16 --steps 3000000", pgm(lambda x, y: 1)) <= 7
