#!/usr/bin/env python3
"""Expects no picture to get more than a point worse, so that easing off costs no fine detail."""
from helpers.pictures import pgm, ring
from helpers.program import skip_unless_optimized
from helpers.report import cook

skip_unless_optimized()

LENGTHS = 4001, 6000, 10_000, 30_000, 200_000


def squares(shade, spacing):
    """Each of these straddles four cores."""
    return lambda x, y: shade * ((x + 1) % spacing < 2 and (y + 1) % spacing < 2)


# The last column has the errors from a scheduler that lets cold batter ask for all that it needs.
# Small, pale marks on white gain the most from that.
for name, darkness, errors in [
    ("black", lambda x, y: 1, [56.8, 35.5, 1.2, 0.6, 0.5]),
    ("faint", lambda x, y: 0.03, [2.3, 1.1, 0.8, 0.6, 0.4]),
    ("ring", ring, [14.6, 9.9, 9.7, 9.8, 10.2]),
    ("dots", lambda x, y: x % 8 == 0 and y % 8 == 0, [9.9, 9.6, 9.1, 7.2, 2.0]),
    ("squares", squares(1, 8), [15.1, 13.9, 12.3, 7.8, 1.2]),
    ("pale squares", squares(0.18, 6), [4.7, 4.5, 4.1, 2.9, 0.7]),
    ("faint squares", squares(0.13, 8), [3.1, 2.8, 1.9, 0.9, 0.0]),
    ("pale lines", lambda x, y: 0.09 * (x % 10 == 0), [2.9, 2.6, 1.8, 1.1, 0.5]),
    ("chessboard", lambda x, y: (x // 2 + y // 2) % 2, [49.0, 36.3, 33.5, 25.0, 5.0]),
]:
    for steps, error in zip(LENGTHS, errors, strict=True):
        assert cook(f"{name}, {steps}", f"- --steps={steps}", pgm(darkness))[0] <= error + 1
