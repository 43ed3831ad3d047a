#!/usr/bin/env python3
"""Cooks for a long time with cores off, and expects the batter around them not to burn."""
from cooking import cook, pgm, skip_unless_optimized

skip_unless_optimized()


def error_of(name, arguments, picture=b""):
    return cook(f"{name} {arguments}", arguments.split(), picture, most_seconds=120)[0]


# The owner's cases.
for steps in 10_000, 30_000, 300_000, 3_000_000:
    assert error_of("a panda", f"--seed 1 --off 8-11,7-9 --steps {steps}") <= 15
assert error_of("black", "- --off 16,16 --steps 3000000", pgm(lambda x, y: 1)) <= 7
