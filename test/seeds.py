#!/usr/bin/env python3
"""Cooks the made-up pictures on real threads, and expects exactly the plain version's figures."""
import os

from cooking import cook

# These were printed by the program before it was tuned, when it ran what is now `plain_cook`.
FIGURES = [
    [299_174, 13_954, 507_411_087_360, 3_697_949_963],
    [327_209, 14_022, 534_325_309_440, 3_715_803_476],
    [343_044, 14_023, 547_010_420_736, 3_775_224_488],
    [301_692, 13_959, 501_594_992_640, 3_655_782_975],
    [316_576, 13_955, 489_125_228_544, 3_580_206_493],
]
SHORT_COOK = [33_898, 23_565, 64_143_519_744, 4_166_836_096]

for seed, figures in enumerate(FIGURES):
    error, even_error = cook(f"seed {seed}", ["--seed", str(seed)], figures=figures)
    assert error < even_error / 3

# A short cook throttles all over the chip, and runs short of tasks.
for cores in "1", "2", "3", "4":
    os.environ["STET_CORES"] = cores
    cook(f"on {cores} cores", ["--seed", "1", "--steps", "3000"], figures=SHORT_COOK)
