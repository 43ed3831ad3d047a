#!/usr/bin/env python3
"""Cooks the made-up pictures on real threads, and expects exactly the plain version's figures."""
import os

from cooking import cook

# These were printed by a build whose main calls `plain_cook`.
FIGURES = [
    [298_291, 13_952, 505_964_900_352, 3_557_866_227],
    [328_840, 14_026, 532_961_341_440, 3_582_278_639],
    [345_223, 14_024, 545_675_427_840, 3_631_397_410],
    [301_612, 13_961, 500_226_207_744, 3_511_543_394],
    [318_330, 13_957, 487_942_103_040, 3_455_354_322],
]
SHORT_COOK = [33_898, 23_565, 64_143_519_744, 4_166_836_096]

for seed, figures in enumerate(FIGURES):
    error, even_error = cook(f"seed {seed}", ["--seed", str(seed)], figures=figures)
    assert error < even_error / 3

# A short cook throttles all over the chip, and runs short of tasks.
for cores in "1", "2", "3", "4":
    os.environ["STET_CORES"] = cores
    cook(f"on {cores} cores", ["--seed", "1", "--steps", "3000"], figures=SHORT_COOK)
