#!/usr/bin/env python3
"""Cooks the made-up pictures on real threads, and expects exactly the plain version's figures."""
from helpers.report import cook

# These were printed by a build whose main calls `plain_cook`.
FIGURES = [
    [298_450, 13_952, 506_211_569_664, 3_549_986_989],
    [328_716, 14_022, 533_213_650_944, 3_572_748_276],
    [344_171, 14_022, 545_982_111_744, 3_627_376_387],
    [301_762, 13_958, 500_492_242_944, 3_508_215_569],
    [317_741, 13_955, 488_179_150_848, 3_449_959_186],
]
SHORT_COOK = [33_898, 23_565, 64_143_519_744, 4_166_836_096]

for seed, figures in enumerate(FIGURES):
    error, even_error = cook(f"seed {seed}", f"--seed {seed}", figures=figures)
    assert error < even_error / 3

# A short cook throttles all over the chip, and runs short of tasks.
for threads in 1, 2, 3, 4:
    cook(f"on {threads} threads", "--seed 1 --steps 3000", figures=SHORT_COOK, threads=threads)
