#!/usr/bin/env python3
"""A cook that takes minutes in a development build. Run it from the project's top:

    stet build && PROGRAM=tmp/main slow/long_cook.py
"""
import os
import sys

sys.path.append(os.path.join(os.path.dirname(__file__), "..", "test"))
from helpers.report import cook

# These were printed by a build whose main calls `plain_cook`.
figures = [14_114_201, 466_856, 15_056_152_461_312, 3_052_598_277]
cook("a million steps", "--seed 0 --steps 1000000", figures=figures, most_seconds=60)
