#!/usr/bin/env python3
"""A cook that takes minutes in a development build. Run it from the project's top:

    stet build && PROGRAM=tmp/main slow/long_cook.py
"""
import os
import sys

sys.path.append(os.path.join(os.path.dirname(__file__), "..", "test"))
from cooking import cook

# These were printed by the program before it was tuned.
figures = [14_138_074, 466_897, 15_067_375_472_640, 3_264_584_830]
cook("a million steps", ["--seed", "0", "--steps", "1000000"], figures=figures, most_seconds=60)
