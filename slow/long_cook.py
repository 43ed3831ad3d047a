#!/usr/bin/env python3
"""Long cooks, which are slow in the development build that test/ gets. Run it from the top:

    stet build && PROGRAM=tmp/main slow/long_cook.py
"""
import os
import sys

sys.path.append(os.path.join(os.path.dirname(__file__), "..", "test"))
from cooking import cook, pgm, ring

assert cook("a long cook", ["-", "--steps", "99999"], pgm(ring))[0] <= 11

# These were printed by the program before it was tuned.
figures = [14_138_074, 466_897, 15_067_375_472_640, 3_264_584_830]
cook("a million steps", ["--seed", "0", "--steps", "1000000"], figures=figures)
