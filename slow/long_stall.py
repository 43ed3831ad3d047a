#!/usr/bin/env python3
"""Ctrl-C on a terminal that stalls for over a minute. Run it from the project's top:

    stet build && PROGRAM=tmp/main slow/long_stall.py
"""
import os
import sys

sys.path.append(os.path.join(os.path.dirname(__file__), "..", "test"))
from helpers.terminal import ENDLESS, check_ctrl_c

check_ctrl_c(ENDLESS, 1, 70)
