#!/usr/bin/env python3
"""Presses Ctrl-C on a slow terminal, and expects it to be as usable as before."""
from stalling import ENDLESS, check_ctrl_c

# The owner's cases. slow/long_stall.py stalls for a minute.
check_ctrl_c(ENDLESS, 1, 7)
check_ctrl_c(ENDLESS, 1, 0, bytes_per_second=4000)
