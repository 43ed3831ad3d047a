#!/usr/bin/env python3
"""Presses Ctrl-C on a slow terminal, and expects it to be as usable as before."""
import signal
import time
from multiprocessing import get_context

from helpers.terminal import ENDLESS, Terminal, check_ctrl_c

# Wherever the output has got to: in a frame, as the animation ends, or in the report. A frame is
# about 27 KB and the report 88 KB. Ctrl-C also throws away what's still queued for the terminal.
cases = [
    (arguments, read_first, 3)
    for arguments in (ENDLESS, "--seed 1 --steps 100 --watch 100", "--seed 1 --steps 100")
    for read_first in range(1, 45_000, 4321)
]
with get_context("fork").Pool(len(cases)) as pool:
    for (_, read_first, _), output in zip(cases, pool.starmap(check_ctrl_c, cases)):
        assert len(output) < read_first + 25_000, "it went on drawing after Ctrl-C"

# A terminal that never catches up doesn't keep the command from being ended.
for arguments, signals in [
    (ENDLESS, [signal.SIGINT, signal.SIGINT]),
    (ENDLESS, [signal.SIGINT, signal.SIGTERM]),
    (ENDLESS, [signal.SIGTERM]),
    ("--seed 1 --steps 100", [signal.SIGHUP]),
]:
    terminal = Terminal(arguments)
    terminal.read(100)
    for number in signals:
        time.sleep(0.5)
        terminal.send(number)
    assert terminal.exit_code() == -number, (arguments, signals)

# Ctrl-C outwaits a stall of several seconds, and a terminal that reads only 4 KB a second.
# slow/long_stall.py stalls for a minute.
check_ctrl_c(ENDLESS, 1, 7)
check_ctrl_c(ENDLESS, 1, 0, bytes_per_second=4000)
