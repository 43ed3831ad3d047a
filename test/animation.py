#!/usr/bin/env python3
"""Watches cooks on a real colour terminal, and interrupts some."""
import signal
import termios
import time

from helpers.program import IS_OPTIMIZED
from helpers.terminal import Terminal

ENTER, LEAVE = b"\x1b[?1049h", b"\x1b[0m\x1b[?25h\x1b[?1049l"
FRAME_END = b"\x1b[?25h"


def on_terminal(arguments, act=None):
    """Returns the exit code and the output. `act` is called once a frame has been shown."""
    terminal = Terminal(f"--seed 1 {arguments}", columns=80, rows=24)
    modes = termios.tcgetattr(terminal.file)
    if act:
        terminal.read(until=FRAME_END)
        act(terminal)
    terminal.read()
    assert termios.tcgetattr(terminal.file) == modes
    return terminal.exit_code(), terminal.output


start = time.monotonic()
code, output = on_terminal("--steps 95 --watch 10")
assert code == 0 and time.monotonic() - start >= 1
animation, report = output.split(LEAVE)
assert animation.startswith(ENTER) and animation.count(FRAME_END) == 10
assert b"\x1b[2J" not in animation, "clearing the screen flickers"
assert (0, report) == on_terminal("--steps 95")


def press_ctrl_c(delay):
    def act(terminal):
        time.sleep(delay)
        terminal.press_ctrl_c()

    return act


def send(number):
    return lambda terminal: terminal.send(number)


# In a pause, while a frame waits to be read, and by other signals.
for interval, act, number in [
    (1, press_ctrl_c(0), signal.SIGINT),
    (1, press_ctrl_c(0.7), signal.SIGINT),
    (1, send(signal.SIGTERM), signal.SIGTERM),
    (1, send(signal.SIGHUP), signal.SIGHUP),
]:
    code, output = on_terminal(f"--steps 10000000000 --watch {interval}", act)
    assert code == -number and output.endswith(LEAVE), (interval, code, output[-200:])

# Ctrl-C doesn't wait for the next frame, which is over a second away.
interval = 1_000_000 if IS_OPTIMIZED else 20_000
code, output = on_terminal(f"--steps 10000000000 --watch {interval}", press_ctrl_c(0.15))
assert code == -signal.SIGINT and output.endswith(LEAVE) and output.count(b"Step") == 1
