#!/usr/bin/env python3
"""Watches cooks on a real colour terminal, and interrupts some."""
import fcntl
import os
import pty
import select
import signal
import struct
import termios
import time

from helpers.program import IS_OPTIMIZED

ENTER, LEAVE = b"\x1b[?1049h", b"\x1b[0m\x1b[?25h\x1b[?1049l"
FRAME_END = b"\x1b[?25h"


def on_terminal(arguments, act=None):
    """Returns the exit code and the output. `act` is called once a frame has been shown."""
    child, terminal = pty.fork()
    if child == 0:
        fcntl.ioctl(1, termios.TIOCSWINSZ, struct.pack("4H", 24, 80, 0, 0))
        for number in signal.SIGINT, signal.SIGTERM, signal.SIGHUP:
            signal.signal(number, signal.SIG_DFL)
        program = os.environ["PROGRAM"]
        os.execve(program, [program, "--seed", "1", *arguments.split()], {"TERM": "xterm-256color"})
    modes, output, deadline = termios.tcgetattr(terminal), b"", time.monotonic() + 60
    try:
        while select.select([terminal], [], [], max(deadline - time.monotonic(), 0))[0]:
            output += os.read(terminal, 65536)
            if act and FRAME_END in output:
                act = act(child, terminal)
        os.kill(child, signal.SIGKILL)
    except OSError:  # This is how Linux says that the program has closed the terminal.
        pass
    assert termios.tcgetattr(terminal) == modes
    os.close(terminal)
    return os.waitstatus_to_exitcode(os.waitpid(child, 0)[1]), output


start = time.monotonic()
code, output = on_terminal("--steps 95 --watch 10")
assert code == 0 and time.monotonic() - start >= 1
animation, report = output.split(LEAVE)
assert animation.startswith(ENTER) and animation.count(FRAME_END) == 10
assert b"\x1b[2J" not in animation, "clearing the screen flickers"
assert (0, report) == on_terminal("--steps 95")


def press_ctrl_c(delay):
    def act(_, terminal):
        time.sleep(delay)
        os.write(terminal, b"\x03")

    return act


def send(number):
    return lambda child, _: os.kill(child, number)


# In a pause, while a frame waits to be read, and by other signals.
for interval, act, number in [
    (1, press_ctrl_c(0), signal.SIGINT),
    (1, press_ctrl_c(0.7), signal.SIGINT),
    (1, send(signal.SIGTERM), signal.SIGTERM),
    (1, send(signal.SIGHUP), signal.SIGHUP),
]:
    code, output = on_terminal(f"--steps 10000000000 --watch {interval}", act)
    assert code == -number and output.endswith(LEAVE), (interval, code, output[-200:])

# Ctrl-C doesn't wait for the next frame, which is over a second away.
interval = 1_000_000 if IS_OPTIMIZED else 20_000
code, output = on_terminal(f"--steps 10000000000 --watch {interval}", press_ctrl_c(0.15))
assert code == -signal.SIGINT and output.endswith(LEAVE) and output.count(b"Step") == 1
