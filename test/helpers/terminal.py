"""Runs the built program on a real colour terminal, which may be slow to read what it's sent."""
import fcntl
import math
import os
import pty
import re
import select
import signal
import struct
import termios
import time

from .program import PROGRAM

ENDLESS = "--seed 1 --steps 10000000000 --watch 100"


class Terminal:
    def __init__(self, arguments, columns=0, rows=0, has_true_colour=False):
        """A terminal with no columns and rows is of unknown size."""
        self.child, self.file = pty.fork()
        if self.child == 0:
            fcntl.ioctl(1, termios.TIOCSWINSZ, struct.pack("4H", rows, columns, 0, 0))
            for number in signal.SIGINT, signal.SIGTERM, signal.SIGHUP:
                signal.signal(number, signal.SIG_DFL)
            settings = {"COLORTERM": "truecolor"} if has_true_colour else {}
            os.execve(PROGRAM, [PROGRAM, *arguments.split()], settings | {"TERM": "xterm-256color"})
        self.output = b""

    def read(self, count=math.inf, until=None, bytes_per_second=math.inf):
        """Stops after `count` bytes, once `until` has come, or when the program ends."""
        deadline = time.monotonic() + 60
        while count > 0 and not (until and until in self.output):
            seconds = deadline - time.monotonic()
            if seconds <= 0 or not select.select([self.file], [], [], seconds)[0]:
                self.send(signal.SIGKILL)
                raise TimeoutError(f"it was still going after a minute: {self.output[-200:]}")
            try:
                piece = os.read(self.file, min(count, 400))
            except OSError:  # This is how Linux says that the program has closed the terminal.
                return
            self.output, count = self.output + piece, count - len(piece)
            time.sleep(len(piece) / bytes_per_second)

    def press_ctrl_c(self):
        os.write(self.file, b"\x03")

    def send(self, number):
        os.kill(self.child, number)

    def exit_code(self):
        """Waits a few seconds for it, reading nothing, and then kills the program."""
        for _ in range(1000):
            child, status = os.waitpid(self.child, os.WNOHANG)
            if child:
                return os.waitstatus_to_exitcode(status)
            time.sleep(0.01)
        self.send(signal.SIGKILL)

    def faults(self):
        """What the shell would find wrong, after all that has been read."""
        codes = re.findall(rb"\x1b\[([\d;?]*[A-Za-z])", self.output)

        def last(pattern):
            return [b"", *(code for code in codes if re.fullmatch(pattern, code))][-1]

        found = {
            "the alternate screen": last(rb"\?1049.") == b"?1049h",
            "no cursor": last(rb"\?25.") == b"?25l",
            "a colour": last(rb".*m") not in (b"", b"0m"),
            "half a code": re.search(rb"\x1b(\[[\d;?]*)?(\^C)?\Z", self.output),
        }
        return [name for name, is_found in found.items() if is_found]


def check_ctrl_c(arguments, read_first, stall_seconds, bytes_per_second=math.inf):
    """The terminal reads a little and falls behind. After Ctrl-C it stalls, and then catches up."""
    terminal = Terminal(arguments)
    terminal.read(read_first)
    time.sleep(1)
    terminal.press_ctrl_c()
    time.sleep(stall_seconds)
    terminal.read(bytes_per_second=bytes_per_second)
    found = terminal.exit_code(), terminal.faults()
    assert found == (-signal.SIGINT, []), (arguments, read_first, stall_seconds, found)
    return terminal.output
