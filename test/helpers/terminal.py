"""Runs the built program on a colour terminal that's slow to read what it's sent."""
import os
import pty
import re
import signal
import time

from .program import PROGRAM

ENDLESS = "--steps 10000000000 --watch 100"


class Terminal:
    def __init__(self, arguments):
        self.child, self.file = pty.fork()
        if self.child == 0:
            for number in signal.SIGINT, signal.SIGTERM, signal.SIGHUP:
                signal.signal(number, signal.SIG_DFL)
            command = [PROGRAM, "--seed", "1", *arguments.split()]
            os.execve(command[0], command, {"TERM": "xterm-256color"})
        self.output = b""

    def read(self, count=1 << 20, bytes_per_second=1e9):
        """Stops early if the program ends."""
        try:
            while count > 0:
                piece = os.read(self.file, min(count, 400))
                self.output, count = self.output + piece, count - len(piece)
                time.sleep(len(piece) / bytes_per_second)
        except OSError:  # This is how Linux says that the program has closed the terminal.
            pass

    def press_ctrl_c(self):
        os.write(self.file, b"\x03")

    def send(self, number):
        os.kill(self.child, number)

    def exit_code(self):
        """Waits a few seconds for it, reading nothing, and then kills the program."""
        for _ in range(100):
            child, status = os.waitpid(self.child, os.WNOHANG)
            if child:
                return os.waitstatus_to_exitcode(status)
            time.sleep(0.1)
        self.send(signal.SIGKILL)

    def faults(self):
        """What the shell would find wrong, after all that has been read."""
        codes = re.findall(rb"\x1b\[([\d;?]*[A-Za-z])", self.output)

        def last(pattern):
            return [b"", *(code for code in codes if re.fullmatch(pattern, code))][-1]

        found = {
            "the alternate screen": last(rb"\?1049.") == b"?1049h",
            "no cursor": last(rb"\?25.") == b"?25l",
            "a colour": last(rb".*m") not in (b"", b"0m"),
            "half a code": re.search(rb"\x1b(\[[\d;?]*)?(\^C)?\Z", self.output),
        }
        return [name for name, is_found in found.items() if is_found]


def check_ctrl_c(arguments, read_first, stall_seconds, bytes_per_second=1e9):
    """The terminal reads a little and falls behind. After Ctrl-C it stalls, and then catches up."""
    terminal = Terminal(arguments)
    terminal.read(read_first)
    time.sleep(1)
    terminal.press_ctrl_c()
    time.sleep(stall_seconds)
    terminal.read(bytes_per_second=bytes_per_second)
    found = terminal.exit_code(), terminal.faults()
    assert found == (-signal.SIGINT, []), (arguments, read_first, stall_seconds, found)
    return terminal.output
