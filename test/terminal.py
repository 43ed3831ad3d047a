#!/usr/bin/env python3
"""Runs the built program on a wide colour terminal, and works its error out from the colours."""
import fcntl
import math
import os
import pty
import re
import struct
import subprocess
import termios

# The green in the pancake's colour at shades of 0, 0.25 and so on.
GREENS = [232, 188, 130, 78, 40, 20, 0]
BLOCK = re.compile(r"\x1b\[([\d;]+)m[▀▄]\x1b\[0m")


def brown_shade(green):
    band = next(i for i in range(6) if green >= GREENS[i + 1])
    return (band + (GREENS[band] - green) / (GREENS[band] - GREENS[band + 1])) / 4


with open("board.pgm", "wb") as file:
    squares = (255 * ((x // 8 + y // 8) % 2) for y in range(64) for x in range(64))
    file.write(b"P5 64 64 255\n" + bytes(squares))

ours, theirs = pty.openpty()
fcntl.ioctl(theirs, termios.TIOCSWINSZ, struct.pack("4H", 50, 140, 0, 0))
settings = {"TERM": "xterm-256color", "COLORTERM": "truecolor"}
process = subprocess.Popen([os.environ["PROGRAM"], "board.pgm"], stdout=theirs, env=settings)
os.close(theirs)
output = b""
try:
    while chunk := os.read(ours, 65536):
        output += chunk
except OSError:  # This is how Linux says that the program has closed the terminal.
    pass
assert process.wait() == 0

lines = output.decode().splitlines()
differences = []
for line in lines[1:33]:
    greens = [int(green) for codes in BLOCK.findall(line) for green in codes.split(";")[3::5]]
    picture, pancake = greens[: len(greens) // 2], greens[len(greens) // 2 :]
    differences += [1 - grey / 255 - brown_shade(brown) for grey, brown in zip(picture, pancake)]

assert len(differences) == 3228, "each cell of the disc is drawn"
drawn = 100 * math.sqrt(sum(d * d for d in differences) / len(differences))
printed = float(re.match(r"Error +([\d.]+)%", lines[-1])[1])
print(f"drawn {drawn:.2f}%, printed {printed}%")
assert abs(drawn - printed) < 0.2
