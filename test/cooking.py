"""What the scripts that cook share. `figures` are the moves, trips, heat put in and heat stored."""
import fcntl
import math
import os
import pty
import re
import struct
import subprocess
import sys
import termios
import time

# Only an optimized build has this file beside it. `stet test --thorough --scripts` makes one.
IS_OPTIMIZED = os.path.exists(os.environ["PROGRAM"] + ".needs")

# The green in the pancake's colour at shades of 0, 0.25 and so on.
GREENS = [232, 188, 130, 78, 40, 20, 0]
BLOCK = re.compile(r"\x1b\[([\d;]+)m[▀▄]\x1b\[0m")


def skip_unless_optimized():
    if not IS_OPTIMIZED:
        with open(os.environ["SKIP_FILE"], "w") as file:
            file.write("a development build is 80 times slower, so add --thorough")
        sys.exit(0)


def pgm(darkness):
    pixels = (round(255 * (1 - darkness(x, y))) for y in range(64) for x in range(64))
    return b"P5 64 64 255\n" + bytes(pixels)


def numbers(line):
    return [float(word.replace(",", "")) for word in re.findall(r"\d[\d,.]*", line)]


def cook(name, arguments, picture=b"", figures=None, most_seconds=10):
    """Checks the rules that hold for any run, and returns its error and an even pancake's."""
    start = time.monotonic()
    command = [os.environ["PROGRAM"], *arguments]
    output = subprocess.run(command, input=picture, stdout=subprocess.PIPE, check=True).stdout
    seconds = time.monotonic() - start
    lines = output.decode().splitlines()
    print(f"{name}: {seconds:.2f}s, {lines[-1]}")
    assert seconds < (most_seconds if IS_OPTIMIZED else 60), "a cook should take seconds at most"

    tasks, cores, heat, score = map(numbers, lines[-4:])
    assert tasks[0] == 2048
    assert cores[1] <= 236, "a core ran on past its limit"
    assert heat[0] == heat[1] + heat[2] > 0
    if figures:
        assert [tasks[2], cores[0], heat[0], heat[1]] == figures
    return score


def brown_shade(green):
    band = next(i for i in range(6) if green >= GREENS[i + 1])
    return (band + (GREENS[band] - green) / (GREENS[band] - GREENS[band + 1])) / 4


def cook_in_colour(picture, arguments=()):
    """Returns the shades that are drawn for the picture and for the pancake, and both errors.

    The pancake's colours go up to a shade of 1.5.
    """
    with open("picture.pgm", "wb") as file:
        file.write(picture)
    ours, theirs = pty.openpty()
    fcntl.ioctl(theirs, termios.TIOCSWINSZ, struct.pack("4H", 50, 140, 0, 0))
    command = [os.environ["PROGRAM"], "picture.pgm", *arguments]
    settings = {"TERM": "xterm-256color", "COLORTERM": "truecolor"}
    process = subprocess.Popen(command, stdout=theirs, env=settings)
    os.close(theirs)
    output = b""
    try:
        while chunk := os.read(ours, 65536):
            output += chunk
    except OSError:  # This is how Linux says that the program has closed the terminal.
        os.close(ours)
    assert process.wait() == 0

    lines, wanted, cooked = output.decode().splitlines(), [], []
    for line in lines[1:33]:
        greens = [int(green) for codes in BLOCK.findall(line) for green in codes.split(";")[3::5]]
        wanted += [1 - green / 255 for green in greens[: len(greens) // 2]]
        cooked += map(brown_shade, greens[len(greens) // 2 :])
    return wanted, cooked, numbers(lines[-1])


def ring(x, y):
    return 1 if 18 < math.hypot(x - 32, y - 32) < 21 else 0.1
