"""Cooks a pancake, and reads its report."""
import re
import time

from .program import IS_OPTIMIZED, output_of
from .terminal import Terminal

# The green in the pancake's colour at shades of 0, 0.25 and so on.
GREENS = [232, 188, 130, 78, 40, 20, 0]
BLOCK = re.compile(r"\x1b\[([\d;]+)m[▀▄]\x1b\[0m")


def numbers(line):
    return [float(word.replace(",", "")) for word in re.findall(r"\d[\d,.]*", line)]


def cook(name, arguments, picture=b"", figures=None, most_seconds=10, threads=None):
    """Checks the rules that hold for any run, and returns its error and an even pancake's.

    `figures` are the moves, trips, heat put in and heat stored that it has to print.
    """
    start = time.monotonic()
    lines = output_of(arguments, picture, threads).splitlines()
    seconds = time.monotonic() - start
    print(f"{name}: {seconds:.2f}s, {lines[-1]}")
    assert seconds < (most_seconds if IS_OPTIMIZED else 60), "a cook should take seconds at most"

    tasks, cores, heat, score = map(numbers, lines[-4:])
    assert tasks[0] == 2048
    assert cores[1] <= 236, "a core ran on past its limit"
    assert heat[0] == heat[1] + heat[2] > 0
    if figures:
        assert [tasks[2], cores[0], heat[0], heat[1]] == figures
    return score


def brown_shade(green):
    band = next(i for i in range(6) if green >= GREENS[i + 1])
    return (band + (GREENS[band] - green) / (GREENS[band] - GREENS[band + 1])) / 4


def cook_in_colour(picture, arguments=""):
    """Returns the shades that are drawn for the picture and for the pancake, and both errors.

    The pancake's colours go up to a shade of 1.5.
    """
    with open("picture.pgm", "wb") as file:
        file.write(picture)
    terminal = Terminal(f"picture.pgm {arguments}", columns=140, rows=50, has_true_colour=True)
    terminal.read()
    assert terminal.exit_code() == 0

    lines, wanted, cooked = terminal.output.decode().splitlines(), [], []
    for line in lines[1:33]:
        greens = [int(green) for codes in BLOCK.findall(line) for green in codes.split(";")[3::5]]
        wanted += [1 - green / 255 for green in greens[: len(greens) // 2]]
        cooked += map(brown_shade, greens[len(greens) // 2 :])
    return wanted, cooked, numbers(lines[-1])
