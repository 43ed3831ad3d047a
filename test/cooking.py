"""What the scripts that cook share. `figures` are the moves, trips, heat put in and heat stored."""
import math
import os
import re
import subprocess
import sys
import time

# Only an optimized build has this file beside it. `stet test --thorough --scripts` makes one.
IS_OPTIMIZED = os.path.exists(os.environ["PROGRAM"] + ".needs")


def skip_unless_optimized():
    if not IS_OPTIMIZED:
        with open(os.environ["SKIP_FILE"], "w") as file:
            file.write("a development build is 80 times slower, so add --thorough")
        sys.exit(0)


def pgm(darkness):
    pixels = (round(255 * (1 - darkness(x, y))) for y in range(64) for x in range(64))
    return b"P5 64 64 255\n" + bytes(pixels)


def numbers(line):
    return [float(word.replace(",", "")) for word in re.findall(r"\d[\d,.]*", line)]


def cook(name, arguments, picture=b"", figures=None, most_seconds=10):
    """Checks the rules that hold for any run, and returns its error and an even pancake's."""
    start = time.monotonic()
    command = [os.environ["PROGRAM"], *arguments]
    output = subprocess.run(command, input=picture, stdout=subprocess.PIPE, check=True).stdout
    seconds = time.monotonic() - start
    lines = output.decode().splitlines()
    print(f"{name}: {seconds:.2f}s, {lines[-1]}")
    assert seconds < (most_seconds if IS_OPTIMIZED else 60), "a cook should take seconds at most"

    tasks, cores, heat, score = map(numbers, lines[-4:])
    assert tasks[0] == 2048
    assert cores[1] <= 236, "a core ran on past its limit"
    assert heat[0] == heat[1] + heat[2] > 0
    if figures:
        assert [tasks[2], cores[0], heat[0], heat[1]] == figures
    return score


def ring(x, y):
    return 1 if 18 < math.hypot(x - 32, y - 32) < 21 else 0.1
