#!/usr/bin/env python3
"""Cooks whole pancakes with the built program, and checks what it prints against the pictures."""
import math
import os
import re
import subprocess
import time


def pgm(darkness):
    pixels = (round(255 * (1 - darkness(x, y))) for y in range(64) for x in range(64))
    return b"P5 64 64 255\n" + bytes(pixels)


def numbers(line):
    return [float(word.replace(",", "")) for word in re.findall(r"\d[\d,.]*", line)]


def cook(name, arguments, picture=b""):
    """Checks the rules that hold for any run, and returns its error and an even pancake's."""
    start = time.monotonic()
    command = [os.environ["PROGRAM"], *arguments]
    output = subprocess.run(command, input=picture, stdout=subprocess.PIPE, check=True).stdout
    seconds = time.monotonic() - start
    lines = output.decode().splitlines()
    print(f"{name}: {seconds:.2f}s, {lines[-1]}")
    assert seconds < 60, "tens of thousands of steps should take seconds, even in a development build"

    tasks, cores, heat, score = map(numbers, lines[-4:])
    assert tasks[0] == 2048
    assert cores[1] <= 236, "a core ran on past its limit"
    assert heat[0] == heat[1] + heat[2] > 0
    return score


def ring(x, y):
    return 1 if 18 < math.hypot(x - 32, y - 32) < 21 else 0.1


# The last column is the most error that's allowed, in percent. Sharp edges can only be soft.
for name, darkness, most in [
    ("white", lambda x, y: 0, 0),
    ("black", lambda x, y: 1, 1),
    ("ramp", lambda x, y: x / 63, 1),
    ("waves", lambda x, y: 0.5 + 0.4 * math.sin(x / 2) * math.sin(y / 3), 2),
    ("ring", ring, 11),
    ("chessboard", lambda x, y: (x // 8 + y // 8) % 2, 16),
]:
    assert cook(name, ["-"], pgm(darkness))[0] <= most

for seed in range(5):
    error, even_error = cook(f"seed {seed}", ["--seed", str(seed)])
    assert error < even_error / 3

assert cook("a short cook", ["-", "--steps", "10000"], pgm(ring))[0] <= 11
assert cook("a long cook", ["-", "--steps", "99999"], pgm(ring))[0] <= 11

row = bytes(x * 256 // 4000 for x in range(4000))
assert cook("16 million pixels", ["-"], b"P5 4000 4000 255\n" + row * 4000)[0] <= 1
