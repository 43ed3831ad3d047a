#!/usr/bin/env python3
"""Cooks with some cores off, on real threads."""
from helpers.frames import frames_in
from helpers.pictures import BLACK, SQUARES, WHITE, pgm
from helpers.program import check_exact_outputs, output_of
from helpers.report import cook

# Just the cores that are named go off, whether blocks overlap, cross the chip or leave only one on.
check_exact_outputs([
    ("squares.pgm --steps 4000 --off 8-11,7-9", SQUARES, "9091f9af92f2c89b"),
    ("- --steps 1 --watch 1 --off 5,2", WHITE, "c24bcf028335daa9"),
    (
        "- --steps 60 --watch 35 --off 6-12,8-9 --off 10,4-20 --off 32,15-18 --off 10,4",
        SQUARES,
        "2a5d3ed745d0e225",
    ),
    ("- --steps 1510 --watch 1000 --off 1-32,15-17 --off 20-25,22-27", BLACK, "5229e7a404d9c9b4"),
    ("- --steps 50 --watch 50 --off 2-32,1 --off 1-32,2-32", WHITE, "d1e2c831fb7e9a47"),
    ("- --steps 1 --off 3-32,1 --off 1-32,2-32", WHITE, "093860c42fc5251c"),
])

# Past the warm-up, the batter over them eases off. With corners off, spare tasks park elsewhere.
check_exact_outputs([
    ("squares.pgm --steps 12000 --off 8-11,7-9", SQUARES, "e3df69fd5d8bffcd"),
    ("squares.pgm --steps 4060 --off 1,1 --off 9-10,9 --watch 2020", SQUARES, "0a9f59d76a73924d"),
    (
        "- --steps 80 --watch 45 --off 1,1 --off 32,1 --off 1,32 --off 32,32",
        SQUARES,
        "de92940e7f2ca243",
    ),
])

# These take away where tasks start and park: a corner, all four, every bare core, and all but one.
for blocks, on_count in [
    ("1,1", 1023),
    ("1,1 32,1 1,32 32,32", 1020),
    ("1-32,1-6 1-32,27-32 1-6,1-32 27-32,1-32", 400),
    ("1-32,1-31 1-31,32", 1),
]:
    arguments = "--seed 1 --steps 310" + "".join(f" --off {block}" for block in blocks.split())
    report = output_of(arguments, threads=1)
    frames = frames_in(output_of(f"{arguments} --watch 20", threads=4), report)
    assert len(frames) == 16
    for frame in frames:
        assert frame.cores_on == on_count and frame.marks.count("o") == 1024 - on_count


def each_off(is_off):
    return " ".join(f"--off={x},{y}" for x in range(1, 33) for y in range(1, 33) if is_off(x, y))


# Whole cooks, with an option for each core. Spare tasks stay clear of the batter, so a white
# picture stays white even when every corner is off.
corners = each_off(lambda x, y: x in (1, 32) and y in (1, 32))
assert cook("white, with no corners", f"- {corners}", pgm(lambda x, y: 0))[0] == 0
assert cook("a ramp, with no corners", f"- {corners}", pgm(lambda x, y: x / 63))[0] <= 1
cook("one core", "--seed 1 " + each_off(lambda x, y: (x, y) != (16, 16)))
