"""Reads the plain frames of a watched cook."""
import re
from collections import namedtuple

from .report import numbers

# `marks` is the Tasks map, with a character for each core.
Frame = namedtuple("Frame", "step text marks cores_on")


def frames_in(output, report):
    """Checks the rules that hold for every frame, and that the report follows the last."""
    assert output.endswith(report) and " \n" not in output
    frames = [read_frame(text) for text in output.removesuffix(report).split("\n\n")[:-1]]
    assert frames[-1].text.splitlines()[-4:] == report.splitlines()[-4:]
    return frames


def read_frame(text):
    lines = text.split("\n")
    work, hot, tasks, _, heat, _ = map(numbers, lines[34:])
    marks = "".join(line[:32] for line in lines[2:34])
    assert sum(work) == tasks[0] == 2048 and heat[0] == heat[1] + heat[2]
    assert work[0] == sum(map(int, re.findall(r"\d", marks))) + 8 * marks.count("+")
    assert hot[0] == marks.count("X")
    return Frame(step=int(numbers(lines[0])[0]), text=text, marks=marks, cores_on=tasks[1])
