#!/usr/bin/env python3
"""Works the error out from the colours that are drawn, and expects the one that's printed."""
import math

from helpers.pictures import pgm
from helpers.report import cook_in_colour

picture, pancake, (printed, _) = cook_in_colour(pgm(lambda x, y: 1 - (x // 8 + y // 8) % 2))
differences = [wanted - cooked for wanted, cooked in zip(picture, pancake)]

assert len(differences) == 3228, "each cell of the disc is drawn"
drawn = 100 * math.sqrt(sum(d * d for d in differences) / len(differences))
print(f"drawn {drawn:.2f}%, printed {printed}%")
assert abs(drawn - printed) < 0.2
