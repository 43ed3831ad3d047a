"""Pictures that several scripts cook."""
import math

WHITE = b"P2 1 1 9 9\n"
BLACK = b"P2 1 1 9 0\n"
SQUARES = b"P2 2 2 9  0 9  6 3\n"


def pgm(darkness):
    pixels = (round(255 * (1 - darkness(x, y))) for y in range(64) for x in range(64))
    return b"P5 64 64 255\n" + bytes(pixels)


def ring(x, y):
    return 1 if 18 < math.hypot(x - 32, y - 32) < 21 else 0.1
