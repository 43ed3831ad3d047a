#!/usr/bin/env python3
"""Checks where a P5 picture's pixels begin, after each kind of line end in its header."""
from helpers.program import check_exact_outputs, run

# CR LF is the header's one last blank, as a lone CR or LF is. Every byte after that is a pixel.
check_exact_outputs([
    ("- --steps 1000", b"P5\r\n2 2\r\n122\r\nzzzz", "f6fd5edc7549a1e7"),
    ("- --steps 0", b"P5\r\n2 2\r\n31354# two bytes each\r\nzz==!!zz", "33b5b3a051c9101c"),
    ("- --steps 0", b"P5\r\n2 2\r\n122\r\n\nzz=", "add03399fa09ae03"),
    ("- --steps 0", b"P5\n2 2\n122\n\r\nz=", "d9e707b973a61a35"),
    ("- --steps 0", b"P5\r2 2\r122\r#zz=", "98587d16326ca5be"),
])

refused = run("- --steps 0", b"P5\r\n2 2\r\n122\r\nzzz")
assert (refused.returncode, refused.stdout) == (1, b"") and b"picture" in refused.stderr
