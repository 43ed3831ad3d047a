#!/usr/bin/env python3
"""The owner's cases for how a P5 header ends."""
import hashlib
import os
import subprocess


def run(arguments, picture):
    command = [os.environ["PROGRAM"], "-", *arguments.split()]
    return subprocess.run(command, input=picture, capture_output=True)


# The last column begins the SHA-256 of all that's printed.
for arguments, picture, digest in [
    ("--steps 1000", b"P5\r\n2 2\r\n122\r\nzzzz", "f6fd5edc7549a1e7"),
    ("--steps 0", b"P5\r\n2 2\r\n31354# two bytes each\r\nzz==!!zz", "33b5b3a051c9101c"),
    ("--steps 0", b"P5\r\n2 2\r\n122\r\n\nzz=", "add03399fa09ae03"),
    ("--steps 0", b"P5\n2 2\n122\n\r\nz=", "d9e707b973a61a35"),
    ("--steps 0", b"P5\r2 2\r122\r#zz=", "98587d16326ca5be"),
]:
    cooked = run(arguments, picture)
    assert cooked.returncode == 0 and hashlib.sha256(cooked.stdout).hexdigest().startswith(digest)

refused = run("--steps 0", b"P5\r\n2 2\r\n122\r\nzzz")
assert (refused.returncode, refused.stdout) == (1, b"") and b"picture" in refused.stderr
