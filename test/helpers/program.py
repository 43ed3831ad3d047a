"""Runs the built program through pipes."""
import hashlib
import os
import subprocess
import sys

PROGRAM = os.environ["PROGRAM"]

# Only an optimized build has this file beside it. `stet test --thorough --scripts` makes one.
IS_OPTIMIZED = os.path.exists(PROGRAM + ".needs")


def skip_unless_optimized():
    if not IS_OPTIMIZED:
        with open(os.environ["SKIP_FILE"], "w") as file:
            file.write("a development build is 80 times slower, so add --thorough")
        sys.exit(0)


def run(arguments, picture=b"", threads=None):
    """Gives it the picture on standard input, and returns the finished process."""
    settings = os.environ | ({"STET_CORES": str(threads)} if threads else {})
    command = [PROGRAM, *arguments.split()]
    return subprocess.run(command, input=picture, env=settings, capture_output=True)


def output_of(arguments, picture=b"", threads=None):
    """The same, for a run that has to succeed."""
    process = run(arguments, picture, threads)
    assert process.returncode == 0, (arguments, process.returncode, process.stderr)
    return process.stdout.decode()


def check_exact_outputs(cases):
    """A case has its arguments, its picture, and the start of the SHA-256 of all that's printed.

    The first argument names the picture's file, or is - for standard input.
    """
    for arguments, picture, digest in cases:
        name = arguments.split()[0]
        if name != "-":
            with open(name, "wb") as file:
                file.write(picture)
        output = output_of(arguments, picture if name == "-" else b"", threads=4)
        assert hashlib.sha256(output.encode()).hexdigest().startswith(digest), (arguments, output)
