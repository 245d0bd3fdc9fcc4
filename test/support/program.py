"""Runs the built program."""
import os
import re
import subprocess

from .reading import printed_name_size


def run(arguments):
    return subprocess.run([os.environ["PROGRAM"], *arguments], capture_output=True, encoding="utf-8", timeout=60)


def output_of(arguments):
    done = run(arguments)
    assert (done.returncode, done.stderr) == (0, ""), done.stderr
    return done.stdout


def page_of(arguments):
    """The page that's written. The program has to warn just when the diagram's names print in under 5-point type."""
    done = run(arguments)
    assert done.returncode == 0, done.stderr
    size = printed_name_size(done.stdout)
    expected = ".*too small.*list of subgroups.*\n" if size < 5 else ""
    assert re.fullmatch(expected, done.stderr), f"at {size:.2f} points, it says {done.stderr!r}"
    return done.stdout
