"""Runs the built program, $PROGRAM, for the scripts in this folder."""
import os
import pathlib
import subprocess
from typing import NamedTuple


class Saved(NamedTuple):
    """What a run printed: its summary, and the two files that it saved."""

    summary: str
    puzzle: pathlib.Path
    key: pathlib.Path


def run(*arguments):
    command = [os.environ["PROGRAM"], *map(str, arguments)]
    return subprocess.run(command, capture_output=True, text=True)


def save(*arguments):
    """A run that has to succeed."""
    ran = run(*arguments)
    assert ran.returncode == 0, ran.stderr
    summary, puzzle, key = ran.stdout.splitlines()
    return Saved(summary, pathlib.Path(puzzle), pathlib.Path(key))


def contents(path):
    return path.read_text(encoding="utf-8")


def one_to(count):
    return list(range(1, count + 1))


def showing(weights):
    return [word for weight in weights for word in ("--show", str(weight))]
