"""What the scripts in this folder share: running the built program, and reading the plans that it prints."""
import os
import re
import subprocess
import sys
from collections import namedtuple
from pathlib import Path

PROJECT = Path(__file__).resolve().parent.parent

# The scripts get their campgrounds and grids from the benchmark.
sys.path.insert(0, str(PROJECT / "bench"))
from season import campground, grid

# Each ranger's (from, to), and the shaded clearings. A plan is a list of these, whose first is the start.
Turn = namedtuple("Turn", ["moves", "shaded"])


def command(*arguments):
    return [os.environ["PROGRAM"], *arguments]


def run(*arguments, stdout=subprocess.PIPE, timeout=60, **settings):
    """Runs the program to its end. The settings are subprocess.run's."""
    return subprocess.run(
        command(*arguments), stdout=stdout, stderr=subprocess.PIPE, text=True, timeout=timeout, **settings
    )


def solve(map_text, *options, **settings):
    """Returns the sheet that's printed for a map."""
    solved = run("-", *options, input=map_text, **settings)
    assert solved.returncode == 0, solved
    return solved.stdout


def mark(map_text, rangers, *options):
    """Marks an answer, which is given as a list of stops for each ranger."""
    Path("answer").write_text("".join(f"ranger {', '.join(map(str, stops))}\n" for stops in rangers))
    return run("-", "--check", "answer", *options, input=map_text)


def read_plan(sheet):
    """Checks that a sheet's heading agrees with its turns and that it ends in a catch, and returns the
    turns. The clearings have to be named c0, c1 and so on."""
    heading, *sections = sheet.split("\n\n")
    plan = []
    for section in sections:
        _, *lines, shaded = [re.findall(r"c\d+", line) for line in section.splitlines()]
        plan.append(Turn([(line[0], line[-1]) for line in lines], shaded))
    assert heading == f"Fewest rangers: {len(plan[0].moves)}\nTurns: {len(plan) - 1}", heading
    assert sheet.endswith("The pony is caught.\n"), sheet
    return plan


def expect_rangers(sheet, fewest, turns=None):
    """Checks a sheet's number of rangers, and its number of turns if that's given. Returns its plan."""
    plan = read_plan(sheet)
    assert len(plan[0].moves) == fewest and turns in (None, len(plan) - 1), sheet
    return plan
