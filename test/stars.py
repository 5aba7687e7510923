#!/usr/bin/env python3
"""Asks the built program for gold stars on large maps, and compares them with solving those maps."""
import os
import re
import subprocess
import sys

PROJECT = os.path.join(os.path.dirname(os.path.abspath(__file__)), "..")
sys.dont_write_bytecode = True
sys.path.insert(0, os.path.join(PROJECT, "bench"))
from season import campground, grid

YES = "yes, no smaller team can do it"


def run(text, *options):
    command = [os.environ["PROGRAM"], "-", *options]
    return subprocess.run(command, input=text, text=True, capture_output=True, timeout=60)


# Checks that the star's line is all that's added to the marking, and returns any message.
def expect_star(text, rangers, words, *options, code=0):
    with open("answer", "w") as file:
        file.writelines(f"ranger {', '.join(stops)}\n" for stops in rangers)
    plain = run(text, "--check", "answer")
    starred = run(text, "--check", "answer", "--star", *options)
    assert (plain.returncode, starred.returncode) == (0, code), starred.stderr
    lines = plain.stdout.split("\n")
    assert starred.stdout.split("\n") == lines[:3] + [f"Gold star: {words}"] + lines[3:], words
    return starred.stderr


def solve(text):
    rangers = {}
    for number, stop in re.findall(r"^  Ranger (\d+) .* (\w+)$", run(text).stdout, re.MULTILINE):
        rangers.setdefault(number, []).append(stop)
    return list(rangers.values())


for seed in range(100, 110):
    print("campground", seed, flush=True)
    text = campground(seed)
    plan = solve(text)
    expect_star(text, plan, YES)
    for spare in [1, 100]:
        expect_star(text, plan + [["c0"]] * spare, f"no, {len(plan)} rangers are enough")

# Eight rangers sweep the grid in a row, but a team of four already has too many states.
sweep = [[f"c{8 * y + x}" for x in range(8)] for y in range(8)]
message = expect_star(grid(8, 8, 1), sweep, "unknown, memory ran out", "--memory", "20M", code=3)
assert "it's unknown whether a team of 4 is enough" in message, message
