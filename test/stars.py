#!/usr/bin/env -S python3 -B
"""Asks the built program for gold stars on large maps, and compares them with solving those maps."""
from helpers import campground, grid, mark, read_plan, solve

YES = "yes, no smaller team can do it"


# Checks that the star's line is all that's added to the marking, and returns any message.
def expect_star(text, rangers, words, *options, code=0):
    plain = mark(text, rangers)
    starred = mark(text, rangers, "--star", *options)
    assert (plain.returncode, starred.returncode) == (0, code), starred.stderr
    lines = plain.stdout.split("\n")
    assert starred.stdout.split("\n") == lines[:3] + [f"Gold star: {words}"] + lines[3:], words
    return starred.stderr


def as_answer(plan):
    return list(zip(*([to for _, to in turn.moves] for turn in plan)))


for seed in range(100, 110):
    print("campground", seed, flush=True)
    text = campground(seed)
    rangers = as_answer(read_plan(solve(text)))
    expect_star(text, rangers, YES)
    for spare in [1, 100]:
        expect_star(text, rangers + [["c0"]] * spare, f"no, {len(rangers)} rangers are enough")

# Eight rangers sweep the grid in a row, but a team of four already has too many states.
sweep = [[f"c{8 * y + x}" for x in range(8)] for y in range(8)]
message = expect_star(grid(8, 8, 1), sweep, "unknown, memory ran out", "--memory", "20M", code=3)
assert "it's unknown whether a team of 4 is enough" in message, message
