#!/usr/bin/env -S python3 -B
"""Runs the built program on maps of the largest size, and on one that doesn't fit in its memory."""
from helpers import expect_rangers, grid, run, solve

RING = [(i, (i + 1) % 64) for i in range(64)]
STAR = [(0, i) for i in range(1, 64)]
TREE = [(i // 2, i) for i in range(1, 64)]


def map_of(trails, speed):
    return "\n".join([f"speed {speed}"] + [f"trail c{a}, c{b}" for a, b in trails])


def solve_promptly(text):
    return solve(text, "--memory", "500M", timeout=30)


expect_rangers(solve_promptly(map_of(RING, speed=63)), 2, turns=31)
expect_rangers(solve_promptly(map_of(TREE, speed=63)), 3)

# These have so many masks for each team that looking for a shorter plan has to give up in time.
expect_rangers(solve_promptly(grid(8, 8, speed=0)), 1)
expect_rangers(solve_promptly(map_of(STAR, speed=1)), 2)

stopped = run("-", "--memory", "20M", input=grid(8, 8, speed=1), timeout=30)
assert (stopped.returncode, stopped.stdout) == (3, ""), stopped
assert "memory ran out, so it's unknown whether a team of 4 is enough" in stopped.stderr, stopped
