#!/usr/bin/env -S python3 -B
"""Runs the built program on maps that are large enough for its threads, cores and mirror images. The
expected numbers came from the search as it was before it had any of those shortcuts."""
import os

from helpers import PROJECT, expect_rangers, grid, solve


def solve_both_ways(text):
    """Checks that one processor prints the same sheet as several, and returns it."""
    sheet = solve(text)
    assert solve(text, env={**os.environ, "STET_CORES": "1"}) == sheet, text
    return sheet


def loops(rangers):
    return (PROJECT / "maps" / f"loops_{rangers}.txt").read_text()


expect_rangers(solve_both_ways(loops(3)), 3, turns=39)
expect_rangers(solve_both_ways(loops(4)), 4)
expect_rangers(solve_both_ways(loops(5)), 5)

for speed in [1, 2]:
    expect_rangers(solve_both_ways(grid(4, 8, speed)), 4)
    expect_rangers(solve_both_ways(grid(5, 5, speed)), 5)

expect_rangers(solve_both_ways(grid(4, 7, speed=2)), 4, turns=6)
