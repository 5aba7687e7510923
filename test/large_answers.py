#!/usr/bin/env -S python3 -B
"""Marks answers of ten rangers and 1,000 turns on 64 clearings, which should each take under a second."""
import itertools
import resource

from helpers import mark

TURNS = 1000

# The pony's longest runs are on the first two, and it has the most choices on the last.
SHAPES = {
    "line": [(a, a + 1) for a in range(63)],
    "ring": [(a, (a + 1) % 64) for a in range(64)],
    "all joined": list(itertools.combinations(range(64), 2)),
}


# Other scripts run beside this one, so it doesn't go by the clock on the wall.
def processor_seconds():
    usage = resource.getrusage(resource.RUSAGE_CHILDREN)
    return usage.ru_utime + usage.ru_stime


def expect_quick_escape(label, speed, trails, lookouts, stops):
    lines = [f"speed {speed}"] + [f"trail {a}, {b}" for a, b in trails]
    lines += [f"lookout {a}: {b}" for a, b in lookouts]
    before = processor_seconds()
    marked = mark("\n".join(lines), [stops] * 10, "--memory", "0")
    seconds = processor_seconds() - before
    print(f"{label}, speed {speed}: {seconds:.2f} s", flush=True)
    assert seconds < 1 and marked.returncode == 4, marked.stderr

    heading, *sections, escape = marked.stdout.split("\n\n")
    assert heading == f"Answer: lets the pony escape\nRangers: 10\nTurns: {TURNS}", heading
    assert len(sections) == TURNS + 1 and len(escape.splitlines()) == TURNS + 2
    return escape.splitlines()[1:]


pacing = [turn % 2 for turn in range(TURNS + 1)]
for speed in [0, 1, 7, 63, 2**63 - 1]:
    for shape, trails in SHAPES.items():
        expect_quick_escape(shape, speed, trails, [], pacing)

# Each lookout leaves one end of the line unseen, so the pony runs its whole length in every turn.
lookouts = [(0, c) for c in range(1, 63)] + [(1, c) for c in range(3, 64)]
start, *runs = expect_quick_escape("to and fro", 2**63 - 1, SHAPES["line"], lookouts, pacing)
assert start == "  The pony starts at 63", start
for turn, run in enumerate(runs, 1):
    way = sorted(range(2, 64), reverse=turn % 2 == 1)
    assert run == f"  Turn {turn}: it runs from {' to '.join(map(str, way))}", run
