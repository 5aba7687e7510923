"""Times a build on a season's puzzle sheets, one map to a run.

    python3 bench/season.py tmp/main [FIRST_SEED]
"""
import math
import random
import subprocess
import sys
import time


def campground(seed):
    rng = random.Random(seed)
    size, loops = rng.randint(30, 64), rng.randint(8, 32)
    points = [(rng.random(), rng.random()) for _ in range(size)]

    def length(trail):
        return math.dist(points[trail[0]], points[trail[1]])

    def nearest(a):
        return sorted((b for b in range(size) if b != a), key=lambda b: length((a, b)))

    # Half of the trees join each clearing to the nearest earlier one, and half are the shortest.
    trails, joined = set(), {0}
    while len(joined) < size:
        ends = [len(joined)] if seed % 2 else [b for b in range(size) if b not in joined]
        a, b = min(((a, b) for a in joined for b in ends), key=length)
        joined.add(b)
        trails.add((min(a, b), max(a, b)))

    while len(trails) < size - 1 + loops:
        a = rng.randrange(size)
        b = rng.choice(nearest(a)[: 4 + seed // 2 % 2])
        trails.add((min(a, b), max(a, b)))

    lines = [f"speed {rng.randint(1, 3)}"] + [f"trail c{a}, c{b}" for a, b in sorted(trails)]
    for a in rng.sample(range(size), rng.randint(0, 3)):
        lines.append(f"lookout c{a}: " + ", ".join(f"c{b}" for b in rng.sample(nearest(a)[:8], 3)))
    return "\n".join(lines)


def grid(height, width, speed):
    rows = [[f"c{y * width + x}" for x in range(width)] for y in range(height)]
    trails = ["trail " + ", ".join(line) for line in rows + list(zip(*rows))]
    return "\n".join([f"speed {speed}"] + trails)


def season(first_seed):
    for seed in range(first_seed, first_seed + 30):
        yield f"campground {seed}", campground(seed)
    for height, width in [(4, 8), (5, 5), (5, 6)]:
        for speed in [1, 2]:
            yield f"{height} by {width} at speed {speed}", grid(height, width, speed)


def main(program, first_seed="0"):
    total = 0
    for name, text in season(int(first_seed)):
        start = time.perf_counter()
        run = subprocess.run([program, "-"], input=text, text=True, capture_output=True, check=True)
        seconds = time.perf_counter() - start
        total += seconds
        print(f"{name:20} {seconds:8.3f} s ", ", ".join(run.stdout.splitlines()[:2]))
    print(f"{'in all':20} {total:8.3f} s")


if __name__ == "__main__":
    main(*sys.argv[1:])
