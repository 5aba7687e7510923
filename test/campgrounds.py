#!/usr/bin/env -S python3 -B
"""Runs the built program on campgrounds of 30 to 64 clearings, and plays out what it prints."""
import re

from helpers import campground, expect_rangers, solve

# The fewest rangers for each seed in turn, or - if that search didn't finish. These came from the
# program as it was before it had threads or any shortcut (commit 4285079).
FIRST_SEED = 100
FEWEST = (
    "345434345443444344333333444443343444333534343534434--4443333"
    "444543434453344334433343334434344543333434533434333444444434"
)


class Park:
    def __init__(self, text):
        self.trails, self.sights = {}, {}
        for line in text.splitlines():
            keyword, first, *rest = re.findall(r"\w+", line)
            if keyword == "speed":
                self.speed = int(first)
            elif keyword == "lookout":
                self.sights[first] = set(rest)
            else:
                self.trails.setdefault(first, set()).add(rest[0])
                self.trails.setdefault(rest[0], set()).add(first)

    def seen_by(self, rangers):
        return set(rangers).union(*(self.sights.get(here, ()) for here in rangers))

    def survivors(self, ponies, moves):
        watched = self.seen_by([a for a, b in moves if a == b])
        walked = set(moves) | {(b, a) for a, b in moves}
        for _ in range(self.speed):
            runs = {(a, b) for a in ponies for b in self.trails[a]} - walked
            ponies = ponies | {b for _, b in runs} - watched
        return ponies - self.seen_by([b for _, b in moves])


def check(text, fewest):
    plan = expect_rangers(solve(text, timeout=None), fewest)
    park = Park(text)
    ponies, rangers = set(park.trails), None
    for turn in plan:
        moves = turn.moves
        assert len(moves) == fewest and all(a == b or b in park.trails[a] for a, b in moves), turn
        assert rangers in (None, [a for a, _ in moves]), turn
        ponies, rangers = park.survivors(ponies, moves), [b for _, b in moves]
        assert sorted(turn.shaded) == sorted(ponies), turn
    assert not ponies


for seed, fewest in enumerate(FEWEST, FIRST_SEED):
    if fewest != "-":
        print("campground", seed, flush=True)
        check(campground(seed), int(fewest))
