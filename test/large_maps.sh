#!/bin/sh
# Runs the built program on maps of the largest size, and on one that doesn't fit in its memory.
set -e

# Reads a map, and checks that it's solved promptly with the given number of rangers.
expect_rangers() {
  timeout 30 "$PROGRAM" - --memory 500M > out
  head -n 1 out | grep -x "Fewest rangers: $1"
  tail -n 1 out | grep -q 'The pony is caught'
}

# Each of these prints a map, for a pony with the given speed.
grid() {
  echo "speed $1"
  for i in $(seq 0 63); do
    if [ $((i % 8)) -lt 7 ]; then echo "trail $i, $((i + 1))"; fi
    if [ "$i" -lt 56 ]; then echo "trail $i, $((i + 8))"; fi
  done
}
ring() { echo "speed $1"; for i in $(seq 0 63); do echo "trail $i, $(((i + 1) % 64))"; done; }
star() { echo "speed $1"; for i in $(seq 1 63); do echo "trail 0, $i"; done; }
tree() { echo "speed $1"; for i in $(seq 1 63); do echo "trail $((i / 2)), $i"; done; }

ring 63 | expect_rangers 2
grep -x 'Turns: 31' out
tree 63 | expect_rangers 3

# These have so many masks for each team that looking for a shorter plan has to give up in time.
grid 0 | expect_rangers 1
star 1 | expect_rangers 2

code=0
grid 1 | timeout 30 "$PROGRAM" - --memory 20M > out 2> err || code=$?
test "$code" = 3
test ! -s out
grep "memory ran out, so it's unknown whether a team of 4 is enough" err
