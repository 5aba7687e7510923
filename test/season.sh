#!/bin/sh
# Runs the built program on maps that are large enough for its threads, cores and mirror images. The
# expected numbers came from the search as it was before it had any of those shortcuts.
set -e
maps="$(dirname "$0")/../maps"

# Takes a map and its number of rangers, and checks that one core prints the same plan as several.
expect_rangers() {
  timeout 60 "$PROGRAM" "$1" > out
  head -n 1 out | grep -x "Fewest rangers: $2"
  STET_CORES=1 timeout 60 "$PROGRAM" "$1" | cmp - out
}

# Writes a map of the given height, width and speed.
grid() {
  echo "speed $3"
  for i in $(seq 0 $(($1 * $2 - 1))); do
    if [ $(((i + 1) % $2)) -ne 0 ]; then echo "trail $i, $((i + 1))"; fi
    if [ "$i" -ge "$2" ]; then echo "trail $i, $((i - $2))"; fi
  done
}

expect_rangers "$maps/loops_3.txt" 3
grep -x 'Turns: 39' out
expect_rangers "$maps/loops_4.txt" 4
expect_rangers "$maps/loops_5.txt" 5

for speed in 1 2; do
  grid 4 8 $speed > map
  expect_rangers map 4
  grid 5 5 $speed > map
  expect_rangers map 5
done

grid 4 7 2 > map
expect_rangers map 4
grep -x 'Turns: 6' out
