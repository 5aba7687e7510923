import ./map_file

// Checks a route against a ranger who starts at `from`, and makes one move.
fn gets_away(from: Clearing, to: Clearing, runs: [Run]) -> Bool {
  ring = map_file.parse("speed 2\ntrail 0, 1, 2, 3, 4, 5, 0\nlookout 0: 3")
  turns =
    [Move { from, to: from }, Move { from, to }].map(move => Turn { moves: [move], shaded: 0 })
  is_escape(ring, turns, runs)
}

test "a route is refused if the pony can't run it" {
  expect gets_away(1, 1, [[2], [2, 3, 4]])
  expect not gets_away(1, 1, [[2], [2, 3, 4, 5]])
  expect not gets_away(1, 1, [[2], [2, 4]])
  expect not gets_away(1, 1, [[2], [3, 4]])
  expect not gets_away(1, 1, [[2, 3], [3, 4]])
  expect not gets_away(1, 1, [[2], []])
  expect not gets_away(1, 1, [[2]])
}

test "a route is refused if the pony is caught on it" {
  expect gets_away(1, 0, [[2], [2, 3, 4]])
  expect not gets_away(0, 0, [[2], [2, 3, 4]])
  expect not gets_away(1, 0, [[2], [2, 3]])
  expect not gets_away(1, 0, [[0], [0, 1]])
  expect not gets_away(0, 1, [[3], [3]])
}
