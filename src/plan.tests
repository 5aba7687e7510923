import ./map_file

// Checks one ranger's moves, and returns each turn's shading.
fn shading(map: Str, moves: [(Int, Int)]) -> List<Clearings>? {
  var proposed = List<List<Move>>()
  for (from, to) in moves { proposed.push([Move { from, to }]) }
  plan = try Plan.check(map_file.parse(map), proposed)
  plan.turns.map(turn => turn.shaded)
}

const line = "speed 1\ntrail 0, 1, 2"

test "one ranger can sweep a line" {
  expect shading(line, [(0, 0), (0, 1), (1, 2)]) == [0b110, 0b100, 0]
}

test "a plan that lets the pony escape is refused" {
  expect shading(line, []) is none
  expect shading(line, [(0, 0), (0, 1)]) is none
  expect shading("{line}, 0", [(0, 0), (0, 1), (1, 2), (2, 0)]) is none
}

test "a plan that rangers can't follow is refused" {
  asleep = "speed 0\ntrail 0, 1, 2"
  expect shading(asleep, [(0, 0), (0, 2), (2, 1)]) is none
  expect shading(asleep, [(0, 0), (1, 1), (1, 2)]) is none
  expect shading(asleep, [(1, 0), (0, 1), (1, 2)]) is none
}

test "no ranger can join partway" {
  stay = Move { from: 0, to: 0 }
  park = map_file.parse("speed 1\ntrail 0, 1")
  expect Plan.check(park, [[stay], [stay, Move { from: 0, to: 1 }]]) is none
}
