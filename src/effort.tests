import ./map_file

test "the first layer's estimate is close, if every start has turns to try" {
  terrain = Terrain.of(map_file.parse("speed 0\ntrail 0, 1, 2, 3, 4, 5, 6, 7, 8, 9, 0"))

  // There are 30 moves, and so 465 ways to choose two.
  expect 440.0 < first_layer(terrain, 2) < 490.0
  expect all_turns(terrain, 2) == 465.0
}

expect layers_left(4, most_cleared: 10, clearing_count: 50, known_turns: 30) == 8
expect layers_left(4, most_cleared: 10, clearing_count: 50, known_turns: 120) == 16
expect layers_left(4, most_cleared: 40, clearing_count: 50, known_turns: 10) == 1
