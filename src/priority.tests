import ./map_file

test "held ground counts for most, and then how near the spare rangers are" {
  terrain = Terrain.of(map_file.parse("speed 1\ntrail 0, 1, 2, 3, 4, 5, 6, 7"))
  expect terrain.held_ground([3, 6], 0b1011_0000) == 0b1111
  expect terrain.held_ground([1, 6], 0b1011_0000) == 0b0011
  expect of_state(terrain, [2, 3], 0b1111_0000) < of_state(terrain, [0, 3], 0b1111_0000)
  expect of_state(terrain, [0, 3], 0b1111_0000) < of_state(terrain, [2, 2], 0b1111_0000)
}
