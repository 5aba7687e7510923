import ./map_file

fn count(map: Str) -> Int {
  symmetries(Terrain.of(map_file.parse("speed 1\n{map}"))).size
}

const ring = "trail 0, 1, 2, 3, 4, 0"

test "a ring can be turned and flipped, unless a lookout tells the ways apart" {
  expect count(ring) == 10
  expect count("{ring}\nlookout 0: 2, 3") == 2
  expect count("{ring}\nlookout 0: 2") == 1
}

test "symmetries aren't used if there are too many, or if one moves too little" {
  expect count("trail 0, 1, 2, 3, 4, 5, 6, 7, 8, 0") == 1
  expect count("trail 0, 1, 2, 3, 4\ntrail 3, 5") == 1
}

test "a team and its mirror image have the same lowest team" {
  terrain = Terrain.of(map_file.parse("speed 1\ntrail 0, 1, 2, 3"))
  (found, numbering) = (symmetries(terrain), Numbering.new(4, 2))
  expect lowest_team(found, numbering, [1, 3]) == numbering.team_of([0, 2])
  expect found.map(symmetry => symmetry.of_mask(0b0011)) == [0b0011, 0b1100]
}

test "a renumbering that changes a trail or a view isn't a symmetry" {
  terrain = Terrain.of(map_file.parse("speed 1\ntrail 0, 1, 2\nlookout 0: 2"))
  var symmetry = symmetries(terrain)[0]
  expect check(terrain, symmetry)
  symmetry.images.swap(0, each(1, 2))
  expect not check(terrain, symmetry)
}
