import ./map_file

// A square, with a path around from 0 to 2, and a side trail from 1.
const map = "speed 1\ntrail 0, 1, 2, 3, 0\ntrail 0, 4, 5, 2\ntrail 1, 6, 7\nlookout 5: 3, 6"

test "side trails are the first to be left out of a core" {
  found = cores(Terrain.of(map_file.parse(map)))
  expect found[found.size - 2] == 0b11_1111
  expect found.is_sorted() and found[0] != 0
}

test "outside a core, rangers keep their shortcuts and their views" {
  confined = confine(Terrain.of(map_file.parse(map)), 0b1111)
  expect confined.size == 5 and confined.everywhere == 0b1111
  expect confined.walks[..5] == [0b1_1010, 0b0101, 0b1_1010, 0b0101, 0b0101]
  expect confined.trails[..5] == [0b1010, 0b0101, 0b1010, 0b0101, 0]
  expect confined.views[..5] == [0b0001, 0b0010, 0b0100, 0b1000, 0b1000]
}
