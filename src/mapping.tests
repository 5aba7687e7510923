import ./map_file

fn helps(map: Str, easier: Str, images: [Clearing]) -> Bool {
  terrain = Terrain.of(map_file.parse(map))
  var mapping = Mapping { images: [0; max_clearings], core: terrain.everywhere }
  for clearing, image in images { mapping.images[clearing] = image }
  mapping.check(terrain, Terrain.of(map_file.parse(easier)))
}

const line = "speed 1\ntrail 0, 1, 2"

test "a mirror image passes, and so does a map with more in sight" {
  expect helps(line, line, [2, 1, 0])
  expect helps(line, "{line}\nlookout 0: 2", [0, 1, 2])
}

test "a mapping is refused if it loses a walk or a view, or gives the pony anything" {
  expect not helps(line, line, [1, 0, 2])
  expect not helps("{line}\nlookout 0: 2", line, [0, 1, 2])
  expect not helps(line, "{line}, 0", [0, 1, 2])
  expect not helps(line, "{line}, 3", [0, 1, 2])
  expect not helps(line, "speed 2\ntrail 0, 1, 2", [0, 1, 2])
}
