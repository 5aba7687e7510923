import random
import ./map_file
import ./model { World }

fn mask_of(clearings: [Int]) -> Clearings {
  var mask = u64(0)
  for clearing in clearings { mask |= only(clearing) }
  mask
}

test "it finds the model's turns, apart from those that make no progress" (seed: u32) {
  var rng = random.new(seed)
  world = World.random(edit rng, each(5, 10, 64))
  rangers =
    List.filled_by(1 + rng.below(if world.size > 10 { 2 } else { 3 }), _ => rng.below(world.size))
  density = rng.below(5)
  var ponies = List<Int>()
  for clearing in world.hiding_places(rangers) {
    if rng.below(5) <= density { ponies.push(clearing) }
  }

  // Sorting a turn's moves forgets which of the rangers in one clearing took which trail.
  var expected = Set<(List<(Int, Int)>, Clearings)>(), found = Set<(List<(Int, Int)>, Clearings)>()
  for moves in world.turns(rangers) {
    destinations = moves.map(move => move.1)
    survivors = world.survivors(ponies, moves)
    if survivors != world.hiding_places(destinations) {
      expected.add((moves.sorted(), mask_of(survivors)))
    }
  }

  park = map_file.parse(world.map_text())
  var successors = Successors.new(park, rangers.size)
  successors.each(
    park,
    rangers.map(ranger => Clearing(ranger)),
    mask_of(ponies),
    (destinations, shaded) => {
      found.add(
        (List.filled_by(rangers.size, i => (rangers[i], Int(destinations[i]))).sorted(), shaded)
      )
    },
  )

  expect found == expected
  expect successors.open_trails == park.trails
}

test "rangers who share a clearing try each combination of trails once" {
  park = map_file.parse("speed 0\ntrail A, Hub, B\ntrail Hub, C")
  var successors = Successors.new(park, 3)
  successors.each(park, [1, 1, 1], 0b1101, (_, _) => {})
  expect successors.turns_tried == 20
}
