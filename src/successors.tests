import random
import ./map_file
import ./model { World }

fn mask_of(clearings: [Int]) -> Clearings {
  var mask = u64(0)
  for clearing in clearings { mask |= only(clearing) }
  mask
}

test "it finds the model's turns, apart from those that make no progress" (seed: u32) {
  var rng = random.new(seed)
  world = World.random(edit rng, each(5, 10, 64))
  rangers =
    List.filled_by(1 + rng.below(if world.size > 10 { 2 } else { 3 }), _ => rng.below(world.size))
  density = rng.below(5)
  var ponies = List<Int>()
  for clearing in world.hiding_places(rangers) {
    if rng.below(5) <= density { ponies.push(clearing) }
  }

  var expected = List<(List<Int>, Clearings)>(), found = List<(List<Int>, Clearings)>()
  for moves in world.turns(rangers) {
    destinations = moves.map(move => move.1)
    survivors = world.survivors(ponies, moves)
    if survivors != world.hiding_places(destinations) {
      expected.push((destinations, mask_of(survivors)))
    }
  }

  park = map_file.parse(world.map_text())
  var successors = Successors.new(park, rangers.size)
  successors.each(
    park,
    rangers.map(ranger => Clearing(ranger)),
    mask_of(ponies),
    (destinations, shaded) => { found.push((destinations.map(to => Int(to)), shaded)) },
  )

  expect found.sorted() == expected.sorted()
  expect successors.open_trails == park.trails
}
