import random
import ./map_file
import ./model { World }

fn mask_of(clearings: [Int]) -> Clearings {
  var mask = u64(0)
  for clearing in clearings { mask |= only(clearing) }
  mask
}

// The rangers' clearings and the shading after each turn that makes progress.
fn progress(map: Str, rangers: [Clearing], shaded: Clearings) -> List<(List<Clearing>, Clearings)> {
  terrain = Terrain.of(map_file.parse(map))
  numbering = Numbering.new(terrain.size, rangers.size)
  var successors = Successors.new(), found = List<(List<Clearing>, Clearings)>()
  successors.begin(
    terrain,
    numbering,
    rangers,
    rangers.map(here => terrain.walks[here]),
    shaded,
    terrain.savable(rangers, shaded),
  )
  while not successors.is_done {
    var outcomes = [Outcome { team: 0, shaded: 0, origin: 0 }; max_endings], count: Size = 0
    _ = successors.advance(terrain, numbering, origin: 0, kept: 0, edit outcomes, edit count)
    for outcome in outcomes[..count] {
      var destinations = copy rangers
      numbering.unpack(outcome.team, outcome.shaded, edit destinations)
      found.push((destinations, outcome.shaded))
    }
  }

  found
}

fn expect_models_turns(world: World, rangers: [Int], ponies: [Int]) {
  var expected = Set<(List<Clearing>, Clearings)>()
  for moves in world.turns(rangers) {
    destinations = moves.map(move => move.1).sorted()
    survivors = world.survivors(ponies, moves)
    if survivors != world.hiding_places(destinations) {
      expected.add((destinations.map(to => Clearing(to)), mask_of(survivors)))
    }
  }

  found = progress(world.map_text(), rangers.map(here => Clearing(here)), mask_of(ponies))
  expect Set.of(found) == expected
}

test "it finds the model's turns, apart from those that make no progress" (seed: u32) {
  var rng = random.new(seed)
  world = World.random(edit rng, each(5, 10, 64))
  rangers =
    List.filled_by(1 + rng.below(if world.size > 10 { 2 } else { 3 }), _ => rng.below(world.size))
  density = rng.below(5)
  var ponies = List<Int>()
  for clearing in world.hiding_places(rangers) {
    if rng.below(5) <= density { ponies.push(clearing) }
  }

  expect_models_turns(world, rangers.sorted(), ponies)
}

test "it finds the turns of a team that has too many for the endings, or is too large for primes" {
  rangers = each([0, 4, 8, 12, 16, 20], [0, 0, 0, 2, 2, 30, 63, 63])
  line = World {
    size: 64,
    trails: List.filled_by(63, i => (i, i + 1)),
    sights: [],
    speed: each(1, 2),
  }

  expect_models_turns(line, rangers, [1, 5, 7, 21, 62])
}

test "rangers who share a clearing try each combination of trails once" {
  expect progress("speed 0\ntrail A, Hub, B\ntrail Hub, C, D", [1, 1, 1], 0b1101).size == 20
}
