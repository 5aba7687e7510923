import random
import ./map_file
import ./model { World }
import ./rules { Move }

test "a patch is kept only if a ranger can get to it in time" {
  terrain = Terrain.of(map_file.parse("speed 1\ntrail 0, 1, 2, 3, 4, 5, 6, 7, 8, 9\nlookout 5: 8"))
  shaded = u64(0b00_0011_1111)
  expect terrain.trim([6], shaded, terrain.savable([6], shaded)) == shaded
  for (ranger, is_kept) in [(4, true), (0, false)] {
    left = shaded & ~only(ranger)
    expect (terrain.trim([ranger], left, terrain.savable([ranger], left)) == left) == is_kept
  }
}

test "trimming makes no difference to when the pony is caught, or to what's left" (seed: u32) {
  var rng = random.new(seed)
  world = World.random(edit rng, each(8, 40))
  park = map_file.parse(world.map_text())
  terrain = Terrain.of(park)
  var rangers = List<Clearing>(), shaded = u64(0)
  for _ in 0..=rng.below(3) { rangers.push(rng.below(world.size)) }
  for _ in 0..=rng.below(6) { shaded |= only(rng.below(world.size)) }
  rangers.sort()
  shaded &= ~terrain.seen_by(rangers)

  var trimmed = terrain.trim(rangers, shaded, terrain.savable(rangers, shaded))
  expect shaded & ~trimmed == 0
  for _ in 0..lookahead {
    moves = rangers.map(from => {
      choices = world.choices(from)
      Move { from, to: choices[rng.below(choices.size)] }
    })

    rangers = moves.map(move => move.to)
    shaded = rules.shaded_after(park, moves, shaded)
    trimmed = rules.shaded_after(park, moves, trimmed)
    expect (trimmed == 0) == (shaded == 0)
  }

  expect trimmed == shaded
}

test "a layout is refused unless its walks go both ways and stay on the map" {
  var layout = Layout { speed: 1, size: 2, everywhere: 0b11 }
  (layout.views[0], layout.views[1], layout.walks[0], layout.walks[1]) = (0b01, 0b10, 0b10, 0b01)
  expect layout.is_valid()
  layout.walks[1] = each(0, 0b11, 0b101)
  expect not layout.is_valid()
}
