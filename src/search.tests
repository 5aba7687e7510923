import random
import ./map_file
import ./model { World }

const plenty = 1 << 28

test "it finds a plan exactly when the model has one, and shortens it to the model's" (seed: u32) {
  set_time_limit(120s)
  var rng = random.new(seed)
  (ranger_count, max_size) = each((1, 12), (2, 8), (3, 5))
  world = if each(false, true) {
    World.mirrored(edit rng, max_size)
  } else {
    World.random(edit rng, max_size)
  }

  if ranger_count > world.size { return }
  park = map_file.parse(world.map_text())
  plan = find_plan(park, ranger_count, plenty)
  expect plan.map(found => shorten(found, plenty, plenty).turn_count())
    == world.fewest_turns(ranger_count)
}

test "a plan is kept if there isn't the time or the memory to shorten it" {
  park = map_file.parse("speed 0\ntrail A, B, C, D\nlookout D: A, B")
  plan = find_plan(park, 1, plenty) else panic("one ranger can sweep a line")
  expect plan.turn_count() == 3 and shorten(plan, plenty, plenty).turn_count() == 1
  expect shorten(plan, 0, plenty) == plan
  expect shorten(plan, plenty, max_effort: 1) == plan
}

test "a team that can catch the pony can also catch it in any core" (seed: u32) {
  set_time_limit(120s)
  var rng = random.new(seed)
  (ranger_count, max_size) = each((1, 12), (2, 12), (3, 8))
  terrain = Terrain.of(map_file.parse(World.random(edit rng, max_size).map_text()))
  if not can_catch(terrain, ranger_count, plenty) { return }
  for part in core.cores(terrain) + [1 + u64(rng.below(Int(terrain.everywhere)))] {
    expect can_catch(core.confine(terrain, part), ranger_count, plenty)
  }
}
