import random
import ./map_file
import ./model { World }

const plenty = 1 << 28

test "it finds a plan exactly when the model has one" (seed: u32) {
  set_time_limit(120s)
  var rng = random.new(seed)
  (ranger_count, max_size) = each((1, 12), (2, 8), (3, 5))
  world = World.random(edit rng, max_size)
  if ranger_count > world.size { return }
  park = map_file.parse(world.map_text())
  fewest_turns = world.fewest_turns(ranger_count)
  expect find_plan(park, ranger_count, plenty)?.ranger_count()
    == fewest_turns.map(_ => ranger_count)
}
