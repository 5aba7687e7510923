import random
import ./map_file
import ./model { World }
import ./park { Clearings }
import ./rules { Move }

const plenty = 1 << 28

test "it finds a plan exactly when the model has one, and shortens it to the model's" (seed: u32) {
  set_time_limit(120s)
  var rng = random.new(seed)
  (ranger_count, max_size) = each((1, 12), (2, 8), (3, 5))
  world = if each(false, true) {
    half = World.random(edit rng, max_size / 2)
    World.mirrored(edit rng, half)
  } else {
    World.random(edit rng, max_size)
  }

  if ranger_count > world.size { return }
  park = map_file.parse(world.map_text())
  plan = find_plan(park, ranger_count, plenty)
  expect plan.map(found => shorten(found, plenty, plenty).turn_count())
    == world.fewest_turns(ranger_count)
}

test "a plan is kept if there isn't the time or the memory to shorten it" {
  park = map_file.parse("speed 0\ntrail A, B, C, D\nlookout D: A, B")
  plan = find_plan(park, 1, plenty) else panic("one ranger can sweep a line")
  expect plan.turn_count() == 3 and shorten(plan, plenty, plenty).turn_count() == 1
  expect shorten(plan, 0, plenty) == plan
  expect shorten(plan, plenty, max_effort: 1) == plan
}

test "a team that can catch the pony can also catch it in any core" (seed: u32) {
  set_time_limit(120s)
  var rng = random.new(seed)
  (ranger_count, max_size) = each((1, 12), (2, 12), (3, 8))
  terrain = Terrain.of(map_file.parse(World.random(edit rng, max_size).map_text()))
  if not is_team_enough(terrain, ranger_count, plenty) { return }
  for part in core.cores(terrain) + [1 + u64(rng.below(Int(terrain.everywhere)))] {
    expect is_team_enough(core.confine(terrain, part), ranger_count, plenty)
  }
}

// The method of SPEC.md with no shortcuts, which can go further than the model. It tries every turn
// from every state, and only discards one whose mask contains an earlier one of the same team.
fn plain_fewest_turns(world: World, park: Park, ranger_count: Size) -> Int? {
  var layer = List<(List<Int>, Clearings)>(), earlier = Map<List<Int>, List<Clearings>>()
  var placement: List<Clearing> = List.filled(ranger_count, 0)
  loop {
    standing = placement.map(here => Move { from: here, to: here })
    layer.push((placement.map(here => Int(here)), rules.unseen(park, standing, park.everywhere())))
    if not next_placement(edit placement, world.size) { break }
  }

  var turn_count = 0
  while not layer.is_empty() {
    if layer.any(((_, shaded)) => shaded == 0) { return turn_count }
    var next = List<(List<Int>, Clearings)>()
    for (rangers, shaded) in layer {
      edit masks = earlier.get_or_insert(rangers, [])
      if masks.any(mask => mask & ~shaded == 0) { continue }
      masks.push(shaded)
      for moves in world.turns(rangers) {
        after = rules.shaded_after(park, moves.map(((from, to)) => Move { from, to }), shaded)
        next.push((moves.map(move => move.1).sorted(), after))
      }
    }

    (layer, turn_count) = (next, turn_count + 1)
  }

  none
}

test "on larger maps, it agrees with a search that takes no shortcuts" (seed: u32) {
  set_time_limit(120s)
  var rng = random.new(seed)
  (ranger_count, max_size) = each((1, 30), (2, 14), (3, 7))
  world = World.random(edit rng, max_size)

  // A pony that never moves leaves too many masks for the plain search.
  if ranger_count > world.size or (world.speed == 0 and world.size > 8) { return }
  park = map_file.parse(world.map_text())
  plan = find_plan(park, ranger_count, plenty)
  expect plan.map(found => shorten(found, plenty, plenty).turn_count())
    == plain_fewest_turns(world, park, ranger_count)
}

// With these, even a small map is searched through its cores, on several threads, and with pauses.
const eager = Thresholds {
  min_turns_for_cores: 0.0,
  min_effort_for_cores: 0.0,
  min_origins_per_explorer: 1,
  min_candidates_for_threads: 1,
  max_candidates: 3,
}

// This numbers its teams as a search for eight or more rangers would.
const counted = Thresholds { max_rangers_for_primes: 0 }

// The same plain method, for when the number of turns doesn't matter. It explores the least shaded
// states first, which lets it go further still.
fn plain_is_team_enough(world: World, park: Park, ranger_count: Size) -> Bool {
  var waiting = List.filled(world.size + 1, List<(List<Int>, Clearings)>())
  var earlier = Map<List<Int>, List<Clearings>>()
  for code in 0..world.size.pow(ranger_count) {
    rangers = List.filled_by(ranger_count, i => code / world.size.pow(i) % world.size)
    if not rangers.is_sorted() { continue }
    shaded =
      rules.unseen(park, rangers.map(here => Move { from: here, to: here }), park.everywhere())
    earlier[rangers] = [shaded]
    waiting[shaded.count_ones()].push((rangers, shaded))
  }

  while waiting.find_where(states => not states.is_empty()) is some(fewest) {
    (rangers, shaded) = waiting[fewest].pop() else panic("it isn't empty")
    if shaded == 0 { return true }
    if earlier[rangers].any(mask => mask != shaded and mask & ~shaded == 0) { continue }
    for moves in world.turns(rangers) {
      after = rules.shaded_after(park, moves.map(((from, to)) => Move { from, to }), shaded)
      destinations = moves.map(move => move.1).sorted()
      edit masks = earlier[destinations]
      if masks.any(mask => mask & ~after == 0) { continue }
      masks.push(after)
      waiting[after.count_ones()].push((destinations, after))
    }
  }

  false
}

// Returns the fewest rangers, or none if it takes more than `largest_team`.
fn expect_same_as_plain(world: World, largest_team: Size) -> Int? {
  park = map_file.parse(world.map_text())
  for count in 1..=largest_team {
    is_enough = plain_is_team_enough(world, park, count)
    expect (find_plan(park, count, plenty) is not none) == is_enough
    expect (find_plan(park, count, plenty, eager) is not none) == is_enough
    expect (find_plan(park, count, plenty, counted) is not none) == is_enough
    if is_enough { return count }
  }

  none
}

test "with cores, threads and pauses, it needs as many rangers as a plain search" (seed: u32) {
  set_time_limit(120s)
  var rng = random.new(seed)
  (size, loops, largest_team) = each((18, 3, 2), (12, 7, 3), (8, 16, 4))
  world = if each(false, true) {
    half = World.tangled(edit rng, size / 2, loops / 2)
    World.mirrored(edit rng, half)
  } else {
    World.tangled(edit rng, size, loops)
  }

  _ = expect_same_as_plain(world, largest_team)
}

test "those maps include some that take four rangers, and some that take more" {
  set_time_limit(120s)
  var rng = random.new(0), team_sizes = Set<Int>()
  for _ in 0..6 {
    team_sizes.add(expect_same_as_plain(World.tangled(edit rng, 8, 26), 4) else 5)
  }

  expect team_sizes.has(4) and team_sizes.has(5)
}
