// Estimates a search's work, to decide what's worth trying. This can affect a plan's length, but
// never the number of rangers. The unit of effort is roughly one turn that's tried.
import random
import ./park { Clearing, max_clearings }
import ./terrain { Terrain }

// How large a search has to be for each of its devices to be used. None of these can change the
// number of rangers, and tests lower them so that a small map goes through all of the code.
pub data Thresholds {
  // In a smaller search, the cores that turn out to be too easy cost more than the rest save.
  min_turns_for_cores: F64 = 2_000_000.0,
  // A search that ends sooner than this takes less time than finding the map's cores would.
  min_effort_for_cores: F64 = 50_000.0,
  // Any less work than this is done sooner by one thread.
  min_origins_per_explorer: Size = 8,
  min_candidates_for_threads: Size = 256,
  // An explorer pauses once it has this many candidates, since one state can have millions of
  // turns.
  max_candidates: Size = 4096,
  // Primes are the faster way to number teams, so they're used wherever their products fit.
  max_rangers_for_primes: Size = max_clearings,
}

// The most effort that's spent on looking for the shortest plan. These were set by trial on about a
// thousand generated maps, and mostly come to a few tenths of a second. A slow pony needs less,
// since trimming states and joining two halves save the most against it.
pub table shortening_effort(speed: Int) -> Int {
  1    => 2_000_000
  2    => 2_700_000
  3    => 3_700_000
  else => 9_000_000
}

// Reading a block of masks in vain takes far less time than trying a turn.
pub const misses_per_effort = 4

// The shortest plan isn't looked for at all if one half of it is estimated to have more turns to
// try than this. It's above every `shortening_effort`, since the estimate includes turns that are
// skipped.
const max_turns_to_meet = 10_000_000.0

const sample_size = 256

// A layer accounts for two turns of the shortest plan, and the plan that's found first is seldom
// three times as long.
const known_turns_per_layer = 6

// A hopeful guess, made before any effort is spent. No turn clears more than the rangers can see.
pub fn is_shortest_in_reach(terrain: Terrain, ranger_count: Size, known_turns: Int) -> Bool {
  most_seen =
    terrain.views[..].map(view => view.count_ones()).sorted().last_items(ranger_count).sum()
  layers = max(F64(terrain.size) / F64(2 * most_seen), F64(known_turns / known_turns_per_layer))
  max(1.0, layers) * first_layer(terrain, ranger_count) <= max_turns_to_meet
}

// Estimates the turns that there are to try from all of a team's starts.
fn first_layer(terrain: Terrain, ranger_count: Size) -> F64 {
  var rng = random.new(0), rangers: List<Clearing> = List.filled(ranger_count, 0), total = 0.0
  for _ in 0..sample_size {
    for edit here in rangers { here = rng.below(terrain.size) }
    rangers.sort()
    var turns = 1.0
    if terrain.savable(rangers, terrain.shaded_at_start(rangers)) != 0 {
      var sharing = 0
      for i, here in rangers {
        sharing = if i > 0 and rangers[i - 1] == here { sharing + 1 } else { 1 }
        turns *= F64(terrain.walks[here].count_ones() + sharing) / F64(sharing)
      }
    }

    total += turns
  }

  multisets(terrain.size, ranger_count) * total / F64(sample_size)
}

// A hopeful guess at how many more layers it will take for two halves of a plan to meet. Between
// them they clear the whole map, with some overlap, and the first turns clear the most.
pub fn layers_left(
  layers_done: Int,
  most_cleared: Int,
  clearing_count: Int,
  known_turns: Int,
) -> Int {
  by_pace = layers_done * (3 * clearing_count - 5 * most_cleared) / (5 * max(1, most_cleared))
  max(1, max(by_pace, known_turns / known_turns_per_layer - layers_done))
}

// The number of turns that a team can take, from all of its placements together.
pub fn all_turns(terrain: Terrain, ranger_count: Size) -> F64 {
  multisets(terrain.size + terrain.walks.sum(ends => ends.count_ones()), ranger_count)
}

// The ways to make this many choices among some kinds, with repeats and in no order.
fn multisets(kinds: Int, choices: Int) -> F64 {
  var ways = 1.0
  for i in 0..choices { ways *= F64(kinds + i) / F64(i + 1) }
  ways
}
