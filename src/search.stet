// Decides whether a given number of rangers can catch the pony, and how.
import ./chase { Places, is_hopeless, terrain_rules_out }
import ./core
import ./effort { Thresholds }
import ./frontier {
  Frontier, exhaustion_rules_out, new_frontier_is_sound, waiting_keeps_track, waiting_start_counts,
}
import ./game { Game }
import ./memory { Budget, OutOfMemory }
import ./park { Clearing, Park }
import ./plan { Plan, is_too_few }
import ./proofs/ordering { is_rising }
import ./itinerary { moves_along }
import ./states { Order, Waypoint }
import ./team { is_to_come, next_placement }
import ./terrain { Terrain }

// A larger round keeps the threads busier, but follows the queue's order less closely. So each
// round is a small part of the work so far, and a smaller one while a quick plan is still likely.
const cautious_rounds_per_doubling = 128
const rounds_per_doubling = 16
const max_round = 1024

// Most plans give up no ground, so the search starts by putting off the turns that do. That only
// doubles the work if there's no plan, so it stops after one unit of effort for every so many
// turns.
const turns_per_cautious_effort = 16.0

// The whole map's search gets one turn for every so many that a core's could take.
const turns_per_chance = 64.0

type Search {
  game: Game,
  all_turns: F64,  // a measure of the search's size
  frontier: Frontier,
  next_start: List<Clearing>,
  has_more_starts: Bool = true,
  itinerary: List<Waypoint>? = none,  // the way to catch the pony that `best_first` found
}

// Nothing has been overlooked so far. Each start has been given to the frontier, or is still to
// come.
spec fn Search.is_thorough(self) -> Bool {
  @game.order is :least_shaded_first and (@itinerary is not none or @has_lost_nothing())
}

spec fn Search.has_lost_nothing(self) -> Bool {
  @frontier.is_sound(@game) and @game.numbering.fits(@next_start) and every placed: Places {
    if @game.numbering.fits(placed.rangers) and is_rising(placed.rangers) {
      @frontier.has_start_at(@game, placed.rangers)
        or (@has_more_starts and is_to_come(@next_start, placed.rangers, @game.terrain.size))
    }
  }
}

// Fails if the search doesn't fit in `memory_bytes`.
pub fn find_plan(
  park: Park,
  ranger_count: Size,
  memory_bytes: Size,
  thresholds: Thresholds = Thresholds {},
) -> Plan? {
  require 1 <= ranger_count <= park.names.size
  claim if succeeds and result is some(plan) {
    plan.park == park and plan.ranger_count() == ranger_count
  }

  // It only returns none if there's no plan.
  claim if succeeds and result is none { is_too_few(park, ranger_count) }

  // A search that was refused memory fails, and so concludes nothing.
  claim if succeeds { Budget.spend never failed OutOfMemory }

  var search =
    Search.new(Terrain.of(park), ranger_count, :least_shaded_first, memory_bytes, thresholds)

  // A plan usually turns up long before a search could rule one out. So each core is only tried
  // once the whole map has had a fair chance.
  spec terrain = search.game.terrain
  proof terrain_rules_out(park, terrain, ranger_count)
  if search.all_turns > thresholds.min_turns_for_cores
      and not search.best_first(thresholds.min_effort_for_cores) {
    for part in core.cores(search.game.terrain) {
      invariant search.is_thorough()
        and search.game.terrain == terrain
        and search.game.numbering.ranger_count == ranger_count

      confined = core.confine(search.game.terrain, part)
      if search.best_first(effort.all_turns(confined, ranger_count) / turns_per_chance) { break }
      if not is_team_enough(confined, ranger_count, search.frontier.bytes_left(), thresholds) {
        return none
      }
    }
  }

  _ = search.best_first()
  search.plan_along(park, try search.itinerary)
}

fn is_team_enough(
  take terrain: Terrain,
  ranger_count: Size,
  memory_bytes: Size,
  thresholds: Thresholds = Thresholds {},
) -> Bool {
  claim if succeeds { result or is_hopeless(terrain, ranger_count) }
  claim if succeeds { Budget.spend never failed OutOfMemory }

  var search = Search.new(terrain, ranger_count, :least_shaded_first, memory_bytes, thresholds)
  _ = search.best_first()
  search.itinerary is not none
}

// Returns the shortest plan for as many rangers, or the same plan if that's too costly to find.
pub fn shorten(take plan: Plan, memory_bytes: Size, max_effort: Int) -> Plan {
  claim result.park == plan.park and result.ranger_count() == plan.ranger_count()

  shortest = find_shortest(plan, memory_bytes, max_effort) catch OutOfMemory {} { none }
  if shortest is some(found) and found.turn_count() < plan.turn_count() { found } else { plan }
}

fn find_shortest(known: Plan, memory_bytes: Size, max_effort: Int) -> Plan? {
  claim if succeeds and result is some(plan) {
    plan.park == known.park and plan.ranger_count() == known.ranger_count()
  }

  terrain = Terrain.of(known.park)
  if not effort.is_shortest_in_reach(terrain, known.ranger_count(), known.turn_count()) {
    return none
  }

  var search = Search.new(terrain, known.ranger_count(), :oldest_first, memory_bytes)
  search.plan_along(known.park, try search.breadth_first(known.turn_count(), max_effort))
}

fn Search.new(
  take terrain: Terrain,
  ranger_count: Size,
  order: Order,
  memory_bytes: Size,
  thresholds: Thresholds = Thresholds {},
) -> Search {
  claim if succeeds {
    result.game.terrain == terrain and result.game.numbering.ranger_count == ranger_count
  }

  claim if succeeds and order is :least_shaded_first { result.is_thorough() }

  search = Search {
    all_turns: effort.all_turns(terrain, ranger_count),
    game: Game.new(terrain, ranger_count, order, thresholds),
    frontier: Frontier.new(ranger_count, memory_bytes),
    next_start: List.filled(ranger_count, Clearing(0)),
  }

  proof new_frontier_is_sound(search.game, search.frontier)
  search
}

// Looks for an itinerary, and returns true once it has one or there's nothing left to explore. If
// it runs out of effort first, a later call can carry on. Exploring the least shaded states first
// heads straight for a plan. If there's none, it finds small masks early, and they rule out the
// most states.
fn Search.best_first(edit self, max_effort: F64? = none) -> Bool {
  proved require @is_thorough()
  claim identical(@game, old @game)
  claim if succeeds { @is_thorough() and (result or max_effort is not none) }
  claim if succeeds and result and @itinerary is none {
    is_hopeless(@game.terrain, @game.numbering.ranger_count)
  }

  claim if succeeds { Budget.spend never failed OutOfMemory }

  while @itinerary is none {
    invariant @is_thorough()

    if max_effort is some(limit) and F64(@frontier.effort()) >= limit { return false }
    is_cautious = F64(@frontier.effort()) < @all_turns / turns_per_cautious_effort
    rounds = if is_cautious { cautious_rounds_per_doubling } else { rounds_per_doubling }
    round_size = (@frontier.explored_count / rounds).clamp(1, max_round)
    spec earlier = @frontier
    has_queued = @frontier.add_queued(round_size, is_cautious)
    proof waiting_keeps_track(@game, earlier, @frontier)
    prove @has_lost_nothing()
    if not has_queued {
      if not @has_more_starts {
        proof exhaustion_rules_out(@game, @frontier)
        break
      }

      if @add_starts(round_size) is some(start) {
        @itinerary = [start]
        break
      }
    }

    @frontier.explore(@game)
    if @frontier.has_met() {
      @itinerary = @frontier.shortest_itinerary() else panic("a meeting has an itinerary")
    }
  }

  true
}

// Returns the quickest way to catch the pony. Each layer of states is a turn further from the
// starts than the last, and the two halves of a plan meet in the middle one. It may give up, so
// none doesn't rule a plan out.
fn Search.breadth_first(edit self, known_turns: Int, max_effort: Int) -> List<Waypoint>? {
  while @has_more_starts and @frontier.effort() < max_effort {
    if @add_starts(min(max_round, max_effort - @frontier.effort())) is some(start) {
      return [start]
    }

    @frontier.explore(@game, max_effort)
  }

  var layers_done = 1, earlier_effort = 0
  while not @frontier.has_met() {
    spent = @frontier.effort()
    most_cleared = @game.terrain.size - @frontier.fewest_shaded
    layers_left = effort.layers_left(layers_done, most_cleared, @game.terrain.size, known_turns)
    if spent + layers_left * (spent - earlier_effort) > max_effort { break }
    if not @frontier.add_queued(Size.max_items()) { break }
    @frontier.explore(@game, max_effort)
    (layers_done, earlier_effort) = (layers_done + 1, spent)
  }

  @frontier.shortest_itinerary()
}

// Fills a round with the next starts, unless one of them already has nothing shaded.
fn Search.add_starts(edit self, count: Size) -> Waypoint? {
  claim if result is none and (old self).has_lost_nothing() and old @has_more_starts {
    @has_lost_nothing()
  }

  for _ in 0..count {
    invariant if (old self).has_lost_nothing() and old @has_more_starts {
      @has_lost_nothing() and @has_more_starts
    }

    team = @game.numbering.team_of(@next_start)
    shaded = @game.terrain.shaded_at_start(@next_start)
    if shaded == 0 { return Waypoint { team, shaded } }
    spec earlier = @frontier
    @frontier.add_start(team, shaded)
    proof waiting_keeps_track(@game, earlier, @frontier)
    proof if @game.numbering.fits(@next_start) {
      waiting_start_counts(@game, @frontier, @next_start, team, shaded)
    }

    @has_more_starts = next_placement(edit @next_start, @game.terrain.size)
    if not @has_more_starts { break }
  }

  none
}

fn Search.plan_along(self, park: Park, waypoints: [Waypoint]) -> Plan {
  claim result.park == park and result.ranger_count() == @game.numbering.ranger_count

  Plan.check(park, moves_along(park, @game, waypoints))
    else panic("the search proposed a plan that doesn't work")
}
