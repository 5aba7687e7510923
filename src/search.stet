// Decides whether a given number of rangers can catch the pony, and how.
import ./frontier { Frontier, Order, Origin }
import ./memory { Budget, OutOfMemory }
import ./park { Clearing, Clearings, Park }
import ./plan { Plan }
import ./route
import ./rules { Move }
import ./states { State }
import ./successors { Successors }
import ./team { Numbering, Team, next_placement }
import ./terrain { Terrain }

// How hard to look for a shorter plan, which comes to about a second. It only affects
// a plan's length, and never the number of rangers.
const shortening_effort = 20_000_000

// New states are looked up in batches, so that their cache misses overlap.
const batch_size = 64

type Search {
  terrain: Terrain,
  numbering: Numbering,
  frontier: Frontier,
  successors: Successors,
  rangers: List<Clearing>,              // scratch space, for the state that's being explored
  found: List<(Team, Clearings)> = [],  // and for those that it leads to
  turns_tried: Int = 0,
}

// Returns none only once every state has been explored. Fails if they don't fit in `memory_bytes`.
pub fn find_plan(park: Park, ranger_count: Size, memory_bytes: Size) -> Plan? {
  require 1 <= ranger_count <= park.names.size
  claim if succeeds and result is some(plan) {
    plan.park == park and plan.ranger_count() == ranger_count
  }

  // A search that was refused memory gives no answer.
  tested claim if succeeds { Budget.spend never failed OutOfMemory }

  var search = Search.new(park, ranger_count, :least_shaded_first, memory_bytes)
  end = try search.best_first(park)
  search.plan_to(park, end)
}

// Returns the shortest plan for as many rangers, or the same plan if that's too costly to find.
pub fn shorten(take plan: Plan, memory_bytes: Size, max_effort: Int = shortening_effort) -> Plan {
  claim result.park == plan.park and result.ranger_count() == plan.ranger_count()

  shortest = find_shortest(
    plan.park,
    plan.ranger_count(),
    memory_bytes,
    max_effort,
  ) catch OutOfMemory {} {
    none
  }

  if shortest is some(found) and found.turn_count() < plan.turn_count() { found } else { plan }
}

fn find_shortest(park: Park, ranger_count: Size, memory_bytes: Size, max_effort: Int) -> Plan? {
  claim if succeeds and result is some(plan) {
    plan.park == park and plan.ranger_count() == ranger_count
  }

  var search = Search.new(park, ranger_count, :oldest_first, memory_bytes)
  end = try search.breadth_first(park, max_effort)
  search.plan_to(park, end)
}

fn Search.new(park: Park, ranger_count: Size, order: Order, memory_bytes: Size) -> Search {
  Search {
    terrain: Terrain.of(park),
    numbering: Numbering.new(park.names.size, ranger_count),
    frontier: Frontier.new(order, memory_bytes),
    successors: Successors.new(),
    rangers: List.filled(ranger_count, 0),
  }
}

// Returns a state with nothing shaded, if there is one. Exploring the least shaded states first
// heads straight for a plan. If there's none, it finds small masks early, and they rule out the
// most states.
fn Search.best_first(edit self, park: Park) -> State? {
  tested claim if succeeds { Budget.spend never failed OutOfMemory }

  var placement: List<Clearing> = List.filled(@rangers.size, 0)
  loop {
    start = @start_at(placement)
    if start.shaded == 0 { return start }

    // A start has the largest mask that its team can have.
    if not @frontier.has_reached(start.team) { @explore(Origin { state: start }) }
    while @frontier.goal is none and @frontier.next() is some(origin) { @explore(origin) }
    if @frontier.goal is some(goal) { return goal }
    if not next_placement(edit placement, park.names.size) { return none }
  }
}

// Returns the nearest state with nothing shaded. It may give up, so none doesn't rule a plan out.
fn Search.breadth_first(edit self, park: Park, max_effort: Int) -> State? {
  var placement: List<Clearing> = List.filled(@rangers.size, 0), starts_tried = 0
  while starts_tried + @turns_tried < max_effort {
    start = @start_at(placement)
    if start.shaded == 0 { return start }
    if @frontier.goal is none { @explore(Origin { state: start }) }
    starts_tried += 1
    if not next_placement(edit placement, park.names.size) { break }
  }

  while @frontier.goal is none and starts_tried + @turns_tried < max_effort {
    @explore(try @frontier.next())
  }

  @frontier.goal
}

fn Search.start_at(self, placement: [Clearing]) -> State {
  State {
    team: @numbering.team_of(placement),
    shaded: @terrain.everywhere & ~@terrain.seen_by(placement),
  }
}

fn Search.explore(edit self, from: Origin) {
  tested claim if succeeds { Budget.spend never failed OutOfMemory }

  var origin = from
  @numbering.unpack(from.state.team, from.state.shaded, edit @rangers)
  @successors.begin(@terrain, @numbering, @rangers, from.state.shaded)
  while not @successors.is_done {
    @successors.advance(@terrain, @numbering, (team, shaded, is_progress) => {
      @turns_tried += 1
      if is_progress { @found.push((team, shaded)) }
    })

    if @successors.is_done or @found.size >= batch_size {
      @frontier.offer(@found, edit origin)
      @found.clear()
    }
  }
}

fn Search.plan_to(edit self, park: Park, end: State) -> Plan {
  path = @frontier.path_to(end)
  @numbering.unpack(path[0].team, path[0].shaded, edit @rangers)
  var turns: List<List<Move>> = [@rangers.map(here => Move { from: here, to: here })]
  for t in 1..path.size {
    rangers = turns[t - 1].map(move => move.to)
    @numbering.unpack(path[t].team, path[t].shaded, edit @rangers)
    moves = route.moves_between(park, rangers, path[t - 1].shaded, @rangers, path[t].shaded)
    turns.push(moves else panic("a state is one turn from its parent"))
  }

  Plan.check(park, turns) else panic("the search proposed a plan that doesn't work")
}
