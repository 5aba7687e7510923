// Decides whether a given number of rangers can catch the pony, and how.
import ./frontier { Frontier, Order, Origin }
import ./memory { Budget, OutOfMemory }
import ./park { Clearing, Clearings, Park }
import ./plan { Plan }
import ./rules { Move }
import ./states { State }
import ./successors { Successors }
import ./team { Team, next_placement }

// How hard to look for a shorter plan, which comes to about a second. It only affects
// a plan's length, and never the number of rangers.
const shortening_effort = 20_000_000

// The unit of effort is one start or turn that's tried, which costs about this many mask
// comparisons.
const comparisons_per_effort = 32

type Search {
  frontier: Frontier,
  successors: Successors,
  rangers: List<Clearing>,  // scratch space, for the state that's being explored
}

// Returns none only once every state has been explored. Fails if they don't fit in `memory_bytes`.
pub fn find_plan(park: Park, ranger_count: Size, memory_bytes: Size) -> Plan? {
  require 1 <= ranger_count <= park.names.size
  claim if succeeds and result is some(plan) {
    plan.park == park and plan.ranger_count() == ranger_count
  }

  // A search that was refused memory gives no answer.
  claim if succeeds { Budget.spend never failed OutOfMemory }

  var search = Search.new(park, ranger_count, :least_shaded_first, memory_bytes)
  end = try search.best_first(park)
  search.plan_to(park, end)
}

// Returns the shortest plan for as many rangers, or the same plan if that's too costly to find.
pub fn shorten(take plan: Plan, memory_bytes: Size, max_effort: Int = shortening_effort) -> Plan {
  claim result.park == plan.park and result.ranger_count() == plan.ranger_count()

  shortest = find_shortest(
    plan.park,
    plan.ranger_count(),
    memory_bytes,
    max_effort,
  ) catch OutOfMemory {} {
    none
  }

  if shortest is some(found) and found.turn_count() < plan.turn_count() { found } else { plan }
}

fn find_shortest(park: Park, ranger_count: Size, memory_bytes: Size, max_effort: Int) -> Plan? {
  claim if succeeds and result is some(plan) {
    plan.park == park and plan.ranger_count() == ranger_count
  }

  var search = Search.new(park, ranger_count, :oldest_first, memory_bytes)
  end = try search.breadth_first(park, max_effort)
  search.plan_to(park, end)
}

fn Search.new(park: Park, ranger_count: Size, order: Order, memory_bytes: Size) -> Search {
  Search {
    frontier: Frontier.new(order, memory_bytes),
    successors: Successors.new(park, ranger_count),
    rangers: List.filled(ranger_count, 0),
  }
}

// Returns a state with nothing shaded, if there is one. Exploring the least shaded states first
// heads straight for a plan. If there's none, it finds small masks early, and they rule out the
// most states.
fn Search.best_first(edit self, park: Park) -> State? {
  claim if succeeds { Budget.spend never failed OutOfMemory }

  var placement: List<Clearing> = List.filled(@rangers.size, 0)
  loop {
    start = start_at(park, placement)
    if start.shaded == 0 { return start }

    // A start has the largest mask that its team can have.
    if not @frontier.has_reached(start.team) { @explore(park, Origin { state: start }) }
    while @frontier.goal is none and @frontier.next() is some(origin) { @explore(park, origin) }
    if @frontier.goal is some(goal) { return goal }
    if not next_placement(edit placement, park.names.size) { return none }
  }
}

// Returns the nearest state with nothing shaded. It may give up, so none doesn't rule a plan out.
fn Search.breadth_first(edit self, park: Park, max_effort: Int) -> State? {
  var placement: List<Clearing> = List.filled(@rangers.size, 0), starts_tried = 0
  while starts_tried + @effort() < max_effort {
    start = start_at(park, placement)
    if start.shaded == 0 { return start }
    if @frontier.goal is none { @explore(park, Origin { state: start }) }
    starts_tried += 1
    if not next_placement(edit placement, park.names.size) { break }
  }

  while @frontier.goal is none and starts_tried + @effort() < max_effort {
    @explore(park, try @frontier.next())
  }

  @frontier.goal
}

fn Search.effort(self) -> Int {
  @successors.turns_tried + @frontier.comparisons() / comparisons_per_effort
}

fn start_at(park: Park, placement: [Clearing]) -> State {
  var shaded = park.everywhere()
  for clearing in placement { shaded &= ~park.view(clearing) }
  State { team: Team.of(placement), shaded }
}

fn Search.explore(edit self, park: Park, from: Origin) {
  claim if succeeds { Budget.spend never failed OutOfMemory }

  var origin = from
  from.state.team.unpack(edit @rangers)
  @successors.each(park, @rangers, from.state.shaded, (destinations, shaded) => {
    @frontier.offer(Team.of(destinations), shaded, edit origin)
  })

  @frontier.flush(edit origin)
}

fn Search.plan_to(edit self, park: Park, end: State) -> Plan {
  path = @frontier.path_to(end)
  path[0].team.unpack(edit @rangers)
  var turns: List<List<Move>> = [@rangers.map(here => Move { from: here, to: here })]
  for t in 1..path.size {
    rangers = turns[t - 1].map(move => move.to)
    turns.push(@moves_to(park, rangers, path[t - 1].shaded, path[t]))
  }

  Plan.check(park, turns) else panic("the search proposed a plan that doesn't work")
}

// States don't record who walked where, so this finds it again, with as few walking as possible.
fn Search.moves_to(
  edit self,
  park: Park,
  rangers: [Clearing],
  shaded: Clearings,
  goal: State,
) -> List<Move> {
  var best: List<Move>? = none, fewest_walking = Int.max_value()
  @successors.each(park, rangers, shaded, (destinations, shaded_after) => {
    if shaded_after != goal.shaded or Team.of(destinations) != goal.team { return }
    moves = List.filled_by(rangers.size, i => Move { from: rangers[i], to: destinations[i] })
    walking = moves.count(move => move.from != move.to)
    if walking < fewest_walking { (best, fewest_walking) = (moves, walking) }
  })

  best else panic("a state is one turn from its parent")
}
