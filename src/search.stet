// Decides whether a given number of rangers can catch the pony.
//
// It explores the state with the fewest shaded clearings first. That heads straight for a plan if
// there is one. If there isn't, it finds small masks early, and they rule out the most states.
import ./memory { Budget, OutOfMemory }
import ./park { Clearing, Clearings, Park }
import ./plan { Plan }
import ./rules { Move }
import ./states { State, StateId, States }
import ./successors { Successors }
import ./team { Team, next_placement }
import ./visited { Visited }

type Search {
  budget: Budget,
  visited: Visited,
  states: States,
  successors: Successors,
  rangers: List<Clearing>,  // scratch space, for the state that's being explored
}

// Returns none only once every state has been explored. Fails if they don't fit in `memory_bytes`.
pub fn find_plan(park: Park, ranger_count: Size, memory_bytes: Size) -> Plan? {
  require 1 <= ranger_count <= park.names.size
  claim if succeeds and result is some(plan) {
    plan.park == park and plan.ranger_count() == ranger_count
  }

  // A search that was refused memory gives no answer.
  claim if succeeds { Budget.spend never failed OutOfMemory }

  var search = Search.new(park, ranger_count, memory_bytes)
  end = try search.best_first(park)
  search.plan_to(park, end)
}

fn Search.new(park: Park, ranger_count: Size, memory_bytes: Size) -> Search {
  var budget = Budget { bytes_left: memory_bytes }
  visited = Visited.new(edit budget)
  Search {
    budget,
    visited,
    states: States.new(),
    successors: Successors.new(park, ranger_count),
    rangers: List.filled(ranger_count, 0),
  }
}

// Returns a state with nothing shaded, if there is one.
fn Search.best_first(edit self, park: Park) -> State? {
  claim if succeeds { Budget.spend never failed OutOfMemory }

  var placement: List<Clearing> = List.filled(@rangers.size, 0)
  loop {
    if @explore_start(park, placement) is some(end) { return end }
    while @states.dequeue() is some(id) {
      if @is_superseded(id) { continue }
      if @explore(park, @states.get(id), id) is some(end) { return end }
    }

    if not next_placement(edit placement, park.names.size) { return none }
  }
}

// A smaller mask has been found for this state's team since it was queued.
fn Search.is_superseded(self, id: StateId) -> Bool {
  state = @states.get(id)
  not @visited.masks_of(state.team).has(state.shaded)
}

fn Search.explore_start(edit self, park: Park, placement: [Clearing]) -> State? {
  var shaded = park.everywhere()
  for clearing in placement { shaded &= ~park.view(clearing) }
  start = State { team: Team.of(placement), shaded }
  if shaded == 0 { return start }
  @explore(park, start, none)
}

// Queues the new states that are one turn on, unless one has nothing shaded, which it returns. Most
// starts lead nowhere, so a start has no id until it needs one.
fn Search.explore(edit self, park: Park, state: State, id: StateId?) -> State? {
  claim if succeeds { Budget.spend never failed OutOfMemory }

  var parent = id, end: State? = none
  state.team.unpack(edit @rangers)
  @successors.each(park, @rangers, state.shaded, (destinations, shaded) => {
    team = Team.of(destinations)
    if end is not none or not @visited.add(team, shaded, edit @budget) { return }
    if parent is none { parent = @states.add(state, edit @budget) }
    next = State { team, shaded, parent }
    if shaded == 0 { end = next } else { @states.enqueue(next, shaded.count_ones(), edit @budget) }
  })

  end
}

fn Search.plan_to(edit self, park: Park, end: State) -> Plan {
  path = @states.path_to(end)
  path[0].team.unpack(edit @rangers)
  var turns: List<List<Move>> = [@rangers.map(here => Move { from: here, to: here })]
  for t in 1..path.size {
    rangers = turns[t - 1].map(move => move.to)
    turns.push(@moves_to(park, rangers, path[t - 1].shaded, path[t]))
  }

  Plan.check(park, turns) else panic("the search proposed a plan that doesn't work")
}

// States don't record who walked where, so this finds it again, with as few walking as possible.
fn Search.moves_to(
  edit self,
  park: Park,
  rangers: [Clearing],
  shaded: Clearings,
  goal: State,
) -> List<Move> {
  var best: List<Move>? = none, fewest_walking = Int.max_value()
  @successors.each(park, rangers, shaded, (destinations, shaded_after) => {
    if shaded_after != goal.shaded or Team.of(destinations) != goal.team { return }
    moves = List.filled_by(rangers.size, i => Move { from: rangers[i], to: destinations[i] })
    walking = moves.count(move => move.from != move.to)
    if walking < fewest_walking { (best, fewest_walking) = (moves, walking) }
  })

  best else panic("a state is one turn from its parent")
}
