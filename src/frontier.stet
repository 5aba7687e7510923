// Decides which states are worth exploring, and which comes next.
import ./memory { Budget, OutOfMemory }
import ./park { Clearings }
import ./states { Priority, State, StateId, States }
import ./team { Team }
import ./visited { Visited }

// The state that's being explored. Most starts lead nowhere, so a start has no id until it needs
// one.
pub data Origin { state: State, id: StateId? = none }

pub type Order = least_shaded_first | oldest_first

pub type Frontier {
  order: Order,
  budget: Budget,
  visited: Visited,
  states: States,
  pub readonly goal: State? = none,  // the first state with nothing shaded
}

pub fn Frontier.new(order: Order, memory_bytes: Size) -> Frontier {
  var budget = Budget { bytes_left: memory_bytes }
  visited = Visited.new(edit budget)
  Frontier { order, budget, visited, states: States.new() }
}

// Takes states that are one turn on from the origin.
pub fn Frontier.offer(edit self, states: [(Team, Clearings)], edit origin: Origin) {
  tested claim if succeeds { Budget.spend never failed OutOfMemory }

  for (team, _) in states { @visited.prefetch(team) }
  for (team, shaded) in states {
    if @goal is not none { break }
    if @visited.covers(team, shaded) { continue }
    @visited.make_room(1, edit @budget)
    @visited.add(team, shaded)
    if origin.id is none { origin.id = @states.add(origin.state, edit @budget) }
    state = State { team, shaded, parent: origin.id }
    if shaded == 0 {
      @goal = state
    } else {
      @states.enqueue(state, @priority(shaded), edit @budget)
    }
  }
}

// Skips a state if a smaller mask has been found for its team since it was queued, unless the
// order is by age, where the smaller one may have taken a turn longer to reach.
pub fn Frontier.next(edit self) -> Origin? {
  loop {
    id = try @states.dequeue()
    state = @states.get(id)
    if @order is :oldest_first or @visited.has(state.team, state.shaded) {
      return Origin { state, id }
    }
  }
}

pub fn Frontier.has_reached(self, team: Team) -> Bool { @visited.has_team(team) }

pub fn Frontier.path_to(self, end: State) -> List<State> { @states.path_to(end) }

fn Frontier.priority(self, shaded: Clearings) -> Priority {
  match @order {
    :least_shaded_first => shaded.count_ones()
    :oldest_first => 0
  }
}
