// Decides which states are worth exploring, and which comes next.
import ./memory { Budget, OutOfMemory }
import ./park { Clearings }
import ./states { Priority, State, StateId, States }
import ./team { Team }
import ./visited { Visited }

// New states are looked up in batches, so that their cache misses overlap.
const batch_size = 64

// The state that's being explored. Most starts lead nowhere, so a start has no id until it needs
// one.
pub data Origin { state: State, id: StateId? = none }

pub type Order = least_shaded_first | oldest_first

pub type Frontier {
  order: Order,
  budget: Budget,
  visited: Visited,
  states: States,
  batch: List<(Team, Clearings)> = [],
  pub readonly goal: State? = none,  // the first state with nothing shaded
}

pub fn Frontier.new(order: Order, memory_bytes: Size) -> Frontier {
  var budget = Budget { bytes_left: memory_bytes }
  visited = Visited.new(edit budget)
  Frontier { order, budget, visited, states: States.new() }
}

// Takes a state that's one turn on from the origin. Call `flush` after the origin's last one.
pub inline fn Frontier.offer(edit self, team: Team, shaded: Clearings, edit origin: Origin) {
  @visited.prefetch(team)
  @batch.push((team, shaded))
  if @batch.size == batch_size { @flush(edit origin) }
}

pub fn Frontier.flush(edit self, edit origin: Origin) {
  claim if succeeds { Budget.spend never failed OutOfMemory }

  for (team, shaded) in @batch {
    if @goal is not none { break }
    if not @visited.add(team, shaded, edit @budget) { continue }
    if origin.id is none { origin.id = @states.add(origin.state, edit @budget) }
    state = State { team, shaded, parent: origin.id }
    if shaded == 0 {
      @goal = state
    } else {
      @states.enqueue(state, @priority(shaded), edit @budget)
    }
  }

  @batch.clear()
}

// Skips a state if a smaller mask has been found for its team since it was queued, unless the
// order is by age, where the smaller one may have taken a turn longer to reach.
pub fn Frontier.next(edit self) -> Origin? {
  loop {
    id = try @states.dequeue()
    state = @states.get(id)
    if @order is :oldest_first or @visited.masks_of(state.team).has(state.shaded) {
      return Origin { state, id }
    }
  }
}

pub fn Frontier.has_reached(self, team: Team) -> Bool { not @visited.masks_of(team).is_empty() }

pub fn Frontier.comparisons(self) -> Int { @visited.comparisons }

pub fn Frontier.path_to(self, end: State) -> List<State> { @states.path_to(end) }

fn Frontier.priority(self, shaded: Clearings) -> Priority {
  match @order {
    :least_shaded_first => shaded.count_ones()
    :oldest_first => 0
  }
}
