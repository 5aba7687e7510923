// Decides which states are worth exploring, and which comes next.
import ./memory { Budget, OutOfMemory }
import ./park { Clearings }
import ./states { State, StateId, States }
import ./team { Team }
import ./visited { Visited }

// New states are looked up in batches, so that their cache misses overlap.
const batch_size = 64

// The state that's being explored. Most starts lead nowhere, so a start has no id until it needs
// one.
pub data Origin { state: State, id: StateId? = none }

pub type Frontier {
  budget: Budget,
  visited: Visited,
  states: States,
  batch: List<(Team, Clearings)> = [],
  pub readonly goal: State? = none,  // the first state with nothing shaded
}

pub fn Frontier.new(memory_bytes: Size) -> Frontier {
  var budget = Budget { bytes_left: memory_bytes }
  visited = Visited.new(edit budget)
  Frontier { budget, visited, states: States.new() }
}

// Takes a state that's one turn on from the origin. Call `flush` after the origin's last one.
pub inline fn Frontier.offer(edit self, team: Team, shaded: Clearings, edit origin: Origin) {
  @visited.prefetch(team)
  @batch.push((team, shaded))
  if @batch.size == batch_size { @flush(edit origin) }
}

pub fn Frontier.flush(edit self, edit origin: Origin) {
  claim if succeeds { Budget.spend never failed OutOfMemory }

  for (team, shaded) in @batch {
    if @goal is not none { break }
    if not @visited.add(team, shaded, edit @budget) { continue }
    if origin.id is none { origin.id = @states.add(origin.state, edit @budget) }
    state = State { team, shaded, parent: origin.id }
    if shaded == 0 {
      @goal = state
    } else {
      @states.enqueue(state, shaded.count_ones(), edit @budget)
    }
  }

  @batch.clear()
}

// Skips a state if a smaller mask has been found for its team since it was queued.
pub fn Frontier.next(edit self) -> Origin? {
  loop {
    id = try @states.dequeue()
    state = @states.get(id)
    if @visited.masks_of(state.team).has(state.shaded) { return Origin { state, id } }
  }
}

pub fn Frontier.has_reached(self, team: Team) -> Bool { not @visited.masks_of(team).is_empty() }

pub fn Frontier.path_to(self, end: State) -> List<State> { @states.path_to(end) }
