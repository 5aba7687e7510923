// Every state that the search has kept, and a priority queue of those that it has yet to explore.
import ./memory { Budget, OutOfMemory }
import ./park { Clearings }
import ./team { Team }

// A state that has no parent is one that the rangers can start in.
pub data State { team: Team, shaded: Clearings, parent: StateId? = none }

// A state that's about to be explored. Most starts lead nowhere, so a start has no id until it
// needs one.
pub data Origin { team: Team, shaded: Clearings, id: StateId? = none }

pub type Order = least_shaded_first | oldest_first
pub type StateId = u32
pub type Priority = Int where 0 <= it < 64

type Entry { state: State, next_in_line: StateId? = none }

const entry_bytes = 32

// The states of one priority, linked in the order that they came.
type Line { first: StateId = 0, last: StateId = 0 }

pub type States {
  entries: List<Entry> = [],
  capacity: Size = 0,
  lines: [Line; 64] = [Line {}; 64],
  lines_in_use: u64 = 0,
}

pub fn States.new() -> States { States {} }

fn States.get(self, id: StateId) -> State { @entries[id].state }

// Keeps a state without queuing it.
pub fn States.add(edit self, state: State, edit budget: Budget) -> StateId {
  id = StateId.of(@entries.size) else fail OutOfMemory {}
  budget.make_room(edit @entries, edit @capacity, 1, entry_bytes)
  @entries.push(Entry { state })
  id
}

pub fn States.id_of(edit self, edit origin: Origin, edit budget: Budget) -> StateId {
  if origin.id is some(id) { return id }
  id = @add(State { team: origin.team, shaded: origin.shaded }, edit budget)
  origin.id = id
  id
}

pub fn States.enqueue(edit self, state: State, priority: Priority, edit budget: Budget) {
  id = @add(state, edit budget)
  edit line = @lines[priority]
  if (@lines_in_use >> priority) & 1 == 1 {
    @entries[line.last].next_in_line = id
  } else {
    line.first = id
  }

  line.last = id
  @lines_in_use |= u64(1) << priority
}

// Takes the state that has waited longest, of those with the lowest priority number.
pub fn States.dequeue(edit self) -> Origin? {
  if @lines_in_use == 0 { return none }
  edit line = @lines[@lines_in_use.trailing_zeros()]
  id = line.first
  if @entries[id].next_in_line is some(next) {
    line.first = next
  } else {
    @lines_in_use &= @lines_in_use - 1
  }

  Origin { team: @get(id).team, shaded: @get(id).shaded, id }
}

// Returns the states that lead from a start to this one.
pub fn States.path_to(self, end: State) -> List<State> {
  var path: List<State> = [end], parent = end.parent
  while parent is some(id) {
    path.push(@get(id))
    parent = @get(id).parent
  }

  path.reversed()
}
