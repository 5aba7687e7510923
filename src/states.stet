// Every state that the search has kept, and a priority queue of those that it has yet to explore.
import ./memory { Budget, OutOfMemory }
import ./park { Clearings }
import ./team { Team }

// A state that has no parent is one that the rangers can start in.
pub data State { team: Team, shaded: Clearings, parent: StateId? = none }

// A state that's about to be explored. Most starts lead nowhere, so a start has no id until it
// needs one.
pub data Origin { team: Team, shaded: Clearings, id: StateId? = none }

// After one of a plan's turns, this is where the rangers are and the most that's shaded.
pub data Waypoint { team: Team, shaded: Clearings }

pub type Order = least_shaded_first | oldest_first
pub type StateId = u32
pub type Priority = Int where 0 <= it < 64

type Entry { state: State, next_in_line: StateId? = none }

const entry_bytes = 32

// The states of one priority, linked in the order that they came.
type Line { first: StateId = 0, last: StateId = 0 }

pub type States {
  entries: List<Entry> = [],
  capacity: Size = 0,
  lines: [Line; 64] = [Line {}; 64],
  lines_in_use: u64 = 0,
}

pub fn States.new() -> States { States {} }

fn States.get(self, id: StateId) -> State { @entries[id].state }

// Keeps a state without queuing it.
pub fn States.add(edit self, state: State, edit budget: Budget) -> StateId {
  id = StateId.of(@entries.size) else fail OutOfMemory {}
  budget.make_room(edit @entries, edit @capacity, 1, entry_bytes)
  @entries.push(Entry { state })
  id
}

pub fn States.id_of(edit self, edit origin: Origin, edit budget: Budget) -> StateId {
  if origin.id is some(id) { return id }
  id = @add(State { team: origin.team, shaded: origin.shaded }, edit budget)
  origin.id = id
  id
}

pub fn States.enqueue(edit self, id: StateId, priority: Priority) {
  edit line = @lines[priority]
  if (@lines_in_use >> priority) & 1 == 1 {
    @entries[line.last].next_in_line = id
  } else {
    line.first = id
  }

  line.last = id
  @lines_in_use |= u64(1) << priority
}

// Takes the state that has waited longest, of those with the lowest priority number.
pub fn States.dequeue(edit self) -> Origin? {
  if @lines_in_use == 0 { return none }
  edit line = @lines[@lines_in_use.trailing_zeros()]
  id = line.first
  if @entries[id].next_in_line is some(next) {
    line.first = next
  } else {
    @lines_in_use &= @lines_in_use - 1
  }

  Origin { team: @get(id).team, shaded: @get(id).shaded, id }
}

// The rules read the same backwards, so a pony that survives a plan also survives its reverse. If
// two states have the same team and no shaded clearing in common, the rangers can therefore take
// the way to one, and then the way to the other in reverse. This returns the shortest such plan
// that passes through one of the teams.
pub fn States.shortest_route(self, teams: [Team]) -> List<Waypoint>? {
  var ends = Map.of(teams, team => (team, List<StateId>()))
  for id, entry in @entries {
    if edit ends.get(entry.state.team) is some(ids) { ids.push(StateId(id)) }
  }

  var shortest: List<Waypoint>? = none
  for _, ids in ends {
    for i, out in ids {
      for back in ids[..=i] {
        if @get(out).shaded & @get(back).shaded != 0 { continue }
        route = @route_through(out, back)
        if shortest is none or route.size < (shortest?.size else 0) { shortest = route }
      }
    }
  }

  shortest
}

fn States.route_through(self, out: StateId, back: StateId) -> List<Waypoint> {
  var route = @lineage(out).reversed()
  if @get(out).shaded == 0 { return route }
  for state in @lineage(back)[1..] { route.push(Waypoint { ..state, shaded: ~state.shaded }) }
  route
}

// The state, its parent, and so on back to a start.
fn States.lineage(self, last: StateId) -> List<Waypoint> {
  var found = List<Waypoint>(), next: StateId? = last
  while next is some(id) {
    found.push(Waypoint { team: @get(id).team, shaded: @get(id).shaded })
    next = @get(id).parent
  }

  found
}
