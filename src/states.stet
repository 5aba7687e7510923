// Every state that the search has kept, and the way to each.
import ./memory { Budget, OutOfMemory }
import ./park { Clearings }
import ./team { Team }

// A state that has no parent is one that the rangers can start in.
pub data State { team: Team, shaded: Clearings, parent: StateId? = none }

// A state that's about to be explored. Most starts lead nowhere, so a start has no id until it
// needs one. With `keeps_ground`, the turns that give up any held ground are left for later.
pub data Origin { team: Team, shaded: Clearings, id: StateId? = none, keeps_ground: Bool = false }

// After one of a plan's turns, this is where the rangers are and the most that's shaded.
pub data Waypoint { team: Team, shaded: Clearings }

pub type Order = least_shaded_first | oldest_first
pub type StateId = u32

const state_bytes = 24

pub type States { entries: List<State> = [], capacity: Size = 0 }

pub fn States.new() -> States { States {} }

pub spec fn States.has(self, id: StateId, team: Team, shaded: Clearings) -> Bool {
  id < @entries.size and @entries[id].team == team and @entries[id].shaded == shaded
}

pub spec fn States.extends(self, earlier: States) -> Bool { earlier.entries.is_prefix_of(@entries) }

pub inline fn States.get(self, id: StateId) -> State { @entries[id] }

pub inline fn States.add(edit self, state: State, edit budget: Budget) -> StateId {
  claim if succeeds {
    @extends(old self) and @has(result, state.team, state.shaded)
  }

  id = StateId.of(@entries.size) else fail OutOfMemory {}
  budget.make_room(edit @entries, edit @capacity, 1, state_bytes)
  @entries.push(state)
  id
}

pub inline fn States.id_of(edit self, edit origin: Origin, edit budget: Budget) -> StateId {
  claim if succeeds { @extends(old self) }

  if origin.id is some(id) { return id }
  id = @add(State { team: origin.team, shaded: origin.shaded }, edit budget)
  origin.id = id
  id
}

// The rules read the same backwards, so a pony that survives a plan also survives its reverse. If
// two states have the same team and no shaded clearing in common, the rangers can therefore take
// the way to one, and then the way to the other in reverse. This returns the shortest such plan
// that passes through one of the teams.
pub fn States.shortest_itinerary(self, teams: [Team]) -> List<Waypoint>? {
  var ends = Map.of(teams, team => (team, List<StateId>()))
  for id, state in @entries {
    if edit ends.get(state.team) is some(ids) { ids.push(StateId(id)) }
  }

  var shortest: List<Waypoint>? = none
  for _, ids in ends {
    for i, out in ids {
      for back in ids[..=i] {
        if @get(out).shaded & @get(back).shaded != 0 { continue }
        itinerary = @itinerary_through(out, back)
        if shortest is none or itinerary.size < (shortest?.size else 0) { shortest = itinerary }
      }
    }
  }

  shortest
}

fn States.itinerary_through(self, out: StateId, back: StateId) -> List<Waypoint> {
  var itinerary = @lineage(out).reversed()
  if @get(out).shaded == 0 { return itinerary }

  // On the way back, the pony can only be where these states have no shading. From one of their
  // shaded clearings, it could retrace its steps to one that both `out` and `back` shade, and there
  // is none. The last state is a start, which shades all that's out of sight, so that's the catch.
  for state in @lineage(back)[1..] { itinerary.push(Waypoint { ..state, shaded: ~state.shaded }) }
  itinerary
}

// The state, its parent, and so on back to a start.
fn States.lineage(self, last: StateId) -> List<Waypoint> {
  var found = List<Waypoint>(), next: StateId? = last
  while next is some(id) {
    found.push(Waypoint { team: @get(id).team, shaded: @get(id).shaded })
    next = @get(id).parent
  }

  found
}
