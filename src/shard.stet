// The teams are dealt out among shards, so that several threads can add masks at once. The number
// of shards is fixed, so the search takes the same course on any number of cores.
import ./game { Game }
import ./memory { Budget }
import ./park { Clearing, Clearings }
import ./states { Order, Origin, Priority }
import ./team { Team }
import ./terrain { Terrain }
import ./visited { Visited }

pub const shard_count = 8

// A state that's one turn on from one of the round's origins, or a mirror image of one. If its own
// image has a lower team and is a candidate too, it's only noted so as to discard its repeats.
pub data Candidate { team: Team, shaded: Clearings, origin: u32, has_lower_image: Bool = false }

// A candidate that no earlier state rules out. It has a priority if it's worth exploring.
pub data Discovery { candidate: Candidate, priority: Priority?, is_meeting: Bool }

pub type Shard {
  order: Order,
  rangers: List<Clearing>,  // scratch space
  pub readonly visited: Visited,
  pub readonly discoveries: List<Discovery> = [],
}

pub fn Shard.new(order: Order, ranger_count: Size, edit budget: Budget) -> Shard {
  Shard { order, rangers: List.filled(ranger_count, 0), visited: Visited.new(edit budget) }
}

pub inline fn shard_of(team: Team) -> Int { Int((team *% 0x9e37_79b9_7f4a_7c15) >> 61) }

// A state needn't be explored if a smaller mask has been found for its team. A start has the
// largest mask that its team can have.
pub inline fn Shard.is_beaten(self, origin: Origin) -> Bool {
  if origin.id is none { return @visited.has_team(origin.team) }
  not @visited.has(origin.team, origin.shaded)
}

// Forgets the last round's discoveries, and pays for this many candidates.
pub fn Shard.prepare(edit self, candidate_count: Size, edit budget: Budget) {
  @discoveries.clear()
  @visited.make_room(candidate_count, edit budget)
}

// A state that isn't worth exploring is still added, so that it's quickly discarded next time. But
// it replaces no mask, since it may be relying on that one to be explored.
pub simd fn Shard.consider(edit self, game: Game, candidates: [Candidate]) {
  for candidate in candidates { @visited.prefetch(candidate.team) }
  for candidate in candidates {
    if @visited.covers(candidate.team, candidate.shaded) { continue }
    if candidate.has_lower_image {
      @visited.add(candidate.team, candidate.shaded, replaces: true)
      continue
    }

    game.numbering.unpack(candidate.team, candidate.shaded, edit @rangers)
    priority = @priority(game.terrain, candidate)
    is_meeting = candidate.shaded == 0 or @visited.meets(candidate.team, candidate.shaded)
    @visited.add(candidate.team, candidate.shaded, replaces: priority is not none)
    @discoveries.push(Discovery { candidate, priority, is_meeting })
  }
}

// Returns none if the state can lead nowhere that an earlier one doesn't.
inline fn Shard.priority(self, terrain: Terrain, state: Candidate) -> Priority? {
  savable = terrain.savable(@rangers, state.shaded)
  trimmed = terrain.trim(@rangers, state.shaded, savable)
  if savable & ~trimmed == 0 { return none }
  if trimmed != state.shaded and @visited.covers(state.team, trimmed) { return none }

  match @order {
    // Ground that the rangers can hold says more than ground that they're about to lose.
    :least_shaded_first => terrain.settle(@rangers, trimmed).count_ones()
    // Every start has been explored already.
    :oldest_first => if trimmed | terrain.seen_by(@rangers) == terrain.everywhere {
      none
    } else {
      0
    }
  }
}
