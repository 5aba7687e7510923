// The teams are dealt out among shards, so that several threads can add masks at once. The number
// of shards is fixed, so the search takes the same course on any number of cores.
import ./memory { Budget }
import ./park { Clearings }
import ./states { Order, Origin, Priority }
import ./team { Team }
import ./visited { Visited }

pub const shard_count = 8

// A state that's one turn on from one of the round's origins.
pub data Candidate { team: Team, shaded: Clearings, origin: u32 }

// A candidate that no earlier state rules out.
pub data Discovery { candidate: Candidate, priority: Priority }

pub type Shard {
  order: Order,
  pub readonly visited: Visited,
  pub readonly discoveries: List<Discovery> = [],
}

pub fn Shard.new(order: Order, edit budget: Budget) -> Shard {
  Shard { order, visited: Visited.new(edit budget) }
}

pub inline fn shard_of(team: Team) -> Int { Int((team *% 0x9e37_79b9_7f4a_7c15) >> 61) }

// A state needn't be explored if a smaller mask has been found for its team, unless the order is by
// age, where the smaller one may have taken a turn longer to reach. A start has the largest mask
// that its team can have.
pub inline fn Shard.can_skip(self, origin: Origin) -> Bool {
  if @order is :oldest_first { return false }
  if origin.id is none { return @visited.has_team(origin.team) }
  not @visited.has(origin.team, origin.shaded)
}

// Forgets the last round's discoveries, and pays for this many candidates.
pub fn Shard.prepare(edit self, candidate_count: Size, edit budget: Budget) {
  @discoveries.clear()
  @visited.make_room(candidate_count, edit budget)
}

pub simd fn Shard.consider(edit self, candidates: [Candidate]) {
  for candidate in candidates { @visited.prefetch(candidate.team) }
  for candidate in candidates {
    if @visited.covers(candidate.team, candidate.shaded) { continue }
    @visited.add(candidate.team, candidate.shaded)
    priority = if @order is :oldest_first { 0 } else { candidate.shaded.count_ones() }
    @discoveries.push(Discovery { candidate, priority })
  }
}
