// The teams are dealt out among shards, so that several threads can add masks at once. The number
// of shards is fixed, so the search takes the same course on any number of processors.
import ./chase { hidden }
import ./game { Game }
import ./memory { Budget }
import ./park { Clearing, Clearings }
import ./priority { Priority, of_state }
import ./rank {
  Rank, less_shading_wins, some_start_wins, stuck_state_needs_a_start, trimmed_rangers_win,
  unpacked_rangers_win, winner_is_a_state, wins,
}
import ./states { Origin }
import ./team { Team, hash_of }
import ./visited { Visited }

part proofs/shard

const shard_bits = 3
pub const shard_count = 1 << shard_bits

// A state that's one turn on from one of the round's origins, or a mirror image of one. If its own
// image has a lower team and is a candidate too, it's only noted so as to discard its repeats.
pub data Candidate { team: Team, shaded: Clearings, origin: u32, has_lower_image: Bool = false }

// A candidate that no earlier state rules out. It has a priority if it's worth exploring.
pub data Discovery { candidate: Candidate, priority: Priority?, is_meeting: Bool }

pub type Shard {
  rangers: List<Clearing>,  // scratch space
  pub readonly visited: Visited,
  pub readonly discoveries: List<Discovery> = [],
}

pub fn Shard.new(ranger_count: Size, edit budget: Budget) -> Shard {
  claim if succeeds { result.is_empty() }

  Shard { rangers: List.filled(ranger_count, 0), visited: Visited.new(edit budget) }
}

// The top bits of a team's hash choose its shard.
pub inline fn shard_of(team: Team) -> Int {
  claim result == home_of(team)

  Int(hash_of(team) >> (64 - shard_bits))
}

// A state needn't be explored if a smaller mask has been found for its team. A start has the
// largest mask that its team can have.
pub inline fn Shard.is_beaten(self, origin: Origin) -> Bool {
  claim if result and origin.shaded != visited.no_mask {
    if origin.id is none {
      @visited.holds_part_of(origin.team, origin.shaded)
    } else {
      not @visited.holds(origin.team, origin.shaded)
    }
  }

  if origin.id is none { return @visited.covers(origin.team, origin.shaded) }
  not @visited.has(origin.team, origin.shaded)
}

// Forgets the last round's discoveries, and pays for this many candidates.
pub fn Shard.prepare(edit self, candidate_count: Size, edit budget: Budget) {
  claim @holds_same_as(old self)

  @discoveries.clear()
  @visited.make_room(candidate_count, edit budget)
}

pub simd fn Shard.consider(edit self, game: Game, candidates: [Candidate]) {
  claim if game.order is :least_shaded_first { @has_taken_in(game, old self, candidates) }

  for i, candidate in candidates {
    if candidates.get(i + 4) is some(later) { @visited.prefetch(later.team) }
    @consider_one(game, candidate)
  }
}

inline fn Shard.consider_one(edit self, game: Game, candidate: Candidate) {
  claim if game.order is :least_shaded_first { @has_taken_in(game, old self, [candidate]) }

  Candidate { team, shaded, .. } = candidate
  if @visited.covers(team, shaded) {
    proof covered_is_taken_in(game, old self, self, candidate, shaded)
    return
  }

  if candidate.has_lower_image {
    @visited.add(team, shaded, replaces: true)
    return
  }

  game.numbering.unpack(team, shaded, edit @rangers)
  savable = game.terrain.savable(@rangers, shaded)
  if savable == 0 and game.order is :least_shaded_first {
    prove every rank: Rank {
      if wins(game, team, shaded, rank.value) { some_start_wins(game, rank.value) }
    } by {
      stuck_state_needs_a_start(game, @rangers, shaded, rank.value)
    }

    return
  }

  trimmed = game.terrain.trim(@rangers, shaded, savable)
  is_useless = savable & ~trimmed == 0 or trimmed == game.terrain.shaded_at_start(@rangers)
  prove if is_useless {
    savable & ~trimmed == 0 or trimmed == hidden(game.terrain, @rangers)
  }

  prove every rank: Rank {
    if wins(game, team, shaded, rank.value) {
      wins(game, team, trimmed, rank.value) and if is_useless { some_start_wins(game, rank.value) }
    }
  } by {
    unpacked_rangers_win(game, team, shaded, rank.value, @rangers)
    trimmed_rangers_win(game, @rangers, shaded, savable, trimmed, rank.value)
  }

  is_new = not is_useless and (trimmed == shaded or not @visited.covers(team, trimmed))
  match game.order {
    :least_shaded_first => if is_new {
      @keep(
        game,
        Candidate { ..candidate, shaded: trimmed },
        of_state(game.terrain, @rangers, trimmed),
      )
      proof added_is_taken_in(game, old self, self, candidate, trimmed)
    } else {
      proof if is_useless { useless_is_taken_in(game, old self, self, candidate) }
    }
    // Trimming can hide a meeting for a turn or two, so the shortest plan needs the exact masks.
    :oldest_first => @keep(game, candidate, if is_new { 0 } else { none })
  }
}

// A state that won't be explored replaces no mask, since it may be relying on that one to be.
// Halves that weren't found in order of age tend to overlap, and would make a plan up to twice as
// long.
inline fn Shard.keep(edit self, game: Game, state: Candidate, priority: Priority?) {
  claim @visited.has_added(old @visited, state.team, state.shaded)
  claim (old @discoveries).is_prefix_of(@discoveries)
  claim if priority is not none { @has_discovered(state.team, state.shaded) }

  is_meeting =
    state.shaded == 0 or (game.order is :oldest_first and @visited.meets(state.team, state.shaded))
  @visited.add(state.team, state.shaded, replaces: priority is not none)
  @discoveries.push(Discovery { candidate: state, priority, is_meeting })
}
