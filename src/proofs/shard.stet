// What the shards know, and why taking in a candidate loses nothing.
part of shard

// What `shard_of` has to return. Its numbers are written out apart from the code's, so the proof
// fails if only one side changes. The shift is 64 less `shard_bits`.
pub spec fn home_of(team: Team) -> Int {
  opaque

  claim 0 <= result < shard_count

  Int((team *% 0x9e37_79b9_7f4a_7c15) >> 61)
}

pub spec fn is_kept(shards: [Shard], team: Team, shaded: Clearings) -> Bool {
  home_of(team) < shards.size and shards[home_of(team)].visited.holds(team, shaded)
}

pub spec fn some_kept_state_wins(game: Game, shards: [Shard], rank: Int) -> Bool {
  opaque

  any team: Team {
    any shaded: Clearings {
      is_kept(shards, team, shaded) and wins(game, team, shaded, rank)
    }
  }
}

// Some start or kept state has at most this rank.
pub spec fn is_known(game: Game, shards: [Shard], rank: Int) -> Bool {
  some_start_wins(game, rank) or some_kept_state_wins(game, shards, rank)
}

pub spec fn Shard.is_empty(self) -> Bool {
  every team: Team {
    every mask: Clearings { not @visited.holds(team, mask) }
  }
}

pub spec fn Shard.holds_same_as(self, other: Shard) -> Bool {
  every team: Team {
    every mask: Clearings {
      @visited.holds(team, mask) == other.visited.holds(team, mask)
    }
  }
}

pub spec fn Shard.keeps_a_winner(self, game: Game, team: Team, rank: Int) -> Bool {
  any mask: Clearings { @visited.holds(team, mask) and wins(game, team, mask, rank) }
}

// The state is about to be queued, and counts as a meeting if it has nothing shaded.
pub spec fn Shard.has_discovered(self, team: Team, shaded: Clearings) -> Bool {
  any found in @discoveries { is_discovery_of(found, team, shaded) }
}

pub spec fn is_discovery_of(found: Discovery, team: Team, shaded: Clearings) -> Bool {
  found.candidate.team == team
    and found.candidate.shaded == shaded
    and found.priority is not none
    and (shaded != 0 or found.is_meeting)
}

pub spec fn is_noted(candidates: [Candidate], team: Team, shaded: Clearings) -> Bool {
  any candidate in candidates {
    candidate.has_lower_image and candidate.team == team and candidate.shaded == shaded
  }
}

pub spec fn Shard.has_taken_in(self, game: Game, earlier: Shard, candidates: [Candidate]) -> Bool {
  opaque

  // No discovery or winner is lost.
  earlier.discoveries.is_prefix_of(@discoveries)
    and (every team: Team {
      every rank: Rank {
        if earlier.keeps_a_winner(game, team, rank.value) {
          @keeps_a_winner(game, team, rank.value)
        }
      }
    })
    // Each candidate is matched by a kept state or a start.
    and (every candidate in candidates {
      every rank: Rank {
        if wins(game, candidate.team, candidate.shaded, rank.value) {
          some_start_wins(game, rank.value) or @keeps_a_winner(game, candidate.team, rank.value)
        }
      }
    })
    // Each new mask will be explored, unless it has a lower image.
    and every team: Team {
      every mask: Clearings {
        if @visited.holds(team, mask) {
          earlier.visited.holds(team, mask)
            or @has_discovered(team, mask)
            or is_noted(candidates, team, mask)
        }
      }
    }
}

pub proof fn covering_mask_wins(
  game: Game,
  shard: Shard,
  team: Team,
  shaded: Clearings,
  rank: Int,
) {
  require wins(game, team, shaded, rank),
    shaded == visited.no_mask or shard.visited.holds_part_of(team, shaded)
  claim shard.keeps_a_winner(game, team, rank)

  winner_is_a_state(game, team, shaded, rank)
  prove every mask: Clearings {
    if mask & ~shaded == 0 { wins(game, team, mask, rank) }
  } by {
    less_shading_wins(game, team, shaded, mask, rank)
  }
}

pub proof fn covered_winner_is_kept(
  game: Game,
  shards: [Shard],
  team: Team,
  shaded: Clearings,
  rank: Int,
) {
  require wins(game, team, shaded, rank), home_of(team) < shards.size
  require shaded == visited.no_mask or shards[home_of(team)].visited.holds_part_of(team, shaded)
  claim some_kept_state_wins(game, shards, rank)

  covering_mask_wins(game, shards[home_of(team)], team, shaded, rank)
}

spec fn stands_in(game: Game, candidate: Candidate, mask: Clearings) -> Bool {
  every rank: Rank {
    if wins(game, candidate.team, candidate.shaded, rank.value) {
      wins(game, candidate.team, mask, rank.value)
    }
  }
}

proof fn covered_is_taken_in(
  game: Game,
  earlier: Shard,
  shard: Shard,
  candidate: Candidate,
  mask: Clearings,
) {
  require shard.visited == earlier.visited,
    shard.discoveries == earlier.discoveries,
    stands_in(game, candidate, mask)
  require mask == visited.no_mask or shard.visited.holds_part_of(candidate.team, mask)
  claim shard.has_taken_in(game, earlier, [candidate])

  prove every rank: Rank {
    if wins(game, candidate.team, mask, rank.value) {
      shard.keeps_a_winner(game, candidate.team, rank.value)
    }
  } by {
    covering_mask_wins(game, shard, candidate.team, mask, rank.value)
  }
}

proof fn useless_is_taken_in(game: Game, earlier: Shard, shard: Shard, candidate: Candidate) {
  require shard.visited == earlier.visited, shard.discoveries == earlier.discoveries
  require every rank: Rank {
    if wins(game, candidate.team, candidate.shaded, rank.value) {
      some_start_wins(game, rank.value)
    }
  }

  claim shard.has_taken_in(game, earlier, [candidate])
}

proof fn added_is_taken_in(
  game: Game,
  earlier: Shard,
  shard: Shard,
  candidate: Candidate,
  mask: Clearings,
) {
  require shard.visited.has_added(earlier.visited, candidate.team, mask),
    earlier.discoveries.is_prefix_of(shard.discoveries)
  require stands_in(game, candidate, mask)
  require shard.has_discovered(candidate.team, mask)
    or (candidate.has_lower_image and mask == candidate.shaded)
  claim shard.has_taken_in(game, earlier, [candidate])

  prove every rank: Rank {
    if wins(game, candidate.team, mask, rank.value) {
      shard.keeps_a_winner(game, candidate.team, rank.value)
    }
  } by {
    winner_is_a_state(game, candidate.team, mask, rank.value)
  }

  prove every rank: Rank {
    every larger: Clearings {
      if wins(game, candidate.team, larger, rank.value) and mask & ~larger == 0 {
        wins(game, candidate.team, mask, rank.value)
      }
    }
  } by {
    less_shading_wins(game, candidate.team, larger, mask, rank.value)
  }
}
