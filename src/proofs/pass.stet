// Why a round's passes lose no plan, as they hand candidates from explorers to shards to the queue.
part of frontier

// A state with nothing shaded isn't counted, since it ends the search.
spec fn is_queued(queue: Queue, states: States, team: Team, shaded: Clearings) -> Bool {
  shaded != 0 and any ticket: Ticket { queue.has(ticket) and states.has(ticket.id, team, shaded) }
}

spec fn Frontier.has_in_queue(self, team: Team, shaded: Clearings) -> Bool {
  is_queued(@queue, @states, team, shaded)
}

spec fn Frontier.queues_all_of(self, earlier: Frontier) -> Bool {
  every team: Team {
    every shaded: Clearings {
      if earlier.has_in_queue(team, shaded) { @has_in_queue(team, shaded) }
    }
  }
}

spec fn Frontier.has_queued(self, discoveries: [Discovery], count: Int) -> Bool {
  every i in 0..min(count, discoveries.size) {
    if is_discovery_of(
      discoveries[i],
      discoveries[i].candidate.team,
      discoveries[i].candidate.shaded,
    ) {
      @has_in_queue(discoveries[i].candidate.team, discoveries[i].candidate.shaded)
    }
  }
}

spec fn Frontier.has_same_states(self, other: Frontier) -> Bool {
  @shards == other.shards
    and @origins == other.origins
    and @queue == other.queue
    and @states == other.states
}

// If the pony can be caught from this state, another of lower rank is known.
spec fn is_settled(game: Game, shards: [Shard], team: Team, shaded: Clearings) -> Bool {
  opaque

  every rank: Rank {
    if wins(game, team, shaded, rank.value + 1) { is_known(game, shards, rank.value) }
  }
}

spec fn keeps_winners(game: Game, earlier: [Shard], shards: [Shard]) -> Bool {
  every rank: Rank {
    if some_kept_state_wins(game, earlier, rank.value) {
      some_kept_state_wins(game, shards, rank.value)
    }
  }
}

spec fn is_owed(game: Game, explorers: [Explorer], count: Int, rank: Int) -> Bool {
  any i in 0..min(count, explorers.size) { explorers[i].owes(game, rank) }
}

// The earlier round's origins have been explored, apart from what the first `count` explorers owe.
pub spec fn Frontier.has_explored(self, game: Game, earlier: Frontier, count: Int) -> Bool {
  opaque

  keeps_winners(game, earlier.shards, @shards)
    and @queues_all_of(earlier)
    and (every rank: Rank {
      if has_task(game, earlier.shards, earlier.origins, 0, earlier.origins.size, rank.value) {
        is_known(game, @shards, rank.value) or is_owed(game, @explorers, count, rank.value)
      }
    })
    and every team: Team {
      every shaded: Clearings {
        if is_kept(@shards, team, shaded) {
          is_kept(earlier.shards, team, shaded)
            or @has_in_queue(team, shaded)
            or is_settled(game, @shards, team, shaded)
        }
      }
    }
}

spec fn has_run(
  game: Game,
  shards: [Shard],
  origins: [Origin],
  earlier: Explorer,
  explorer: Explorer,
  first: Int,
  end: Int,
  is_first_pass: Bool,
) -> Bool {
  opaque

  explorer.has_sound_notes(game) and every rank: Rank {
    if (if is_first_pass {
      has_task(game, shards, origins, first, end, rank.value)
    } else {
      earlier.owes(game, rank.value)
    }) {
      is_known(game, shards, rank.value)
        or explorer.owes(game, rank.value)
        or explorer.offers(game, rank.value)
    }
  }
}

spec fn is_due(
  game: Game,
  shards: [Shard],
  origins: [Origin],
  explorers: [Explorer],
  is_first_pass: Bool,
  rank: Int,
) -> Bool {
  if is_first_pass {
    has_task(game, shards, origins, 0, origins.size, rank)
  } else {
    is_owed(game, explorers, explorers.size, rank)
  }
}

spec fn have_run(
  game: Game,
  shards: [Shard],
  origins: [Origin],
  earlier: [Explorer],
  explorers: [Explorer],
  is_first_pass: Bool,
) -> Bool {
  opaque

  (every explorer in explorers { explorer.has_sound_notes(game) }) and every rank: Rank {
    if is_due(game, shards, origins, earlier, is_first_pass, rank.value) {
      is_known(game, shards, rank.value) or any explorer in explorers {
        explorer.owes(game, rank.value) or explorer.offers(game, rank.value)
      }
    }
  }
}

spec fn share_start(size: Int, count: Int, i: Int) -> Int {
  opaque

  require count > 0
  claim if i == 0 { result == 0 }
  claim if i == count { result == size }

  size * i / count
}

proof fn task_is_in_a_share(
  game: Game,
  shards: [Shard],
  origins: [Origin],
  count: Int,
  limit: Int,
  rank: Int,
) {
  require count > 0,
    limit >= 0,
    has_task(game, shards, origins, 0, share_start(origins.size, count, limit), rank)
  claim any i in 0..limit {
    has_task(
      game,
      shards,
      origins,
      share_start(origins.size, count, i),
      share_start(origins.size, count, i + 1),
      rank,
    )
  }

  decreases limit

  if has_task(game, shards, origins, 0, share_start(origins.size, count, limit - 1), rank) {
    task_is_in_a_share(game, shards, origins, count, limit - 1, rank)
  }
}

proof fn shares_cover_all(
  game: Game,
  shards: [Shard],
  origins: [Origin],
  earlier: [Explorer],
  explorers: [Explorer],
  is_first_pass: Bool,
) {
  spec count = explorers.size

  require count > 0, earlier.size == count
  require every i in 0..count {
    has_run(
      game,
      shards,
      origins,
      earlier[i],
      explorers[i],
      share_start(origins.size, count, i),
      share_start(origins.size, count, i + 1),
      is_first_pass,
    )
  }

  claim have_run(game, shards, origins, earlier, explorers, is_first_pass)

  prove every rank: Rank {
    if is_due(game, shards, origins, earlier, is_first_pass, rank.value) {
      is_known(game, shards, rank.value) or any explorer in explorers {
        explorer.owes(game, rank.value) or explorer.offers(game, rank.value)
      }
    }
  } by {
    if is_first_pass {
      task_is_in_a_share(game, shards, origins, count, count, rank.value)
    }
  }
}

// All that the explorers have for one shard.
spec fn share_of(explorers: [Explorer], index: Int) -> [Candidate] {
  decreases explorers.size

  last = explorers.last() else return []
  share_of(explorers[..explorers.size - 1], index)
    + if 0 <= index < last.candidates_by_shard.size { last.candidates_by_shard[index] } else { [] }
}

proof fn share_has_what_is_listed(explorers: [Explorer], candidate: Candidate) {
  claim share_of(explorers, home_of(candidate.team)).has(candidate)
    == any explorer in explorers { is_listed(explorer.candidates_by_shard, candidate) }
  decreases explorers.size

  if explorers.last() is some(last) {
    share_has_what_is_listed(explorers[..explorers.size - 1], candidate)
  }
}

spec fn has_taken_share(
  game: Game,
  earlier: Shard,
  shard: Shard,
  explorers: [Explorer],
  index: Int,
) -> Bool {
  opaque

  (every team: Team {
    every rank: Rank {
      if earlier.keeps_a_winner(game, team, rank.value) {
        shard.keeps_a_winner(game, team, rank.value)
      }
    }
  })
    and (every candidate in share_of(explorers, index) {
      every rank: Rank {
        if wins(game, candidate.team, candidate.shaded, rank.value) {
          some_start_wins(game, rank.value)
            or shard.keeps_a_winner(game, candidate.team, rank.value)
        }
      }
    })
    and every team: Team {
      every mask: Clearings {
        if shard.visited.holds(team, mask) {
          earlier.visited.holds(team, mask)
            or shard.has_discovered(team, mask)
            or is_noted(share_of(explorers, index), team, mask)
        }
      }
    }
}

proof fn preparing_changes_nothing(
  game: Game,
  earlier: Shard,
  prepared: Shard,
  shard: Shard,
  explorers: [Explorer],
  index: Int,
) {
  require prepared.holds_same_as(earlier),
    shard.has_taken_in(game, prepared, share_of(explorers, index))
  claim has_taken_share(game, earlier, shard, explorers, index)
}

spec fn have_taken_shares(
  game: Game,
  earlier: [Shard],
  shards: [Shard],
  explorers: [Explorer],
) -> Bool {
  earlier.size == shard_count
    and shards.size == shard_count
    and every i in 0..shard_count { has_taken_share(game, earlier[i], shards[i], explorers, i) }
}

proof fn winner_stays_kept(
  game: Game,
  earlier: [Shard],
  shards: [Shard],
  explorers: [Explorer],
  rank: Int,
) {
  require have_taken_shares(game, earlier, shards, explorers),
    some_kept_state_wins(game, earlier, rank)
  claim some_kept_state_wins(game, shards, rank)

  prove every team: Team {
    if earlier[home_of(team)].keeps_a_winner(game, team, rank) {
      shards[home_of(team)].keeps_a_winner(game, team, Rank { value: rank }.value)
    }
  }
}

proof fn offer_becomes_known(
  game: Game,
  earlier: [Shard],
  shards: [Shard],
  explorers: [Explorer],
  explorer: Explorer,
  rank: Int,
) {
  require have_taken_shares(game, earlier, shards, explorers),
    explorers.has(explorer),
    explorer.offers(game, rank)
  claim is_known(game, shards, rank)

  prove every candidate: Candidate {
    if is_listed(explorer.candidates_by_shard, candidate)
        and wins(game, candidate.team, candidate.shaded, Rank { value: rank }.value) {
      is_known(game, shards, rank)
    }
  } by {
    home = home_of(candidate.team)
    share_has_what_is_listed(explorers, candidate)
    unfold has_taken_share(game, earlier[home], shards[home], explorers, home)
  }
}

proof fn new_mask_is_accounted_for(
  game: Game,
  earlier: [Shard],
  shards: [Shard],
  explorers: [Explorer],
  team: Team,
  shaded: Clearings,
) {
  require have_taken_shares(game, earlier, shards, explorers),
    every explorer in explorers { explorer.has_sound_notes(game) }
  require is_kept(shards, team, shaded),
    not is_kept(earlier, team, shaded),
    not shards[home_of(team)].has_discovered(team, shaded)
  claim is_settled(game, shards, team, shaded)

  home = home_of(team)
  note = share_of(explorers, home)
      .first_where(other => other.has_lower_image and other.team == team and other.shaded == shaded)
    else never
  share_has_what_is_listed(explorers, note)
  explorer = explorers.first_where(other => is_listed(other.candidates_by_shard, note)) else never
  prove every rank: Rank {
    if wins(game, team, shaded, rank.value + 1) { is_known(game, shards, rank.value) }
  } by {
    offer_becomes_known(game, earlier, shards, explorers, explorer, rank.value)
  }
}

proof fn settled_stays_settled(
  game: Game,
  earlier: [Shard],
  shards: [Shard],
  team: Team,
  shaded: Clearings,
) {
  require keeps_winners(game, earlier, shards)
  claim if is_settled(game, earlier, team, shaded) { is_settled(game, shards, team, shaded) }
}

// `before` is the frontier as the pass began, and `offered` as it was once the explorers had run.
proof fn pass_loses_nothing(
  game: Game,
  first: Frontier,
  before: Frontier,
  offered: Frontier,
  now: Frontier,
  count: Int,
  is_first_pass: Bool,
) {
  require 0 <= count <= min(before.explorers.size, now.explorers.size)

  spec explorers = now.explorers[..count]

  require if is_first_pass {
    before.has_same_states(first)
  } else {
    before.has_explored(game, first, count)
  }

  require offered.has_same_states(before), now.queues_all_of(offered)
  require have_run(
    game,
    before.shards,
    before.origins,
    before.explorers[..count],
    explorers,
    is_first_pass,
  )
  require have_taken_shares(game, before.shards, now.shards, explorers)
  require every shard in now.shards { now.has_queued(shard.discoveries, shard.discoveries.size) }

  claim now.has_explored(game, first, count)

  prove every rank: Rank {
    if some_kept_state_wins(game, before.shards, rank.value) {
      some_kept_state_wins(game, now.shards, rank.value)
    }
  } by {
    winner_stays_kept(game, before.shards, now.shards, explorers, rank.value)
  }

  prove now.queues_all_of(before)
  prove every rank: Rank {
    if has_task(game, first.shards, first.origins, 0, first.origins.size, rank.value) {
      is_known(game, now.shards, rank.value) or is_owed(game, now.explorers, count, rank.value)
    }
  } by {
    prove every explorer in explorers {
      if explorer.offers(game, rank.value) { is_known(game, now.shards, rank.value) }
    } by {
      offer_becomes_known(game, before.shards, now.shards, explorers, explorer, rank.value)
    }
  }

  prove every team: Team {
    every shaded: Clearings {
      if is_kept(now.shards, team, shaded) {
        is_kept(first.shards, team, shaded)
          or now.has_in_queue(team, shaded)
          or is_settled(game, now.shards, team, shaded)
      }
    }
  } by {
    if not is_kept(before.shards, team, shaded)
        and not now.shards[home_of(team)].has_discovered(team, shaded) {
      new_mask_is_accounted_for(game, before.shards, now.shards, explorers, team, shaded)
    }
  }
}

proof fn done_explorers_owe_nothing(
  game: Game,
  first: Frontier,
  done: Frontier,
  now: Frontier,
  count: Int,
) {
  require done.has_explored(game, first, count),
    0 <= count <= done.explorers.size,
    every i in 0..count { done.explorers[i].is_done() }
  require now.shards == done.shards, now.queue == done.queue, now.states == done.states
  claim now.has_explored(game, first, 0)

  prove every rank: Rank {
    every i in 0..count { not done.explorers[i].owes(game, rank.value) }
  }

  unfold done.has_explored(game, first, count)
  unfold now.has_explored(game, first, 0)
}
