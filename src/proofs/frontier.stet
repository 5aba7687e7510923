// Why a frontier that has taken every start and has nothing left to explore rules its team out.
part of frontier

// All of this state's turns are still to be tried.
pub spec fn Frontier.is_waiting(self, team: Team, shaded: Clearings) -> Bool {
  @has_in_queue(team, shaded) or any origin in @origins {
    origin.id is not none and is_whole_origin(origin, team, shaded)
  }
}

pub spec fn Frontier.is_waiting_start(self, team: Team, shaded: Clearings) -> Bool {
  any origin in @origins { origin.id is none and is_whole_origin(origin, team, shaded) }
}

spec fn is_whole_origin(origin: Origin, team: Team, shaded: Clearings) -> Bool {
  origin.team == team and origin.shaded == shaded and shaded != 0 and not origin.keeps_ground
}

spec fn Frontier.waits_for(self, id: states.StateId) -> Bool {
  every team: Team {
    every shaded: Clearings {
      if @states.has(id, team, shaded) and shaded != 0 { @is_waiting(team, shaded) }
    }
  }
}

pub spec fn Frontier.waits_for_all_of(self, earlier: Frontier) -> Bool {
  @shards == earlier.shards and every team: Team {
    every shaded: Clearings {
      (if earlier.is_waiting(team, shaded) { @is_waiting(team, shaded) })
        and if earlier.is_waiting_start(team, shaded) { @is_waiting_start(team, shaded) }
    }
  }
}

pub spec fn Frontier.is_new(self) -> Bool {
  every shard in @shards { shard.is_empty() }
}

pub spec fn Frontier.is_idle(self) -> Bool {
  @origins.size == 0 and every ticket: Ticket { not @queue.has(ticket) }
}

// Each kept state is either waiting or settled.
pub spec fn Frontier.is_sound(self, game: Game) -> Bool {
  opaque

  every team: Team {
    every shaded: Clearings {
      if is_kept(@shards, team, shaded) {
        @is_waiting(team, shaded) or is_settled(game, @shards, team, shaded)
      }
    }
  }
}

// This start is waiting, or else a kept state is as good or a known one is better.
pub spec fn Frontier.has_start(self, game: Game, team: Team, shaded: Clearings) -> Bool {
  opaque

  is_start_state(game, team, shaded)
    and (@is_waiting_start(team, shaded) or every rank: Rank {
      if wins(game, team, shaded, rank.value + 1) {
        some_kept_state_wins(game, @shards, rank.value + 1) or is_known(game, @shards, rank.value)
      }
    })
}

pub spec fn Frontier.has_start_at(self, game: Game, rangers: [Clearing]) -> Bool {
  team = game.numbering.number(rangers)
  0 <= team <= u64.max_value() and @has_start(game, u64(team), hidden(game.terrain, rangers))
}

pub spec fn Frontier.keeps_track_of(self, game: Game, earlier: Frontier) -> Bool {
  (if earlier.is_sound(game) { @is_sound(game) }) and every team: Team {
    every shaded: Clearings {
      if earlier.has_start(game, team, shaded) { @has_start(game, team, shaded) }
    }
  }
}

pub proof fn new_frontier_is_sound(game: Game, frontier: Frontier) {
  require frontier.is_new()
  claim frontier.is_sound(game)
}

pub proof fn waiting_keeps_track(game: Game, earlier: Frontier, frontier: Frontier) {
  require frontier.waits_for_all_of(earlier)
  claim frontier.keeps_track_of(game, earlier)
}

pub proof fn waiting_start_counts(
  game: Game,
  frontier: Frontier,
  rangers: [Clearing],
  team: Team,
  shaded: Clearings,
) {
  require game.numbering.fits(rangers),
    team == game.numbering.number(rangers),
    shaded == hidden(game.terrain, rangers)
  require frontier.is_waiting_start(team, shaded)
  claim frontier.has_start_at(game, rangers)
}

proof fn round_keeps_track(game: Game, earlier: Frontier, frontier: Frontier) {
  require frontier.has_explored(game, earlier, 0)
  claim frontier.keeps_track_of(game, earlier)

  if earlier.is_sound(game) {
    prove every team: Team {
      every shaded: Clearings {
        if is_kept(frontier.shards, team, shaded) {
          frontier.has_in_queue(team, shaded) or is_settled(game, frontier.shards, team, shaded)
        }
      }
    } by {
      round_settles_state(game, earlier, frontier, team, shaded)
    }
  }
}

proof fn round_settles_state(
  game: Game,
  earlier: Frontier,
  frontier: Frontier,
  team: Team,
  shaded: Clearings,
) {
  require frontier.has_explored(game, earlier, 0),
    earlier.is_sound(game),
    is_kept(frontier.shards, team, shaded)
  claim frontier.has_in_queue(team, shaded) or is_settled(game, frontier.shards, team, shaded)

  // It's new, or was queued, or was one of the round's origins, or was settled already.
  settled_stays_settled(game, earlier.shards, frontier.shards, team, shaded)
}

pub spec fn Frontier.is_exhausted(self, game: Game) -> Bool {
  @is_sound(game) and @is_idle() and every placed: Places {
    if game.numbering.fits(placed.rangers) and is_rising(placed.rangers) {
      @has_start_at(game, placed.rangers)
    }
  }
}

pub proof fn exhaustion_rules_out(game: Game, frontier: Frontier) {
  require frontier.is_exhausted(game)
  claim is_hopeless(game.terrain, game.numbering.ranger_count)

  prove every rank: Rank { not some_start_wins(game, rank.value) } by {
    no_rank_is_known(game, frontier, rank.value)
  }

  no_start_wins(game)
}

// Whatever is known has something of lower rank that's known too, and no rank is below 0.
proof fn no_rank_is_known(game: Game, frontier: Frontier, rank: Int) {
  require frontier.is_exhausted(game)
  claim not is_known(game, frontier.shards, rank)
  decreases rank + 1

  lower = Rank { value: rank - 1 }
  if rank >= 0 { no_rank_is_known(game, frontier, lower.value) }
  prove every team: Team {
    every shaded: Clearings {
      not is_kept(frontier.shards, team, shaded) or not wins(game, team, shaded, rank)
    }
  } by {
    winner_is_a_state(game, team, shaded, rank)
    unfold is_settled(game, frontier.shards, team, shaded)
  }

  prove not some_kept_state_wins(game, frontier.shards, rank)

  if not some_start_wins(game, rank) { return }
  winning_start_is_rising(game, rank)
  prove every placed: Places {
    if game.numbering.fits(placed.rangers) and is_rising(placed.rangers) {
      not wins(
        game,
        game.numbering.number(placed.rangers),
        hidden(game.terrain, placed.rangers),
        rank,
      )
    }
  } by {
    prove frontier.has_start_at(game, placed.rangers)
    (team, shaded) =
      (u64(game.numbering.number(placed.rangers)), hidden(game.terrain, placed.rangers))
    winner_is_a_state(game, team, shaded, rank)
    unfold frontier.has_start(game, team, shaded)
  }
}
