// One thread's share of a round: it tries the turns from some states, and passes on those that the
// tables don't rule out. It only reads the tables, so any number of explorers can work at once.
import ./agenda { Agenda, Job, has_task, lookup_batch }
import ./chase { Moves, Number, after, ends }
import ./effort { misses_per_effort }
import ./game { Game }
import ./mapping { images_of }
import ./park { Clearing, Clearings, max_clearings }
import ./rank {
  Rank, image_wins, leads_down, less_shading_wins, some_start_wins, turn_lowers_rank,
  unpacked_rangers_win, wins,
}
import ./rules { Move }
import ./shard {
  Candidate, Shard, covered_winner_is_kept, home_of, is_known, shard_count, shard_of,
}
import ./states { Origin }
import ./successors { Outcome, Successors, has_outcome, max_endings }
import ./symmetry { Symmetry, lowest_team, team_under }
import ./team { Team }

part proofs/explorer

pub type Explorer {
  agenda: Agenda,
  next_job: Size = 0,
  successors: Successors,
  rangers: List<Clearing>,  // scratch space
  unchecked: List<Outcome>,
  unchecked_count: Size = 0,
  candidate_count: Size = 0,
  pub readonly candidates_by_shard: List<List<Candidate>>,
  // its origins, its turns and lookups, and a share of the blocks that it has read in vain
  pub readonly effort: Int = 0,
}

pub fn Explorer.new(ranger_count: Size) -> Explorer {
  Explorer {
    agenda: Agenda.new(ranger_count),
    successors: Successors.new(),
    rangers: List.filled(ranger_count, 0),
    unchecked: List.filled(lookup_batch + max_endings, Outcome { team: 0, shaded: 0, origin: 0 }),
    candidates_by_shard: List.filled(shard_count, List<Candidate>()),
  }
}

pub fn Explorer.assign(
  edit self,
  game: Game,
  shards: [Shard],
  origins: [Origin],
  first: Size,
  end: Size,
) {
  claim every rank: Rank {
    if game.order is :least_shaded_first
        and has_task(game, shards, origins, first, end, rank.value) {
      is_known(game, shards, rank.value) or @owes(game, rank.value)
    }
  }

  @agenda.fill(game, shards, origins, first, end, edit @effort)
  @next_job = 0
}

pub fn Explorer.is_done(self) -> Bool { @next_job == @agenda.jobs.size and @successors.is_done }

// Replaces its candidates with the next ones.
pub simd fn Explorer.run(edit self, game: Game, shards: [Shard]) {
  // What it owed is still owed, or is passed on, or is matched by a state that's known.
  claim every rank: Rank {
    if (old self).owes(game, rank.value) {
      @owes(game, rank.value) or @offers(game, rank.value) or is_known(game, shards, rank.value)
    }
  }

  claim @has_sound_notes(game)

  for edit candidates in @candidates_by_shard { candidates.clear() }
  @candidate_count = 0
  proof no_notes_are_sound(game, @candidates_by_shard)
  while @candidate_count < game.thresholds.max_candidates {
    invariant every rank: Rank {
      if (old self).owes(game, rank.value) {
        @owes(game, rank.value)
          or @has_unchecked(game, rank.value)
          or @offers(game, rank.value)
          or is_known(game, shards, rank.value)
      }
    }

    if not @successors.is_done {
      @try_turns(game)
      if @unchecked_count >= lookup_batch { @look_up(game, shards) }
    } else if @next_job < @agenda.jobs.size {
      @begin_job(game)
    } else {
      break
    }
  }

  @look_up(game, shards)
}

inline fn Explorer.begin_job(edit self, game: Game) {
  proved require @successors.is_done
  claim self == Explorer { ..old self, successors: @successors, next_job: @next_job }
  claim every rank: Rank {
    if (old self).owes(game, rank.value) {
      @owes(game, rank.value) or some_start_wins(game, rank.value)
    }
  }

  job = @agenda.jobs[@next_job]
  @successors.begin(
    game.terrain,
    game.numbering,
    @agenda.places_of(job),
    @agenda.walks_of(job),
    job.shaded,
    job.savable,
  )
  prove every rank: Rank {
    every turn: Moves {
      if @agenda.has_turn(game, job, rank.value, turn.moves) {
        will_win(game, @successors, rank.value) or some_start_wins(game, rank.value)
      }
    }
  } by {
    begun_turn_wins(game, @successors, @agenda.places_of(job), job.shaded, rank.value, turn.moves)
  }

  @next_job += 1
}

inline fn Explorer.try_turns(edit self, game: Game) {
  require not @successors.is_done
  claim @candidates_by_shard == old @candidates_by_shard
  claim every rank: Rank {
    if (old self).owes(game, rank.value) or (old self).has_unchecked(game, rank.value) {
      @owes(game, rank.value) or @has_unchecked(game, rank.value)
    }
  }

  Job { origin, kept, .. } = @agenda.jobs[@next_job - 1]
  @effort += @successors.advance(
    game.terrain,
    game.numbering,
    origin,
    kept,
    edit @unchecked,
    edit @unchecked_count,
  )
  prove every rank: Rank {
    if kept == 0 and will_win(game, old @successors, rank.value) {
      will_win(game, @successors, rank.value) or @has_unchecked(game, rank.value)
    }
  } by {
    advanced_turn_wins(
      game,
      old @successors,
      @successors,
      @unchecked[..@unchecked_count],
      rank.value,
    )
  }
}

inline fn Explorer.look_up(edit self, game: Game, shards: [Shard]) {
  proved require @has_sound_notes(game)
  claim @has_sound_notes(game) and @has_same_work(old self)
  claim every rank: Rank {
    if (old self).has_unchecked(game, rank.value) or (old self).offers(game, rank.value) {
      @offers(game, rank.value) or is_known(game, shards, rank.value)
    }
  }

  for turn in @unchecked[..@unchecked_count] {
    shards[shard_of(turn.team)].visited.prefetch(turn.team)
  }

  var misses = 0
  for i in 0..@unchecked_count {
    invariant every rank: Rank {
      if has_winner(game, @unchecked, i, rank.value) or (old self).offers(game, rank.value) {
        @offers(game, rank.value) or is_known(game, shards, rank.value)
      }
    }

    Outcome { team, shaded, origin } = @unchecked[i]
    if shards[shard_of(team)].visited.covers_counting(team, shaded, edit misses) {
      prove every rank: Rank {
        if wins(game, team, shaded, rank.value) { is_known(game, shards, rank.value) }
      } by {
        covered_winner_is_kept(game, shards, team, shaded, rank.value)
      }

      continue
    }

    spec earlier = @candidates_by_shard
    candidate = Candidate { team, shaded, origin }
    if game.symmetries.size > 1 {
      @pass_on_images(game, candidate)
    } else {
      @pass_on(candidate)
      proof candidate_is_passed_on(game, earlier, @candidates_by_shard, candidate)
    }
  }

  @unchecked_count = 0
  @effort += misses / misses_per_effort
}

inline fn Explorer.pass_on(edit self, candidate: Candidate) {
  claim every other: Candidate {
    is_listed(@candidates_by_shard, other)
      == (other == candidate or is_listed(old @candidates_by_shard, other))
  }

  @candidates_by_shard[shard_of(candidate.team)].push(candidate)
  @candidate_count += 1
}

// Several images can have the lowest team. They're all kept, as any might be the one that meets.
fn Explorer.pass_on_images(edit self, game: Game, turn: Candidate) {
  proved require not turn.has_lower_image
  claim has_passed_on(game, old @candidates_by_shard, @candidates_by_shard, turn)

  game.numbering.unpack(turn.team, turn.shaded, edit @rangers)
  team = lowest_team(game.symmetries, game.numbering, @rangers)
  if team != turn.team { @pass_on(Candidate { ..turn, has_lower_image: true }) }
  for i, symmetry in game.symmetries {
    invariant every j in 0..i {
      is_image_listed(game, @candidates_by_shard, game.symmetries[j], @rangers, turn.shaded, team)
    }

    if team_under(symmetry, game.numbering, @rangers) != team { continue }
    image = Candidate { ..turn, team, shaded: symmetry.of_mask(turn.shaded) }
    @pass_on(image)
  }

  proof images_are_passed_on(
    game,
    old @candidates_by_shard,
    @candidates_by_shard,
    turn,
    @rangers,
    team,
  )
}
