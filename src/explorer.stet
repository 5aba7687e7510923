// One thread's share of a round: it tries the turns from some states, and passes on those that the
// tables don't rule out. It only reads the tables, so any number of explorers can work at once.
import ./agenda { Agenda, Job, lookup_batch }
import ./effort { misses_per_effort }
import ./game { Game }
import ./park { Clearing }
import ./shard { Candidate, Shard, shard_count, shard_of }
import ./states { Origin }
import ./successors { Outcome, Successors, max_endings }
import ./symmetry { lowest_team, team_under }

pub type Explorer {
  agenda: Agenda,
  next_job: Size = 0,
  successors: Successors,
  rangers: List<Clearing>,  // scratch space
  unchecked: List<Outcome>,
  unchecked_count: Size = 0,
  candidate_count: Size = 0,
  pub readonly candidates_by_shard: List<List<Candidate>>,
  // its origins, its turns and lookups, and a share of the blocks that it has read in vain
  pub readonly effort: Int = 0,
}

pub fn Explorer.new(ranger_count: Size) -> Explorer {
  Explorer {
    agenda: Agenda.new(ranger_count),
    successors: Successors.new(),
    rangers: List.filled(ranger_count, 0),
    unchecked: List.filled(lookup_batch + max_endings, Outcome { team: 0, shaded: 0, origin: 0 }),
    candidates_by_shard: List.filled(shard_count, List<Candidate>()),
  }
}

pub fn Explorer.assign(
  edit self,
  game: Game,
  shards: [Shard],
  origins: [Origin],
  first: Size,
  end: Size,
) {
  @agenda.fill(game, shards, origins, first, end, edit @effort)
  @next_job = 0
}

pub fn Explorer.is_done(self) -> Bool { @next_job == @agenda.jobs.size and @successors.is_done }

// Replaces its candidates with the next ones.
pub simd fn Explorer.run(edit self, game: Game, shards: [Shard]) {
  for edit candidates in @candidates_by_shard { candidates.clear() }
  @candidate_count = 0
  while @candidate_count < game.thresholds.max_candidates {
    if not @successors.is_done {
      @try_turns(game)
      if @unchecked_count >= lookup_batch { @look_up(game, shards) }
    } else if @agenda.jobs.get(@next_job) is some(job) {
      @successors.begin(
        game.terrain,
        game.numbering,
        @agenda.places_of(job),
        @agenda.walks_of(job),
        job.shaded,
        job.savable,
      )
      @next_job += 1
    } else {
      break
    }
  }

  @look_up(game, shards)
}

inline fn Explorer.try_turns(edit self, game: Game) {
  Job { origin, kept, .. } = @agenda.jobs[@next_job - 1]
  @effort += @successors.advance(
    game.terrain,
    game.numbering,
    origin,
    kept,
    edit @unchecked,
    edit @unchecked_count,
  )
}

inline fn Explorer.look_up(edit self, game: Game, shards: [Shard]) {
  for turn in @unchecked[..@unchecked_count] {
    shards[shard_of(turn.team)].visited.prefetch(turn.team)
  }

  var misses = 0
  for i in 0..@unchecked_count {
    turn = @unchecked[i]
    if shards[shard_of(turn.team)].visited.covers_counting(turn.team, turn.shaded, edit misses) {
      continue
    }

    candidate = Candidate { team: turn.team, shaded: turn.shaded, origin: turn.origin }
    if game.symmetries.size > 1 { @pass_on_images(game, candidate) } else { @pass_on(candidate) }
  }

  @unchecked_count = 0
  @effort += misses / misses_per_effort
}

inline fn Explorer.pass_on(edit self, candidate: Candidate) {
  @candidates_by_shard[shard_of(candidate.team)].push(candidate)
  @candidate_count += 1
}

// Several images can have the lowest team. They're all kept, as any might be the one that meets.
fn Explorer.pass_on_images(edit self, game: Game, turn: Candidate) {
  game.numbering.unpack(turn.team, turn.shaded, edit @rangers)
  team = lowest_team(game.symmetries, game.numbering, @rangers)
  if team != turn.team { @pass_on(Candidate { ..turn, has_lower_image: true }) }
  for symmetry in game.symmetries {
    if team_under(symmetry, game.numbering, @rangers) != team { continue }
    @pass_on(Candidate { ..turn, team, shaded: symmetry.of_mask(turn.shaded) })
  }
}
