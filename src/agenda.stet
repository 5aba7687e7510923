// Decides which of a round's origins are worth exploring, and which of their rangers' walks are.
//
// Suppose that a ranger walks from A to B. If the tables have a state that's as good, except that
// the ranger is already at B, they can stay there while the others make the same moves. That turn
// does at least as well with one walker fewer, so the walk needn't be tried with any of the others'
// moves.
import ./chase { Moves, after, can_move, can_reach, cost_of, ends, hidden, saves_only }
import ./effort { misses_per_effort }
import ./game { Game }
import ./park { Clearing, Clearings, max_clearings, only }
import ./proofs/ordering { is_rising }
import ./rank {
  Rank, allowance, cheaper_rangers_win, is_start_state, leads_down, lower_start_wins, rangers_win,
  some_start_wins, stuck_state_needs_a_start, team_wins, unpacked_rangers_win, winner_has_a_turn,
  wins,
}
import ./rules { Move }
import ./shard {
  Shard, covered_winner_is_kept, home_of, is_kept, is_known, shard_of, some_kept_state_wins,
}
import ./states { Origin }
import ./successors { keeps_to }
import ./symmetry { lowest_team }
import ./team { Team, prime, prime_of, product, product_without }
import ./terrain { Terrain, needless_pony_adds_nothing }

part proofs/agenda

// Lookups are made this many at a time, so that their cache misses overlap.
pub const lookup_batch = 64

// An origin to explore, trimmed. Only the turns that shade none of `kept` are wanted. Its rangers
// are listed from `first_ranger` on.
pub data Job {
  origin: u32,
  first_ranger: u32,
  shaded: Clearings,
  savable: Clearings,
  kept: Clearings,
}

// The state that would make one walk redundant. `ranger` is an index into `Agenda.walks`.
type Probe { team: Team, shaded: Clearings, ranger: u32, to: u8 }

pub type Agenda {
  rangers: List<Clearing>,  // scratch space
  probes: List<Probe> = [],
  pub readonly jobs: List<Job> = [],
  // For each job in turn, where each ranger is and where they might walk to.
  places: List<Clearing> = [],
  walks: List<Clearings> = [],
}

pub fn Agenda.new(ranger_count: Size) -> Agenda { Agenda { rangers: List.filled(ranger_count, 0) } }

pub inline fn Agenda.places_of(self, job: Job) -> [Clearing] {
  @places[job.first_ranger..job.first_ranger + @rangers.size]
}

pub inline fn Agenda.walks_of(self, job: Job) -> [Clearings] {
  @walks[job.first_ranger..job.first_ranger + @rangers.size]
}

// Makes the jobs for `origins[first..end]`. In order of age, this has to be done before the tables
// get the next layer's states, which take a turn longer to reach.
pub simd fn Agenda.fill(
  edit self,
  game: Game,
  shards: [Shard],
  origins: [Origin],
  first: Size,
  end: Size,
  edit effort: Int,
) {
  // Whatever is left out, a plan that was to be found here can still be found.
  claim every rank: Rank {
    if game.order is :least_shaded_first
        and has_task(game, shards, origins, first, end, rank.value) {
      is_known(game, shards, rank.value) or @owes(game, 0, rank.value)
    }
  }

  @jobs.clear()
  @places.clear()
  @walks.clear()
  @probes.clear()
  for i in first..end {
    invariant every rank: Rank {
      if game.order is :least_shaded_first
          and has_task(game, shards, origins, first, i, rank.value) {
        is_known(game, shards, rank.value) or @owes(game, 0, rank.value)
      }
    }

    if origins.get(i + 8) is some(later) {
      shards[shard_of(later.team)].visited.prefetch(later.team)
    }

    origin = origins[i]

    // The starts take many rounds, so by now the tables may have states that are a turn further on.
    can_give_way = game.order is :least_shaded_first or origin.id is not none
    if can_give_way and shards[shard_of(origin.team)].is_beaten(origin) {
      prove every rank: Rank { not is_task(game, shards, origin, rank.value) } by {
        beaten_is_no_task(game, shards, origin, rank.value)
      }

      continue
    }

    @add_job(game, origin, u32(i), can_give_way)
    if @probes.size >= lookup_batch { @drop_redundant_walks(game, shards, edit effort) }
  }

  @drop_redundant_walks(game, shards, edit effort)
  effort += end - first
}

inline fn Agenda.add_job(edit self, game: Game, origin: Origin, index: u32, can_give_way: Bool) {
  proved require @is_consistent()
  claim @is_consistent()
  claim every rank: Rank {
    if (old self).owes(game, 0, rank.value) { @owes(game, 0, rank.value) }
  }

  claim every rank: Rank {
    if game.order is :least_shaded_first and is_promising(game, origin, rank.value) {
      some_start_wins(game, rank.value) or @owes(game, 0, rank.value)
    }
  }

  Game { terrain, numbering, symmetries, .. } = game
  numbering.unpack(origin.team, origin.shaded, edit @rangers)

  // Any other origin is the lowest of its images already.
  if origin.id is none
      and symmetries.size > 1
      and lowest_team(symmetries, numbering, @rangers) < origin.team {
    prove every rank: Rank {
      if is_promising(game, origin, rank.value) { some_start_wins(game, rank.value) }
    } by {
      lower_start_wins(game, origin.team, origin.shaded, rank.value, @rangers)
    }

    return
  }

  var shaded = origin.shaded, savable = terrain.savable(@rangers, shaded)
  if savable == 0 {
    prove every rank: Rank {
      if is_promising(game, origin, rank.value) { some_start_wins(game, rank.value) }
    } by {
      unpacked_rangers_win(game, origin.team, shaded, rank.value + 1, @rangers)
      stuck_state_needs_a_start(game, @rangers, shaded, rank.value + 1)
    }

    return
  }

  // The other order keeps its states trimmed.
  if game.order is :oldest_first {
    shaded = terrain.trim(@rangers, shaded, savable)
    savable &= ~shaded
  }

  kept = if origin.keeps_ground { terrain.held_ground(@rangers, shaded) } else { 0 }
  @jobs.push(Job { origin: index, first_ranger: u32(@places.size), shaded, savable, kept })
  @places.extend(@rangers)
  needed = terrain.spread(savable, ~shaded, terrain.speed)
  add_walks(game, @rangers, needed, can_give_way, edit @walks, edit @probes)
  prove every rank: Rank {
    if (old self).owes(game, 0, rank.value) { @owes(game, 0, rank.value) }
  } by {
    earlier_jobs_remain(game, old self, self, rank.value)
  }

  prove every rank: Rank {
    if game.order is :least_shaded_first and is_promising(game, origin, rank.value) {
      some_start_wins(game, rank.value) or @owes(game, 0, rank.value)
    }
  } by {
    unpacked_rangers_win(game, origin.team, shaded, rank.value + 1, @rangers)
    new_job_is_owed(game, old self, self, needed, rank.value)
  }
}

// Lists each ranger's walks, and the states that would make them redundant. Such a state has to
// have the `needed` clearings unshaded, since the pony could run from those to a savable one.
inline fn add_walks(
  game: Game,
  rangers: [Clearing],
  needed: Clearings,
  can_give_way: Bool,
  edit walks: List<Clearings>,
  edit probes: List<Probe>,
) {
  claim has_walks(game, rangers, needed, rangers.size, old walks, walks)
  claim has_probes(game, rangers, needed, (old walks).size, old probes, probes)

  terrain = game.terrain
  for walker, from in rangers {
    invariant has_walks(game, rangers, needed, walker, old walks, walks)
    invariant has_probes(game, rangers, needed, (old walks).size, old probes, probes)

    var worth_trying = terrain.walks[from]
    var left = if game.numbering.is_by_primes { worth_trying } else { 0 }
    (others, others_see) = if game.numbering.is_by_primes {
      leave_out(terrain, rangers, walker)
    } else {
      (0, 0)
    }

    while left != 0 {
      invariant left & ~terrain.walks[from] == 0 and (left == 0 or game.numbering.is_by_primes)
      invariant is_pruned(terrain, rangers, needed, walker, worth_trying)

      to: Clearing = left.trailing_zeros()
      left &= left - 1
      seen = others_see | terrain.views[to]
      proof moved_ranger(terrain, rangers, walker, to, others_see)
      if needed & ~seen == 0 {
        // The start with that team is as good.
        worth_trying &= ~only(to)
      } else if can_give_way {
        probe = Probe {
          team: others * prime_of(to),
          shaded: terrain.everywhere & ~(needed | seen),
          ranger: u32(walks.size),
          to: u8(to),
        }

        prove is_probe(game, rangers, needed, walker, probe)
        probes.push(probe)
      }
    }

    walks.push(worth_trying)
  }
}

// The product of the other rangers' primes, and what they see.
inline fn leave_out(terrain: Terrain, rangers: [Clearing], walker: Size) -> (Team, Clearings) {
  require walker < rangers.size
  claim result.0 == product(rangers.without(walker))
  claim is_seen_by_others(terrain, rangers, walker, rangers.size, result.1)

  var others = u64(1), others_see = u64(0)
  for i, here in rangers {
    invariant others == product(rangers.without(walker)[..if i > walker { i - 1 } else { i }])

    others *= if i == walker { 1 } else { prime_of(here) }
    others_see |= if i == walker { 0 } else { terrain.views[here] }
  }

  (others, others_see)
}

inline fn Agenda.drop_redundant_walks(edit self, game: Game, shards: [Shard], edit effort: Int) {
  proved require @is_consistent()
  claim @is_consistent()
  claim every rank: Rank {
    if (old self).owes(game, 0, rank.value) {
      is_known(game, shards, rank.value) or @owes(game, 0, rank.value)
    }
  }

  for probe in @probes { shards[shard_of(probe.team)].visited.prefetch(probe.team) }
  var misses = 0
  for probe in @probes {
    invariant only_lacks_covered(shards, @probes, old @walks, @walks)

    is_covered =
      shards[shard_of(probe.team)].visited.covers_counting(probe.team, probe.shaded, edit misses)
    prove if is_covered { is_found(shards, probe) }
    @walks[probe.ranger] &= ~(u64(is_covered) << probe.to)
  }

  effort += @probes.size + misses / misses_per_effort
  @probes.clear()
  prove every rank: Rank {
    if (old self).owes(game, 0, rank.value) {
      is_known(game, shards, rank.value) or @owes(game, 0, rank.value)
    }
  } by {
    covered_walks_are_not_missed(game, shards, old self, self, rank.value)
  }
}
