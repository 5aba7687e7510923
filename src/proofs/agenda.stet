// What an agenda still has to do, and why the origins and walks that it leaves out aren't missed.
part of agenda

import ../visited

// Trying all of this origin's turns leads to a state of at most this rank.
pub spec fn is_promising(game: Game, origin: Origin, rank: Int) -> Bool {
  not origin.keeps_ground
    and origin.shaded != 0
    and wins(game, origin.team, origin.shaded, rank + 1)
    and (origin.id is not none or is_start_state(game, origin.team, origin.shaded))
}

// The same, and no other state has taken its place.
pub spec fn is_task(game: Game, shards: [Shard], origin: Origin, rank: Int) -> Bool {
  is_promising(game, origin, rank)
    and if origin.id is none {
      not some_kept_state_wins(game, shards, rank + 1)
    } else {
      is_kept(shards, origin.team, origin.shaded)
    }
}

pub spec fn has_task(
  game: Game,
  shards: [Shard],
  origins: [Origin],
  first: Int,
  end: Int,
  rank: Int,
) -> Bool {
  any i in max(first, 0)..min(end, origins.size) { is_task(game, shards, origins[i], rank) }
}

// One of the jobs from `first` on has a turn that leads to a state of at most this rank.
pub spec fn Agenda.owes(self, game: Game, first: Int, rank: Int) -> Bool {
  opaque

  any j in max(first, 0)..@jobs.size {
    any turn: Moves { @has_turn(game, @jobs[j], rank, turn.moves) }
  }
}

pub spec fn Agenda.has_turn(self, game: Game, job: Job, rank: Int, moves: [Move]) -> Bool {
  (first, end) = (Int(job.first_ranger), job.first_ranger + @rangers.size)
  job.kept == 0
    and end <= min(@places.size, @walks.size)
    and is_good_turn(game, @places[first..end], job, rank, moves)
    and keeps_to(@places[first..end], @walks[first..end], moves)
    // If a probe drops one of the turn's walks, it has found a state that's good enough.
    and every probe in @probes {
      if first <= probe.ranger < end and takes(moves, @places[probe.ranger], probe.to) {
        wins(game, probe.team, probe.shaded, rank)
      }
    }
}

spec fn is_good_turn(game: Game, rangers: [Clearing], job: Job, rank: Int, moves: [Move]) -> Bool {
  is_rising(rangers)
    and saves_only(game.terrain, rangers, job.shaded, job.savable)
    and leads_down(game, rangers, job.shaded, rank, moves)
}

spec fn takes(moves: [Move], from: Int, to: Int) -> Bool {
  from != to and any move in moves { move.from == from and move.to == to }
}

spec fn Agenda.is_consistent(self) -> Bool {
  @places.size == @walks.size and every probe in @probes { probe.ranger < @walks.size }
}

proof fn beaten_is_no_task(game: Game, shards: [Shard], origin: Origin, rank: Int) {
  require home_of(origin.team) < shards.size
  require origin.shaded == visited.no_mask
    or if origin.id is none {
      shards[home_of(origin.team)].visited.holds_part_of(origin.team, origin.shaded)
    } else {
      not is_kept(shards, origin.team, origin.shaded)
    }

  claim not is_task(game, shards, origin, rank)

  if is_promising(game, origin, rank) {
    if origin.id is none {
      covered_winner_is_kept(game, shards, origin.team, origin.shaded, rank + 1)
    }
  }
}

spec fn is_seen_by_others(
  terrain: Terrain,
  rangers: [Clearing],
  walker: Int,
  count: Int,
  seen: Clearings,
) -> Bool {
  every c in 0..max_clearings {
    has_bit(seen, c) == any i in 0..min(count, rangers.size) {
      i != walker and has_bit(terrain.views[rangers[i]], c)
    }
  }
}

proof fn moved_ranger(
  terrain: Terrain,
  rangers: [Clearing],
  walker: Int,
  to: Clearing,
  others_see: Clearings,
) {
  require 0 <= walker < rangers.size,
    is_seen_by_others(terrain, rangers, walker, rangers.size, others_see)
  claim hidden(terrain, rangers.with_item_at(walker, to))
    == terrain.everywhere & ~(others_see | terrain.views[to])
  claim product(rangers.with_item_at(walker, to)) == product(rangers.without(walker)) * prime(to)

  moved = rangers.with_item_at(walker, to)
  product_without(moved, walker)

  prove every c in 0..max_clearings {
    terrain.is_in_sight(moved, c) == (has_bit(others_see, c) or has_bit(terrain.views[to], c))
  }
}

// A walk is only left out if a start at its far end has none of the needed clearings shaded.
spec fn is_pruned(
  terrain: Terrain,
  rangers: [Clearing],
  needed: Clearings,
  walker: Int,
  walks: Clearings,
) -> Bool {
  0 <= walker < rangers.size and every to in 0..max_clearings {
    if has_bit(terrain.walks[rangers[walker]], to) and not has_bit(walks, to) {
      hidden(terrain, rangers.with_item_at(walker, to)) & needed == 0
    }
  }
}

spec fn is_probe(
  game: Game,
  rangers: [Clearing],
  needed: Clearings,
  walker: Int,
  probe: Probe,
) -> Bool {
  0 <= walker < rangers.size
    and probe.to < max_clearings
    and probe.team == game.numbering.number(rangers.with_item_at(walker, probe.to))
    and probe.shaded == hidden(game.terrain, rangers.with_item_at(walker, probe.to)) & ~needed
}

spec fn has_walks(
  game: Game,
  rangers: [Clearing],
  needed: Clearings,
  count: Int,
  earlier: [Clearings],
  walks: [Clearings],
) -> Bool {
  count >= 0
    and walks.size == earlier.size + count
    and (every i in 0..earlier.size { walks[i] == earlier[i] })
    and every i in 0..count {
      is_pruned(game.terrain, rangers, needed, i, walks[earlier.size + i])
    }
}

spec fn has_probes(
  game: Game,
  rangers: [Clearing],
  needed: Clearings,
  first: Int,
  earlier: [Probe],
  probes: [Probe],
) -> Bool {
  earlier.size <= probes.size
    and (every i in 0..earlier.size { probes[i] == earlier[i] })
    and every i in earlier.size..probes.size {
      is_probe(game, rangers, needed, probes[i].ranger - first, probes[i])
    }
}

proof fn earlier_jobs_remain(game: Game, earlier: Agenda, agenda: Agenda, rank: Int) {
  require earlier.owes(game, 0, rank),
    earlier.jobs.is_prefix_of(agenda.jobs),
    earlier.rangers.size == agenda.rangers.size
  require earlier.places.is_prefix_of(agenda.places), earlier.walks.is_prefix_of(agenda.walks)
  require every probe in agenda.probes {
    probe.ranger >= earlier.walks.size or earlier.probes.has(probe)
  }

  claim agenda.owes(game, 0, rank)

  prove every j, job in earlier.jobs {
    every turn: Moves {
      if earlier.has_turn(game, job, rank, turn.moves) {
        agenda.has_turn(game, agenda.jobs[j], rank, turn.moves)
      }
    }
  }
}

proof fn new_job_is_owed(
  game: Game,
  earlier: Agenda,
  agenda: Agenda,
  needed: Clearings,
  rank: Int,
) {
  require agenda.jobs.size > 0

  spec job = agenda.jobs[agenda.jobs.size - 1]
  spec rangers = agenda.rangers

  require earlier.is_consistent(),
    job.first_ranger == earlier.places.size,
    agenda.places == earlier.places + rangers
  require has_walks(game, rangers, needed, rangers.size, earlier.walks, agenda.walks)
  require has_probes(game, rangers, needed, earlier.walks.size, earlier.probes, agenda.probes)
  require job.kept == 0,
    job.shaded != 0,
    is_rising(rangers),
    rangers_win(game, rangers, job.shaded, rank + 1)
  require saves_only(game.terrain, rangers, job.shaded, job.savable),
    game.terrain.is_needed(job.shaded, job.savable, needed)

  claim some_start_wins(game, rank) or agenda.owes(game, 0, rank)

  (first, end) = (Int(job.first_ranger), job.first_ranger + rangers.size)
  if some_start_wins(game, rank) { return }
  winner_has_a_turn(game, rangers, job.shaded, rank)
  prove every turn: Moves {
    if leads_down(game, rangers, job.shaded, rank, turn.moves) {
      agenda.has_turn(game, job, rank, turn.moves)
    }
  } by {
    turn_keeps_to_walks(game, rangers, job, needed, agenda.walks[first..end], rank, turn.moves)
    prove every probe in agenda.probes {
      if first <= probe.ranger < end and takes(turn.moves, agenda.places[probe.ranger], probe.to) {
        wins(game, probe.team, probe.shaded, rank)
      }
    } by {
      staying_does_as_well(
        game,
        rangers,
        job,
        needed,
        rank,
        turn.moves,
        probe.ranger - first,
        probe.to,
      )
    }
  }
}

proof fn turn_keeps_to_walks(
  game: Game,
  rangers: [Clearing],
  job: Job,
  needed: Clearings,
  walks: [Clearings],
  rank: Int,
  moves: [Move],
) {
  require is_good_turn(game, rangers, job, rank, moves),
    game.terrain.is_needed(job.shaded, job.savable, needed)
  require walks.size == rangers.size,
    every i in 0..walks.size { is_pruned(game.terrain, rangers, needed, i, walks[i]) }
  require not some_start_wins(game, rank)
  claim keeps_to(rangers, walks, moves)

  prove every i in 0..rangers.size {
    every move in moves {
      if move.from == rangers[i] and move.to != move.from { has_bit(walks[i], move.to) }
    }
  } by {
    staying_does_as_well(game, rangers, job, needed, rank, moves, i, move.to)
  }
}

// The reason that a walk can be skipped. With the ranger already at its far end and the needed
// clearings unshaded, the same turn does as well with one walk fewer.
proof fn staying_does_as_well(
  game: Game,
  rangers: [Clearing],
  job: Job,
  needed: Clearings,
  rank: Int,
  moves: [Move],
  walker: Int,
  to: Clearing,
) {
  require is_good_turn(game, rangers, job, rank, moves),
    game.terrain.is_needed(job.shaded, job.savable, needed)
  require 0 <= walker < rangers.size, takes(moves, rangers[walker], to)

  spec moved = rangers.with_item_at(walker, to)
  spec shaded = hidden(game.terrain, moved) & ~needed
  claim wins(game, game.numbering.number(moved), shaded, rank)
  claim if hidden(game.terrain, moved) & needed == 0 { some_start_wins(game, rank) }

  (terrain, team) = (game.terrain, game.numbering.number(rangers))
  at = moves.find_where(move => move.from == rangers[walker] and move.to == to) else 0
  (stayed, cost) = (moves.with_item_at(at, Move { from: to, to }), allowance(team, rank + 1))
  chase.moves_stay_on_map(terrain, rangers, moves)
  staying_is_a_move(terrain, rangers, moves, walker, at)
  prove moved[walker] == to and not has_bit(shaded, to)
  staying_blocks_more(terrain, moves, at, shaded, terrain.speed)
  needless_pony_adds_nothing(terrain, rangers, moves, job.shaded, job.savable, needed, shaded)
  chase.less_after(
    terrain,
    moves,
    after(terrain, moves, job.shaded),
    after(terrain, stayed, shaded),
    cost,
  )
  chase.opening_catches(terrain, moved, shaded, cost - 1, stayed)
  cheaper_rangers_win(game, moved, shaded, cost - 1, team, rank)
  team_wins(game, moved, shaded, rank)
}

proof fn staying_is_a_move(
  terrain: Terrain,
  rangers: [Clearing],
  moves: [Move],
  walker: Int,
  at: Int,
) {
  require can_move(terrain, rangers, moves), 0 <= walker < rangers.size, 0 <= at < moves.size
  require moves[at].from == rangers[walker], moves[at].from != moves[at].to

  spec stayed = moves.with_item_at(at, Move { from: moves[at].to, to: moves[at].to })
  claim can_move(terrain, rangers.with_item_at(walker, moves[at].to), stayed)
  claim ends(stayed) == ends(moves) and cost_of(stayed) == cost_of(moves) - 1
}

proof fn staying_blocks_more(
  terrain: Terrain,
  moves: [Move],
  at: Int,
  shaded: Clearings,
  trails: Int,
) {
  require 0 <= at < moves.size, moves[at].from != moves[at].to, not has_bit(shaded, moves[at].to)

  spec stayed = moves.with_item_at(at, Move { from: moves[at].to, to: moves[at].to })
  claim every c in 0..max_clearings {
    if can_reach(terrain, stayed, shaded, trails, c) {
      c != moves[at].to and can_reach(terrain, moves, shaded, trails, c)
    }
  }

  decreases trails

  if trails > 0 { staying_blocks_more(terrain, moves, at, shaded, trails - 1) }
}

spec fn is_found(shards: [Shard], probe: Probe) -> Bool {
  home_of(probe.team) < shards.size
    and (probe.shaded == visited.no_mask
      or shards[home_of(probe.team)].visited.holds_part_of(probe.team, probe.shaded))
}

spec fn only_lacks_covered(
  shards: [Shard],
  probes: [Probe],
  earlier: [Clearings],
  walks: [Clearings],
) -> Bool {
  walks.size == earlier.size and every i in 0..walks.size {
    every to in 0..max_clearings {
      if has_bit(earlier[i], to) and not has_bit(walks[i], to) {
        any probe in probes {
          probe.ranger == i and probe.to == to and is_found(shards, probe)
        }
      }
    }
  }
}

proof fn covered_walks_are_not_missed(
  game: Game,
  shards: [Shard],
  earlier: Agenda,
  agenda: Agenda,
  rank: Int,
) {
  require agenda == Agenda { ..earlier, walks: agenda.walks, probes: [] }
  require earlier.owes(game, 0, rank),
    only_lacks_covered(shards, earlier.probes, earlier.walks, agenda.walks)
  claim is_known(game, shards, rank) or agenda.owes(game, 0, rank)

  if is_known(game, shards, rank) { return }
  prove every probe in earlier.probes {
    not is_found(shards, probe) or not wins(game, probe.team, probe.shaded, rank)
  } by {
    covered_winner_is_kept(game, shards, probe.team, probe.shaded, rank)
  }

  unfold earlier.owes(game, 0, rank)
  prove every job in agenda.jobs {
    every turn: Moves {
      if earlier.has_turn(game, job, rank, turn.moves) {
        agenda.has_turn(game, job, rank, turn.moves)
      }
    }
  }

  unfold agenda.owes(game, 0, rank)
}
