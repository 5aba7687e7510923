// Why a ranger who isn't a blocker changes nothing for the pony, apart from what their ending says.
part of successors

// The pony could run through this clearing, over unshaded ground, on its way to a savable one.
spec fn is_in_corridor(
  terrain: Terrain,
  shaded: Clearings,
  savable: Clearings,
  c: Clearing,
) -> Bool {
  clear = terrain.everywhere & ~shaded
  terrain.speed >= 2
    and terrain.spreads_to(savable, clear, terrain.speed - 1, c)
    and terrain.spreads_to(shaded, clear, terrain.speed, c)
    and terrain.trails[c] & clear != 0
}

// Every move is a blocker's or one of the others', who keep away from the corridors.
spec fn is_split(
  terrain: Terrain,
  rangers: [Clearing],
  shaded: Clearings,
  savable: Clearings,
  corridors: Clearings,
  moves: [Move],
  blocking: [Move],
  others: [Move],
) -> Bool {
  is_state(terrain, rangers, shaded)
    and (every move in moves {
      rangers.has(move.from) and (blocking.has(move) or others.has(move))
    })
    and are_apart(terrain, corridors, moves, others)
    and every c in 0..max_clearings {
      if is_in_corridor(terrain, shaded, savable, c) { has_bit(corridors, c) }
    }
}

proof fn ending_completes_turn(
  terrain: Terrain,
  rangers: [Clearing],
  shaded: Clearings,
  savable: Clearings,
  corridors: Clearings,
  moves: [Move],
  blocking: [Move],
  others: [Move],
  ending: Ending,
) {
  require is_state(terrain, rangers, shaded),
    saves_only(terrain, rangers, shaded, savable),
    can_move(terrain, rangers, moves)
  require is_permutation(blocking + others, moves),
    are_apart(terrain, corridors, moves, others),
    sums_up(terrain, shaded, ending, others)
  require every c in 0..max_clearings {
    if is_in_corridor(terrain, shaded, savable, c) { has_bit(corridors, c) }
  }

  claim after(terrain, blocking, shaded)
      & ~(ending.seen | ending.saved)
      & ~after(terrain, moves, shaded)
    == 0
  claim hidden(terrain, ends(blocking)) & ~ending.seen == hidden(terrain, ends(moves))
  claim after(terrain, moves, shaded) & ~hidden(terrain, ends(moves)) == 0

  chase.moves_stay_on_map(terrain, rangers, moves)
  chase.turn_leaves_a_state(terrain, moves, shaded)
  chase.unsavable_is_shaded(terrain, rangers, shaded, savable, moves)
  sights_add_up(terrain, moves, blocking, others)
  prove every c in 0..max_clearings {
    if has_bit(savable, c)
        and has_bit(after(terrain, blocking, shaded), c)
        and not has_bit(ending.seen | ending.saved, c) {
      can_reach(terrain, moves, shaded, terrain.speed, c)
    }
  } by {
    savable_is_reached(
      terrain, rangers, shaded, savable, corridors, moves, blocking, others, terrain.speed, c,
    )
  }
}

proof fn sights_add_up(terrain: Terrain, moves: [Move], blocking: [Move], others: [Move]) {
  require is_permutation(blocking + others, moves)
  claim every move in moves { blocking.has(move) or others.has(move) }
  claim every c in 0..max_clearings {
    terrain.is_in_sight(ends(moves), c)
      == (terrain.is_in_sight(ends(blocking), c) or terrain.is_in_sight(ends(others), c))
  }

  permutation_map(blocking + others, moves, move => move.to)
  prove ends(blocking + others) == ends(blocking) + ends(others)
}

// The last trail of a run that gets past the blockers.
proof fn savable_is_reached(
  terrain: Terrain,
  rangers: [Clearing],
  shaded: Clearings,
  savable: Clearings,
  corridors: Clearings,
  moves: [Move],
  blocking: [Move],
  others: [Move],
  trails: Int,
  to: Clearing,
) {
  require is_split(terrain, rangers, shaded, savable, corridors, moves, blocking, others),
    0 <= trails <= terrain.speed
  require has_bit(savable, to),
    can_reach(terrain, blocking, shaded, trails, to),
    not terrain.is_in_sight(ends(moves), to)
  require every other in others {
    if other.from == to { not saves(terrain, shaded, other) }
  }

  claim can_reach(terrain, moves, shaded, trails, to)
  decreases trails

  chase.reach_grows(terrain, moves, shaded, 0, trails)
  if has_bit(shaded, to) { return }
  if can_reach(terrain, blocking, shaded, trails - 1, to) {
    savable_is_reached(
      terrain,
      rangers,
      shaded,
      savable,
      corridors,
      moves,
      blocking,
      others,
      trails - 1,
      to,
    )
    return
  }

  prove not is_watched(terrain, moves, to)
  prove every from in 0..max_clearings {
    if can_reach(terrain, blocking, shaded, trails - 1, from)
        and can_run(terrain, blocking, from, to) {
      can_reach(terrain, moves, shaded, trails, to)
    }
  } by {
    clear = terrain.everywhere & ~shaded
    prove has_bit(terrain.trails[to], from)
      and has_bit(clear, to)
      and terrain.spreads_to(savable, clear, 0, to)
    spread_grows(terrain, savable, clear, 0, terrain.speed - trails)
    run_is_unblocked(
      terrain,
      rangers,
      shaded,
      savable,
      corridors,
      moves,
      blocking,
      others,
      trails - 1,
      from,
      to,
    )
    if is_walked(moves, from, to) {
      run_spreads(terrain, blocking, shaded, trails, to)
      leaver_is_followed(
        terrain, rangers, shaded, savable, corridors, moves, blocking, others, trails, from, to,
      )
    }
  }
}

// One of the others leaves `to` by the pony's trail without saving it, so there's another way in.
proof fn leaver_is_followed(
  terrain: Terrain,
  rangers: [Clearing],
  shaded: Clearings,
  savable: Clearings,
  corridors: Clearings,
  moves: [Move],
  blocking: [Move],
  others: [Move],
  trails: Int,
  from: Clearing,
  to: Clearing,
) {
  require is_split(terrain, rangers, shaded, savable, corridors, moves, blocking, others),
    1 <= trails <= terrain.speed
  require has_bit(savable, to),
    has_bit(terrain.trails[to], from),
    not is_watched(terrain, moves, to)
  require terrain.spreads_to(shaded, terrain.everywhere & ~shaded, terrain.speed, to)
  require others.has(Move { from: to, to: from }),
    not saves(terrain, shaded, Move { from: to, to: from })
  require has_bit(shaded, from) or trails > 1
  claim can_reach(terrain, moves, shaded, trails, to)

  (clear, ways_in) = (terrain.everywhere & ~shaded, terrain.trails[to] & shaded)
  spread_grows(terrain, savable, clear, 0, terrain.speed - 1)
  prove not has_bit(corridors, to)
  prove terrain.speed == 1 or terrain.trails[to] & clear == 0
  prove terrain.speed == 1 or ways_in == terrain.trails[to]
  prove has_bit(ways_in, from) and ways_in != u64(1) << from
  other = another_clearing(ways_in, from)
  posts_are_unshaded(terrain, rangers, shaded)
  prove can_run(terrain, moves, other, to)
  chase.reach_grows(terrain, moves, shaded, 0, trails - 1)
}

spec fn another_clearing(clearings: Clearings, one: Clearing) -> Clearing {
  opaque

  require has_bit(clearings, one), clearings != u64(1) << one
  claim result != one and has_bit(clearings, result)

  prove clearings & ~(u64(1) << one) != 0 by bits

  (clearings & ~(u64(1) << one)).trailing_zeros()
}

// The earlier part of such a run, which ends in `at` and goes on to `next`.
proof fn run_is_unblocked(
  terrain: Terrain,
  rangers: [Clearing],
  shaded: Clearings,
  savable: Clearings,
  corridors: Clearings,
  moves: [Move],
  blocking: [Move],
  others: [Move],
  trails: Int,
  at: Clearing,
  next: Clearing,
) {
  spec clear = terrain.everywhere & ~shaded

  require is_split(terrain, rangers, shaded, savable, corridors, moves, blocking, others),
    0 <= trails < terrain.speed
  require can_reach(terrain, blocking, shaded, trails, at),
    has_bit(terrain.trails[at], next),
    has_bit(clear, next)
  require terrain.spreads_to(savable, clear, terrain.speed - trails - 1, next)

  claim can_reach(terrain, moves, shaded, trails, at) and is_unseen_by(terrain, moves, others, at)

  decreases trails

  chase.reach_grows(terrain, moves, shaded, 0, trails)
  if has_bit(shaded, at) { return }
  prove has_bit(terrain.trails[next], at)
    and terrain.spreads_to(savable, clear, terrain.speed - trails, at)
  spread_grows(terrain, savable, clear, terrain.speed - trails, terrain.speed - 1)
  run_spreads(terrain, blocking, shaded, trails, at)
  prove is_unseen_by(terrain, moves, others, at)
  if can_reach(terrain, blocking, shaded, trails - 1, at) {
    run_is_unblocked(
      terrain,
      rangers,
      shaded,
      savable,
      corridors,
      moves,
      blocking,
      others,
      trails - 1,
      at,
      next,
    )
    return
  }

  prove every from in 0..max_clearings {
    if can_reach(terrain, blocking, shaded, trails - 1, from)
        and can_run(terrain, blocking, from, at) {
      can_reach(terrain, moves, shaded, trails, at)
    }
  } by {
    run_is_unblocked(
      terrain,
      rangers,
      shaded,
      savable,
      corridors,
      moves,
      blocking,
      others,
      trails - 1,
      from,
      at,
    )
    prove can_run(terrain, moves, from, at)
  }
}

spec fn is_unseen_by(terrain: Terrain, moves: [Move], others: [Move], c: Clearing) -> Bool {
  every move in moves {
    if others.has(move) { not has_bit(terrain.views[move.from], c) }
  }
}

proof fn run_spreads(
  terrain: Terrain,
  moves: [Move],
  shaded: Clearings,
  trails: Int,
  to: Clearing,
) {
  require can_reach(terrain, moves, shaded, trails, to), trails <= terrain.speed
  claim terrain.spreads_to(shaded, terrain.everywhere & ~shaded, terrain.speed, to)

  reach_spreads(terrain, moves, shaded, trails)
  spread_grows(terrain, shaded, terrain.everywhere & ~shaded, trails, terrain.speed)
}

proof fn reach_spreads(terrain: Terrain, moves: [Move], shaded: Clearings, trails: Int) {
  claim every c in 0..max_clearings {
    if can_reach(terrain, moves, shaded, trails, c) {
      terrain.spreads_to(shaded, terrain.everywhere & ~shaded, trails, c)
    }
  }

  decreases trails

  if trails > 0 {
    reach_spreads(terrain, moves, shaded, trails - 1)
    spread_grows(terrain, shaded, terrain.everywhere & ~shaded, 0, trails)
  }
}
