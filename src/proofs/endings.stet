// Why every turn is some moves of the blockers, joined to one of the endings.
part of successors

// The indexes of the rangers who are blockers, and of those who are in the endings.
spec data Division { blockers: List<Int>, others: List<Int> }

spec fn pick(moves: [Move], indexes: [Int]) -> [Move] {
  indexes.map(i => moves.get(i) else Move { from: 0, to: 0 })
}

// This is true once the first `count` rangers have been divided.
spec fn Successors.is_divided(
  self,
  terrain: Terrain,
  numbering: Numbering,
  rangers: [Clearing],
  walks: [Clearings],
  shaded: Clearings,
  corridors: Clearings,
  count: Int,
) -> Bool {
  (chosen, others) = (@division.blockers, @division.others)
  count <= rangers.size
    and is_permutation(chosen + others, range_list(0, count))
    and @blockers.size == chosen.size
    and (every j, i in chosen {
      0 <= i < min(count, walks.size)
        and @blockers[j].from == rangers[i]
        and @blockers[j].walks == walks[i]
        and (j == 0 or chosen[j - 1] < i)
    })
    and (every c in 0..max_clearings {
      has_bit(@posts, c) == any blocker in @blockers { blocker.from == c }
    })
    and (every i in others {
      0 <= i < count
        and numbering.is_by_primes
        and is_alone(rangers, i)
        and terrain.views[rangers[i]] & corridors == 0
    })
    and @has_sound_endings()
    and has_all_endings(terrain, shaded, @endings[..@ending_count], rangers, walks, others)
}

spec fn is_alone(rangers: [Clearing], i: Int) -> Bool {
  0 <= i < rangers.size
    and (i == 0 or rangers[i - 1] != rangers[i])
    and (i + 1 == rangers.size or rangers[i + 1] != rangers[i])
}

// One move for each ranger, in the rangers' order.
spec fn is_aligned(rangers: [Clearing], walks: [Clearings], moves: [Move]) -> Bool {
  moves.size == rangers.size and walks.size == rangers.size and every i, move in moves {
    move.from == rangers[i] and (move.to == move.from or has_bit(walks[i], move.to))
  }
}

spec fn has_all_endings(
  terrain: Terrain,
  shaded: Clearings,
  endings: [Ending],
  rangers: [Clearing],
  walks: [Clearings],
  others: [Int],
) -> Bool {
  opaque

  every turn: Moves {
    if is_aligned(rangers, walks, turn.moves) {
      has_ending(terrain, shaded, endings, pick(turn.moves, others))
    }
  }
}

spec fn has_ending(terrain: Terrain, shaded: Clearings, endings: [Ending], moves: [Move]) -> Bool {
  any ending in endings { sums_up(terrain, shaded, ending, moves) }
}

spec fn sums_up(terrain: Terrain, shaded: Clearings, ending: Ending, moves: [Move]) -> Bool {
  ending.team == product(ends(moves))
    and (every c in 0..max_clearings {
      has_bit(ending.seen, c) == terrain.is_in_sight(ends(moves), c)
    })
    and every move in moves {
      if saves(terrain, shaded, move) { has_bit(ending.saved, move.from) }
    }
}

spec fn saves(terrain: Terrain, shaded: Clearings, move: Move) -> Bool {
  trails = terrain.trails[move.from]
  move.to != move.from
    and trails & shaded == u64(1) << move.to
    and (terrain.speed == 1 or trails & shaded == trails)
}

spec fn is_joined(a: Ending, b: Ending, joined: Ending) -> Bool {
  joined.team == a.team * b.team
    and joined.seen == a.seen | b.seen
    and joined.saved == a.saved | b.saved
}

spec fn extends(
  terrain: Terrain,
  shaded: Clearings,
  earlier: Ending,
  ending: Ending,
  move: Move,
) -> Bool {
  ending.team == earlier.team * prime(move.to)
    and ending.seen == earlier.seen | terrain.views[move.to]
    and earlier.saved & ~ending.saved == 0
    and if saves(terrain, shaded, move) { has_bit(ending.saved, move.from) }
}

spec fn extends_all(
  terrain: Terrain,
  shaded: Clearings,
  earlier: [Ending],
  endings: [Ending],
  here: Clearing,
  choices: Clearings,
) -> Bool {
  every to in 0..max_clearings {
    every before in earlier {
      if has_bit(choices, to) {
        any ending in endings {
          extends(terrain, shaded, before, ending, Move { from: here, to })
        }
      }
    }
  }
}

proof fn longer_moves_have_an_ending(
  terrain: Terrain,
  shaded: Clearings,
  earlier: [Ending],
  endings: [Ending],
  rangers: [Clearing],
  walks: [Clearings],
  others: [Int],
  i: Int,
) {
  require has_all_endings(terrain, shaded, earlier, rangers, walks, others),
    0 <= i < min(rangers.size, walks.size)
  require extends_all(terrain, shaded, earlier, endings, rangers[i], walks[i] | only(rangers[i]))
  claim has_all_endings(terrain, shaded, endings, rangers, walks, others + [i])

  prove every turn: Moves {
    if is_aligned(rangers, walks, turn.moves) {
      has_ending(terrain, shaded, endings, pick(turn.moves, others + [i]))
    }
  } by {
    (picked, move) = (pick(turn.moves, others), turn.moves[i])
    prove every before in earlier {
      if sums_up(terrain, shaded, before, picked) {
        has_ending(terrain, shaded, endings, picked + [move])
      }
    } by {
      prove any ending in endings {
        extends(terrain, shaded, before, ending, Move { from: rangers[i], to: move.to })
      }

      prove every ending in endings {
        if extends(terrain, shaded, before, ending, move) {
          sums_up(terrain, shaded, ending, picked + [move])
        }
      } by {
        longer_ending_sums_up(terrain, shaded, before, ending, picked, move)
      }
    }
  }
}

proof fn longer_ending_sums_up(
  terrain: Terrain,
  shaded: Clearings,
  earlier: Ending,
  ending: Ending,
  moves: [Move],
  move: Move,
) {
  require sums_up(terrain, shaded, earlier, moves), extends(terrain, shaded, earlier, ending, move)
  claim sums_up(terrain, shaded, ending, moves + [move])

  prove ends(moves + [move]) == ends(moves) + [move.to]
}

// Puts the moves in the rangers' order, and those from one clearing in the odometer's.
spec fn aligned(moves: [Move]) -> [Move] {
  opaque

  claim is_permutation(result, moves) and result.size == moves.size
  claim every j in 0..result.size {
    every i in 0..j {
      result[i].from < result[j].from
        or (result[i].from == result[j].from
          and place_in_order(result[j]) <= place_in_order(result[i]))
    }
  }

  ordering.in_order_by(moves, move => 128 * move.from - place_in_order(move))
}

proof fn aligned_moves_fit(
  terrain: Terrain,
  rangers: [Clearing],
  walks: [Clearings],
  moves: [Move],
) {
  require can_move(terrain, rangers, moves), is_rising(rangers), keeps_to(rangers, walks, moves)
  claim is_aligned(rangers, walks, aligned(moves))

  ordering.only_one_order(beginnings(aligned(moves)), rangers)
}

spec fn Successors.is_begun(
  self,
  terrain: Terrain,
  numbering: Numbering,
  rangers: [Clearing],
  walks: [Clearings],
  savable: Clearings,
  corridors: Clearings,
) -> Bool {
  not @is_done
    and @is_divided(terrain, numbering, rangers, walks, @shaded, corridors, rangers.size)
    and (every c in 0..max_clearings {
      if is_in_corridor(terrain, @shaded, savable, c) { has_bit(corridors, c) }
    })
    and (every c in 0..max_clearings {
      if terrain.speed > 0 and has_bit(@after_first_trail, c) {
        is_near(terrain.trails, @shaded, c) and not has_bit(@posts, c)
      }
    })
    and every i in 0..@blockers.size { is_restarted(@blockers, i) }
}

proof fn every_turn_is_ahead(
  successors: Successors,
  terrain: Terrain,
  numbering: Numbering,
  rangers: [Clearing],
  walks: [Clearings],
  savable: Clearings,
  corridors: Clearings,
  moves: [Move],
) {
  spec shaded = successors.shaded

  require successors.is_begun(terrain, numbering, rangers, walks, savable, corridors)
  require is_rising(rangers),
    is_state(terrain, rangers, shaded),
    saves_only(terrain, rangers, shaded, savable)
  require is_wanted(terrain, rangers, walks, shaded, moves)

  claim successors.will_reach(
    terrain,
    numbering,
    numbering.number(ends(moves)),
    after(terrain, moves, shaded),
  )

  (sorted, division) = (Moves { moves: aligned(moves) }, successors.division)
  (blocking, others) =
    (Moves { moves: pick(sorted.moves, division.blockers) }, pick(sorted.moves, division.others))
  endings = successors.endings[..successors.ending_count]
  aligned_moves_fit(terrain, rangers, walks, moves)
  picks_share_out(moves, division)
  restarted_is_behind(successors.blockers, blocking.moves)
  prove successors.is_set_up(terrain) by { posts_are_unshaded(terrain, rangers, shaded) }
  prove numbering.is_by_primes or others.size == 0 by {
    if others.size > 0 { prove 0 <= division.others[0] }
  }

  prove every e in 0..endings.size {
    if sums_up(terrain, shaded, endings[e], others) {
      successors.ends_in(
        terrain,
        numbering,
        blocking.moves,
        numbering.number(ends(moves)),
        after(terrain, moves, shaded),
      )
    }
  } by {
    teams_multiply(numbering, moves, blocking.moves, others)
    ending_completes_turn(
      terrain,
      rangers,
      shaded,
      savable,
      corridors,
      moves,
      blocking.moves,
      others,
      endings[e],
    )
  }
}

proof fn posts_are_unshaded(terrain: Terrain, rangers: [Clearing], shaded: Clearings) {
  require is_state(terrain, rangers, shaded)
  claim every here in rangers { not has_bit(shaded, here) }
}

proof fn restarted_is_behind(blockers: [Blocker], moves: [Move]) {
  require is_choice(blockers, moves), every i in 0..blockers.size { is_restarted(blockers, i) }
  claim is_ahead(blockers, moves)
}

proof fn picks_share_out(moves: [Move], division: Division) {
  require is_permutation(division.blockers + division.others, range_list(0, moves.size))
  claim is_permutation(
    pick(aligned(moves), division.blockers) + pick(aligned(moves), division.others),
    moves,
  )

  (sorted, indexes) = (aligned(moves), division.blockers + division.others)
  prove pick(sorted, range_list(0, moves.size)) == sorted
}

proof fn teams_multiply(numbering: Numbering, moves: [Move], blocking: [Move], others: [Move]) {
  require is_permutation(blocking + others, moves), numbering.is_by_primes or others.size == 0
  claim numbering.number(ends(moves)) == numbering.number(ends(blocking)) * product(ends(others))

  prove ends(blocking + others) == ends(blocking) + ends(others)

  order_is_ignored(numbering, ends(blocking + others), ends(moves))
  product_of_join(ends(blocking), ends(others))
}

// Each of the others has a clearing to themselves, and sees none of the corridors from it.
spec fn are_apart(terrain: Terrain, corridors: Clearings, moves: [Move], others: [Move]) -> Bool {
  every other in others {
    terrain.views[other.from] & corridors == 0 and every move in moves {
      if move.from == other.from { move == other }
    }
  }
}
