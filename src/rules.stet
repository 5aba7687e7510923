// One turn of the game. The spec functions are its rules, and the code is proved to follow them.
import ./park { Clearing, Clearings, Park, has, max_clearings, only, union, without }

// One ranger's part in a turn. A ranger who stays has the same clearing at both ends.
pub data Move { from: Clearing, to: Clearing }

// A ranger ends the turn in this clearing, or in sight of it.
pub spec fn is_seen(park: Park, moves: [Move], clearing: Int) -> Bool {
  any move in moves { sees(park, move.to, clearing) }
}

// A ranger spends the whole turn in this clearing, or in sight of it.
pub spec fn is_watched(park: Park, moves: [Move], clearing: Int) -> Bool {
  any move in moves { move.from == move.to and sees(park, move.to, clearing) }
}

pub spec fn sees(park: Park, ranger: Clearing, clearing: Int) -> Bool {
  clearing == ranger or has_bit(park.sights[ranger], clearing)
}

pub spec fn is_walked(moves: [Move], a: Int, b: Int) -> Bool {
  any move in moves {
    (move.from == a and move.to == b) or (move.from == b and move.to == a)
  }
}

// The pony can run one trail during this turn without being caught on it, or at its far end.
pub spec fn can_run(park: Park, moves: [Move], from: Clearing, to: Int) -> Bool {
  has_bit(park.trails[from], to)
    and not is_walked(moves, from, to)
    and not is_watched(park, moves, to)
}

// A pony that begins in a shaded clearing can get to `to` by at most this many trails.
pub spec fn can_reach(park: Park, moves: [Move], shaded: Clearings, trails: Int, to: Int) -> Bool {
  decreases trails

  if trails <= 0 { return has_bit(shaded, to) }
  can_reach(park, moves, shaded, trails - 1, to) or any from in 0..max_clearings {
    can_reach(park, moves, shaded, trails - 1, from) and can_run(park, moves, from, to)
  }
}

// Returns where the pony could be after a turn, given where it could be before it.
pub fn shaded_after(park: Park, moves: [Move], shaded: Clearings) -> Clearings {
  claim every c in 0..max_clearings {
    has_bit(result, c)
      == (can_reach(park, moves, shaded, park.speed, c) and not is_seen(park, moves, c))
  }

  unseen(park, moves, reachable(park, moves, shaded))
}

// Returns those of the clearings that no ranger sees at the end of the turn.
pub fn unseen(park: Park, moves: [Move], clearings: Clearings) -> Clearings {
  claim every c in 0..max_clearings {
    has_bit(result, c) == (has_bit(clearings, c) and not is_seen(park, moves, c))
  }

  var left = clearings
  for move in moves { left = without(left, park.view(move.to)) }

  left
}

fn reachable(park: Park, moves: [Move], shaded: Clearings) -> Clearings {
  claim every c in 0..max_clearings {
    has_bit(result, c) == can_reach(park, moves, shaded, park.speed, c)
  }

  var reached = shaded
  for trails in 0..park.speed {
    invariant every c in 0..max_clearings {
      has_bit(reached, c) == can_reach(park, moves, shaded, trails, c)
    }

    further = one_trail_further(park, moves, reached)
    if further == reached {
      proof reach_stays_settled(park, moves, shaded, trails, park.speed)
      return reached
    }

    reached = further
  }

  reached
}

fn one_trail_further(park: Park, moves: [Move], reached: Clearings) -> Clearings {
  claim every to in 0..max_clearings {
    has_bit(result, to)
      == (has_bit(reached, to) or any from in 0..max_clearings {
        has_bit(reached, from) and can_run(park, moves, from, to)
      })
  }

  var further = reached
  for clearing in 0..max_clearings {
    invariant every to in 0..max_clearings {
      has_bit(further, to)
        == (has_bit(reached, to)
          or any from in 0..clearing { has_bit(reached, from) and can_run(park, moves, from, to) })
    }

    if has(reached, clearing) { further = union(further, safe_exits(park, moves, clearing)) }
  }

  further
}

pub fn safe_exits(park: Park, moves: [Move], from: Clearing) -> Clearings {
  claim every to in 0..max_clearings { has_bit(result, to) == can_run(park, moves, from, to) }

  var exits = park.trails[from]
  for at, move in moves {
    invariant every to in 0..max_clearings {
      has_bit(exits, to) == can_run(park, moves[..at], from, to)
    }

    if move.from == move.to { exits = without(exits, park.view(move.to)) }
    if move.from == from { exits = without(exits, only(move.to)) }
    if move.to == from { exits = without(exits, only(move.from)) }
  }

  exits
}

// Once one more trail takes the pony nowhere new, no number of them does.
proof fn reach_stays_settled(
  park: Park,
  moves: [Move],
  shaded: Clearings,
  settled: Int,
  trails: Int,
) {
  require 0 <= settled <= trails
  require every c in 0..max_clearings {
    can_reach(park, moves, shaded, settled + 1, c) == can_reach(park, moves, shaded, settled, c)
  }

  claim every c in 0..max_clearings {
    can_reach(park, moves, shaded, trails, c) == can_reach(park, moves, shaded, settled, c)
  }

  decreases trails

  if trails > settled {
    reach_stays_settled(park, moves, shaded, settled, trails - 1)
  }
}
