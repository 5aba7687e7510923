// What it means for rangers to be able to catch the pony on a terrain. There's no code here, only
// the terms in which the search's claims are made, and `terrain_rules_out`, which ties them to
// the game's rules.
import ./park { Clearing, Clearings, Park, max_clearings }
import ./plan { Attempt, Turn, is_played, is_too_few }
import ./rules { Move, is_walked }
import ./terrain { Terrain }

part proofs/chase

// Some moves catch the pony, and cost no more than this. Each turn costs one, and so does each
// walk.
pub spec fn can_catch(terrain: Terrain, rangers: [Clearing], shaded: Clearings, cost: Int) -> Bool {
  opaque

  any course: Course { catches(terrain, rangers, shaded, cost, course.turns) }
}

spec fn catches(
  terrain: Terrain,
  rangers: [Clearing],
  shaded: Clearings,
  cost: Int,
  turns: [[Move]],
) -> Bool {
  decreases turns.size

  if cost < 0 or shaded == 0 { return cost >= 0 }
  moves = turns.first() else return false
  can_move(terrain, rangers, moves)
    and cost_of(moves) <= cost
    and catches(
      terrain,
      ends(moves),
      after(terrain, moves, shaded),
      cost - cost_of(moves),
      turns[1..],
    )
}

// The same, and this is the first turn.
pub spec fn opens(
  terrain: Terrain,
  rangers: [Clearing],
  shaded: Clearings,
  cost: Int,
  moves: [Move],
) -> Bool {
  can_move(terrain, rangers, moves)
    and cost_of(moves) <= cost
    and can_catch(terrain, ends(moves), after(terrain, moves, shaded), cost - cost_of(moves))
}

pub spec fn cost_of(moves: [Move]) -> Int {
  claim result >= 1

  1 + moves.count(move => move.from != move.to)
}

// Rangers are interchangeable, so their moves can come in any order.
pub spec fn can_move(terrain: Terrain, rangers: [Clearing], moves: [Move]) -> Bool {
  is_permutation(beginnings(moves), rangers) and every move in moves {
    move.to == move.from or has_bit(terrain.walks[move.from], move.to)
  }
}

pub spec fn beginnings(moves: [Move]) -> [Clearing] { moves.map(move => move.from) }

pub spec fn ends(moves: [Move]) -> [Clearing] { moves.map(move => move.to) }

pub spec fn staying(rangers: [Clearing]) -> [Move] {
  rangers.map(here => Move { from: here, to: here })
}

pub spec fn is_placement(terrain: Terrain, rangers: [Clearing]) -> Bool {
  every here in rangers { here < terrain.size }
}

// The rangers are on the map, and all that's shaded is out of their sight.
pub spec fn is_state(terrain: Terrain, rangers: [Clearing], shaded: Clearings) -> Bool {
  is_placement(terrain, rangers) and shaded & ~hidden(terrain, rangers) == 0
}

// Whatever the rangers do next, the pony could then be in any clearing that's out of their sight
// and isn't one of these.
pub spec fn saves_only(
  terrain: Terrain,
  rangers: [Clearing],
  shaded: Clearings,
  savable: Clearings,
) -> Bool {
  opaque

  savable & shaded == 0 and every turn: Moves {
    if can_move(terrain, rangers, turn.moves) {
      hidden(terrain, ends(turn.moves)) & ~savable & ~after(terrain, turn.moves, shaded) == 0
    }
  }
}

// With `more` shaded, the pony is still just as cheap to catch.
pub spec fn is_as_good(
  terrain: Terrain,
  rangers: [Clearing],
  shaded: Clearings,
  more: Clearings,
) -> Bool {
  shaded & ~more == 0 and is_state(terrain, rangers, more) and every cost: Number {
    if can_catch(terrain, rangers, shaded, cost.value) {
      can_catch(terrain, rangers, more, cost.value)
    }
  }
}

// Where the pony could be after a turn.
pub spec fn after(terrain: Terrain, moves: [Move], shaded: Clearings) -> Clearings {
  opaque

  claim every c in 0..max_clearings {
    has_bit(result, c)
      == (can_reach(terrain, moves, shaded, terrain.speed, c)
        and not terrain.is_in_sight(ends(moves), c))
  }

  mask_where(
    c => can_reach(terrain, moves, shaded, terrain.speed, c)
      and not terrain.is_in_sight(ends(moves), c)
  )
}

// Where the pony could be if the rangers had just started here.
pub spec fn hidden(terrain: Terrain, rangers: [Clearing]) -> Clearings {
  opaque

  claim every c in 0..max_clearings {
    has_bit(result, c) == (has_bit(terrain.everywhere, c) and not terrain.is_in_sight(rangers, c))
  }

  mask_where(c => has_bit(terrain.everywhere, c) and not terrain.is_in_sight(rangers, c))
}

pub spec fn mask_where(test: fn(Int) -> Bool) -> Clearings {
  claim every c in 0..max_clearings { has_bit(result, c) == test(c) }

  var mask = u64(0)
  for clearing in 0..max_clearings {
    invariant every c in 0..max_clearings { has_bit(mask, c) == (c < clearing and test(c)) }

    if test(clearing) { mask |= u64(1) << clearing }
  }

  mask
}

pub spec fn can_reach(
  terrain: Terrain,
  moves: [Move],
  shaded: Clearings,
  trails: Int,
  to: Int,
) -> Bool {
  decreases trails

  if trails <= 0 { return has_bit(shaded, to) }
  can_reach(terrain, moves, shaded, trails - 1, to) or any from in 0..max_clearings {
    can_reach(terrain, moves, shaded, trails - 1, from) and can_run(terrain, moves, from, to)
  }
}

pub spec fn can_run(terrain: Terrain, moves: [Move], from: Clearing, to: Int) -> Bool {
  has_bit(terrain.trails[from], to)
    and not is_walked(moves, from, to)
    and not is_watched(terrain, moves, to)
}

pub spec fn is_watched(terrain: Terrain, moves: [Move], clearing: Int) -> Bool {
  any move in moves {
    move.from == move.to and has_bit(terrain.views[move.to], clearing)
  }
}

// No placement of this many rangers can catch the pony, at any cost.
pub spec fn is_hopeless(terrain: Terrain, ranger_count: Int) -> Bool {
  opaque

  every start: Start {
    if start.rangers.size == ranger_count and is_placement(terrain, start.rangers) {
      not can_catch(terrain, start.rangers, hidden(terrain, start.rangers), start.cost)
    }
  }
}

// These are for `every` and `any` to range over, since their numbers and lists can be any size.
pub spec data Number { value: Int }
pub spec data Moves { moves: List<Move> }
spec data Course { turns: List<List<Move>> }
pub spec data Places { rangers: List<Clearing> }
pub spec data Start { rangers: List<Clearing>, cost: Int }

// A team that's hopeless on a park's terrain is too few by the rules.
pub proof fn terrain_rules_out(park: Park, terrain: Terrain, ranger_count: Int) {
  require terrain.is_of(park)
  claim if is_hopeless(terrain, ranger_count) { is_too_few(park, ranger_count) }

  if not is_hopeless(terrain, ranger_count) { return }
  prove every attempt: Attempt {
    if is_played(park, attempt.turns) and attempt.turns[0].moves.size == ranger_count {
      attempt.turns[attempt.turns.size - 1].shaded != 0
    }
  } by {
    terrain_covers_park(park, terrain, attempt.turns)
  }
}
