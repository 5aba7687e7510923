// Why no turn saves a clearing that `Terrain.savable` leaves out.
part of terrain

spec fn has_enough_rangers(
  terrain: Terrain,
  rangers: [Clearing],
  ponies: Clearings,
  c: Clearing,
) -> Bool {
  rangers.count_of(c) > 0 and (terrain.trails[c] & ponies).count_ones() <= rangers.count_of(c)
}

proof fn still_pony_stays(terrain: Terrain, rangers: [Clearing], shaded: Clearings) {
  require terrain.speed == 0
  claim saves_only(terrain, rangers, shaded, terrain.everywhere & ~shaded)
}

// `near` is where the pony can be before its last trail, whatever the rangers do.
spec fn is_near_stage(
  terrain: Terrain,
  rangers: [Clearing],
  shaded: Clearings,
  seen: Clearings,
  near: Clearings,
) -> Bool {
  (every c in 0..max_clearings { has_bit(seen, c) == terrain.is_in_sight(rangers, c) })
    and (every c in 0..max_clearings {
      has_bit(near, c) == terrain.spreads_to(shaded, ~seen, terrain.speed - 1, c)
    })
    and shaded & ~near == 0
    and near & seen == 0
}

proof fn savable_is_enough(
  terrain: Terrain,
  rangers: [Clearing],
  shaded: Clearings,
  seen: Clearings,
  near: Clearings,
  savable: Clearings,
) {
  require terrain.speed > 0,
    is_state(terrain, rangers, shaded),
    is_near_stage(terrain, rangers, shaded, seen, near)
  require every c in 0..max_clearings {
    has_bit(savable, c)
      == (has_bit(terrain.everywhere, c)
        and (not is_near(terrain.trails, near, c) or has_enough_rangers(terrain, rangers, near, c)))
  }

  claim saves_only(terrain, rangers, shaded, savable)

  prove every turn: Moves {
    if can_move(terrain, rangers, turn.moves) {
      hidden(terrain, ends(turn.moves)) & ~savable & ~after(terrain, turn.moves, shaded) == 0
    }
  } by {
    prove every c in 0..max_clearings {
      if has_bit(hidden(terrain, ends(turn.moves)), c) and not has_bit(savable, c) {
        can_reach(terrain, turn.moves, shaded, terrain.speed, c)
      }
    } by {
      last_trail_is_open(terrain, rangers, turn.moves, shaded, seen, near, c)
    }
  }
}

proof fn last_trail_is_open(
  terrain: Terrain,
  rangers: [Clearing],
  moves: [Move],
  shaded: Clearings,
  seen: Clearings,
  near: Clearings,
  to: Clearing,
) {
  require terrain.speed > 0,
    is_near_stage(terrain, rangers, shaded, seen, near),
    can_move(terrain, rangers, moves)
  require is_near(terrain.trails, near, to), not has_enough_rangers(terrain, rangers, near, to)
  require not terrain.is_in_sight(ends(moves), to)
  claim can_reach(terrain, moves, shaded, terrain.speed, to)

  prove every c in 0..max_clearings {
    if has_bit(near, c) { can_reach(terrain, moves, shaded, terrain.speed - 1, c) }
  } by {
    unseen_ground_is_reached(terrain, rangers, moves, shaded, seen, terrain.speed - 1, c)
  }

  if has_bit(near, to) { return }
  ways_in = terrain.trails[to] & near
  prove ways_in != 0
  prove chase.beginnings(moves).count_of(to) == rangers.count_of(to)
  some_way_is_unwalked(moves, to, ways_in)
  chase.moves_stay_on_map(terrain, rangers, moves)
  prove every from in 0..max_clearings {
    if has_bit(ways_in, from) and not walks_along(moves, to, from) {
      chase.can_run(terrain, moves, from, to)
    }
  }
}

spec fn walks_along(moves: [Move], from: Int, to: Int) -> Bool {
  any move in moves { move.from == from and move.to == to }
}

proof fn some_way_is_unwalked(moves: [Move], here: Clearing, ways: Clearings) {
  require ways.count_ones() > chase.beginnings(moves).count_of(here)
  claim any way in 0..max_clearings { has_bit(ways, way) and not walks_along(moves, here, way) }
  decreases moves.size

  if moves.size == 0 { return }

  (earlier, last) = (moves[..moves.size - 1], moves[moves.size - 1])
  some_way_is_unwalked(earlier, here, if last.from == here { ways & ~only(last.to) } else { ways })
}

proof fn unseen_ground_is_reached(
  terrain: Terrain,
  rangers: [Clearing],
  moves: [Move],
  shaded: Clearings,
  seen: Clearings,
  steps: Int,
  to: Clearing,
) {
  require can_move(terrain, rangers, moves), shaded & seen == 0
  require every c in 0..max_clearings { has_bit(seen, c) == terrain.is_in_sight(rangers, c) }
  require terrain.spreads_to(shaded, ~seen, steps, to)
  claim can_reach(terrain, moves, shaded, steps, to) and not has_bit(seen, to)
  decreases steps

  if steps <= 0 { return }
  if terrain.spreads_to(shaded, ~seen, steps - 1, to) {
    unseen_ground_is_reached(terrain, rangers, moves, shaded, seen, steps - 1, to)
    return
  }

  prove every from in 0..max_clearings {
    if terrain.spreads_to(shaded, ~seen, steps - 1, from) and has_bit(terrain.trails[from], to) {
      can_reach(terrain, moves, shaded, steps, to)
    }
  } by {
    unseen_ground_is_reached(terrain, rangers, moves, shaded, seen, steps - 1, from)
    chase.unseen_trail_is_open(terrain, rangers, moves, from, to)
  }
}
