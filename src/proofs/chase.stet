// Basic facts about catching the pony.
part of chase

pub proof fn opening_catches(
  terrain: Terrain,
  rangers: [Clearing],
  shaded: Clearings,
  cost: Int,
  moves: [Move],
) {
  require opens(terrain, rangers, shaded, cost, moves)
  claim can_catch(terrain, rangers, shaded, cost)

  (next, left) = (after(terrain, moves, shaded), cost - cost_of(moves))
  unfold can_catch(terrain, ends(moves), next, left)
  prove every rest: Course {
    if catches(terrain, ends(moves), next, left, rest.turns) {
      can_catch(terrain, rangers, shaded, cost)
    }
  } by {
    course = Course { turns: [moves] + rest.turns }
    prove course.turns[1..] == rest.turns
    prove catches(terrain, rangers, shaded, cost, course.turns)
    unfold can_catch(terrain, rangers, shaded, cost)
  }
}

pub proof fn catch_has_an_opening(
  terrain: Terrain,
  rangers: [Clearing],
  shaded: Clearings,
  cost: Int,
) {
  claim can_catch(terrain, rangers, shaded, cost)
    == (cost >= 0
      and (shaded == 0 or any turn: Moves { opens(terrain, rangers, shaded, cost, turn.moves) }))

  if shaded == 0 {
    prove catches(terrain, rangers, shaded, cost, Course { turns: [] }.turns) == (cost >= 0)
  }

  prove every turn: Moves {
    if opens(terrain, rangers, shaded, cost, turn.moves) {
      can_catch(terrain, rangers, shaded, cost)
    }
  } by {
    opening_catches(terrain, rangers, shaded, cost, turn.moves)
  }
}

// Less shading never hurts, and nor does a higher limit or another order of the rangers.
pub proof fn less_is_easier(
  terrain: Terrain,
  rangers: [Clearing],
  shaded: Clearings,
  cost: Int,
  reordered: [Clearing],
  less: Clearings,
  higher: Int,
) {
  require can_catch(terrain, rangers, shaded, cost)
  require is_permutation(rangers, reordered), less & ~shaded == 0, higher >= cost
  claim can_catch(terrain, reordered, less, higher)
  decreases cost

  catch_has_an_opening(terrain, rangers, shaded, cost)
  catch_has_an_opening(terrain, reordered, less, higher)
  prove every turn: Moves {
    if opens(terrain, rangers, shaded, cost, turn.moves) {
      opens(terrain, reordered, less, higher, turn.moves)
    }
  } by {
    moves = turn.moves
    less_reaches_less(terrain, moves, shaded, less, terrain.speed)
    less_is_easier(
      terrain,
      ends(moves),
      after(terrain, moves, shaded),
      cost - cost_of(moves),
      ends(moves),
      after(terrain, moves, less),
      higher - cost_of(moves),
    )
  }
}

// The same, for what's left after a turn.
pub proof fn less_after(
  terrain: Terrain,
  moves: [Move],
  shaded: Clearings,
  less: Clearings,
  cost: Int,
) {
  require can_catch(terrain, ends(moves), shaded, cost - cost_of(moves)), less & ~shaded == 0
  claim can_catch(terrain, ends(moves), less, cost - cost_of(moves))

  less_is_easier(
    terrain,
    ends(moves),
    shaded,
    cost - cost_of(moves),
    ends(moves),
    less,
    cost - cost_of(moves),
  )
}

pub proof fn less_reaches_less(
  terrain: Terrain,
  moves: [Move],
  shaded: Clearings,
  less: Clearings,
  trails: Int,
) {
  require less & ~shaded == 0
  claim every c in 0..max_clearings {
    if can_reach(terrain, moves, less, trails, c) { can_reach(terrain, moves, shaded, trails, c) }
  }

  decreases trails

  if trails > 0 { less_reaches_less(terrain, moves, shaded, less, trails - 1) }
}

pub proof fn hopeless_start(terrain: Terrain, rangers: [Clearing], cost: Int) {
  require is_hopeless(terrain, rangers.size), is_placement(terrain, rangers)
  claim not can_catch(terrain, rangers, hidden(terrain, rangers), cost)
}

spec fn cost_after(turns: [Turn], t: Int) -> Int {
  claim result >= 0
  decreases turns.size - t

  if 0 <= t < turns.size - 1 { cost_of(turns[t + 1].moves) + cost_after(turns, t + 1) } else { 0 }
}

proof fn played_turns_catch(park: Park, terrain: Terrain, turns: [Turn], t: Int) {
  require terrain.is_of(park),
    is_played(park, turns),
    turns[turns.size - 1].shaded == 0,
    0 <= t < turns.size
  claim can_catch(terrain, ends(turns[t].moves), turns[t].shaded, cost_after(turns, t))
  decreases turns.size - t

  catch_has_an_opening(terrain, ends(turns[t].moves), turns[t].shaded, cost_after(turns, t))
  if t < turns.size - 1 {
    moves = turns[t + 1].moves
    played_turns_catch(park, terrain, turns, t + 1)
    reach_follows_rules(park, terrain, moves, turns[t].shaded, park.speed)
    prove after(terrain, moves, turns[t].shaded) == turns[t + 1].shaded
    prove beginnings(moves) == ends(turns[t].moves)
  }
}

proof fn reach_follows_rules(
  park: Park,
  terrain: Terrain,
  moves: [Move],
  shaded: Clearings,
  trails: Int,
) {
  require terrain.is_of(park)
  claim every c in 0..max_clearings {
    can_reach(terrain, moves, shaded, trails, c) == rules.can_reach(park, moves, shaded, trails, c)
  }

  decreases trails

  if trails > 0 {
    reach_follows_rules(park, terrain, moves, shaded, trails - 1)
  }
}

pub proof fn moves_stay_on_map(terrain: Terrain, rangers: [Clearing], moves: [Move]) {
  require can_move(terrain, rangers, moves)
  claim moves.size == rangers.size
  claim every move in moves { rangers.has(move.from) }
  claim if is_placement(terrain, rangers) {
    is_placement(terrain, beginnings(moves)) and is_placement(terrain, ends(moves))
  }
}

// The pony can always stop short.
pub proof fn reach_grows(
  terrain: Terrain,
  moves: [Move],
  shaded: Clearings,
  fewer: Int,
  trails: Int,
) {
  require fewer <= trails
  claim every c in 0..max_clearings {
    if can_reach(terrain, moves, shaded, fewer, c) { can_reach(terrain, moves, shaded, trails, c) }
  }

  decreases trails - fewer

  if trails > fewer { reach_grows(terrain, moves, shaded, fewer, trails - 1) }
}

// Rangers only stop the pony in a clearing that one of them can see as the turn begins.
pub proof fn unseen_trail_is_open(
  terrain: Terrain,
  rangers: [Clearing],
  moves: [Move],
  from: Clearing,
  to: Clearing,
) {
  require can_move(terrain, rangers, moves), has_bit(terrain.trails[from], to)
  require not terrain.is_in_sight(rangers, from), not terrain.is_in_sight(rangers, to)
  claim can_run(terrain, moves, from, to)

  moves_stay_on_map(terrain, rangers, moves)
}

pub proof fn turn_leaves_a_state(terrain: Terrain, moves: [Move], shaded: Clearings) {
  require shaded & ~terrain.everywhere == 0
  claim after(terrain, moves, shaded) & ~hidden(terrain, ends(moves)) == 0

  pony_keeps_to_its_ground(terrain, moves, shaded, terrain.speed)
}

pub proof fn pony_keeps_to_its_ground(
  terrain: Terrain,
  moves: [Move],
  shaded: Clearings,
  trails: Int,
) {
  require shaded & ~terrain.everywhere == 0
  claim every c in 0..max_clearings {
    if can_reach(terrain, moves, shaded, trails, c) { has_bit(terrain.everywhere, c) }
  }

  decreases trails

  if trails > 0 { pony_keeps_to_its_ground(terrain, moves, shaded, trails - 1) }
}

// With nothing shaded, whatever is out of sight can be saved by standing still.
pub proof fn clear_ground_is_savable(terrain: Terrain, rangers: [Clearing], savable: Clearings) {
  require saves_only(terrain, rangers, 0, savable)
  claim hidden(terrain, rangers) & ~savable == 0

  still = Moves { moves: staying(rangers) }
  prove beginnings(still.moves) == rangers and ends(still.moves) == rangers
  prove can_move(terrain, rangers, still.moves)
  no_pony_reaches_nothing(terrain, still.moves, terrain.speed)
}

proof fn no_pony_reaches_nothing(terrain: Terrain, moves: [Move], trails: Int) {
  claim every c in 0..max_clearings { not can_reach(terrain, moves, 0, trails, c) }
  decreases trails

  if trails > 0 { no_pony_reaches_nothing(terrain, moves, trails - 1) }
}

pub proof fn unsavable_is_shaded(
  terrain: Terrain,
  rangers: [Clearing],
  shaded: Clearings,
  savable: Clearings,
  moves: [Move],
) {
  require saves_only(terrain, rangers, shaded, savable), can_move(terrain, rangers, moves)
  claim hidden(terrain, ends(moves)) & ~savable & ~after(terrain, moves, shaded) == 0
}

// If nothing can be saved, every turn leaves the pony anywhere that's out of sight.
pub proof fn stuck_turn_shades_all(
  terrain: Terrain,
  rangers: [Clearing],
  shaded: Clearings,
  moves: [Move],
) {
  require is_state(terrain, rangers, shaded),
    saves_only(terrain, rangers, shaded, 0),
    can_move(terrain, rangers, moves)
  claim after(terrain, moves, shaded) == hidden(terrain, ends(moves))

  turn_leaves_a_state(terrain, moves, shaded)
}

pub proof fn more_shading_saves_less(
  terrain: Terrain,
  rangers: [Clearing],
  shaded: Clearings,
  savable: Clearings,
  more: Clearings,
) {
  require saves_only(terrain, rangers, shaded, savable), shaded & ~more == 0
  claim saves_only(terrain, rangers, more, savable & ~more)

  prove every turn: Moves {
    if can_move(terrain, rangers, turn.moves) {
      hidden(terrain, ends(turn.moves)) & ~(savable & ~more) & ~after(terrain, turn.moves, more)
        == 0
    }
  } by {
    unsavable_is_shaded(terrain, rangers, shaded, savable, turn.moves)
    less_reaches_less(terrain, turn.moves, more, shaded, terrain.speed)
    reach_grows(terrain, turn.moves, more, 0, terrain.speed)
  }
}

pub proof fn order_hides_nothing(terrain: Terrain, a: [Clearing], b: [Clearing]) {
  require is_permutation(a, b)
  claim hidden(terrain, a) == hidden(terrain, b)

  permutation_has_same_items(a, b)
}

proof fn terrain_covers_park(park: Park, terrain: Terrain, turns: [Turn]) {
  require terrain.is_of(park), is_played(park, turns), is_hopeless(terrain, turns[0].moves.size)
  claim turns[turns.size - 1].shaded != 0

  if turns[turns.size - 1].shaded == 0 {
    played_turns_catch(park, terrain, turns, 0)
    prove turns[0].shaded == hidden(terrain, ends(turns[0].moves))
    hopeless_start(terrain, ends(turns[0].moves), cost_after(turns, 0))
  }
}
