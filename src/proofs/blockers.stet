// Why the blockers go through all of their moves, and the pony is run no further than it could go.
part of successors

spec fn moves_of(blockers: [Blocker]) -> [Move] {
  blockers.map(blocker => Move { from: blocker.from, to: blocker.to })
}

// What `begin` works out for all of a state's turns.
spec fn Successors.is_set_up(self, terrain: Terrain) -> Bool {
  @has_sound_endings()
    and (every blocker in @blockers { has_bit(@posts, blocker.from) })
    and @shaded & @posts == 0
    and (every c in 0..max_clearings {
      if terrain.speed > 0 and has_bit(@after_first_trail, c) {
        is_near(terrain.trails, @shaded, c) and not has_bit(@posts, c)
      }
    })
}

spec fn Successors.has_sound_endings(self) -> Bool {
  @ending_count <= max_endings
    and every e in 0..@ending_count { @can_endings_save or @endings[e].saved == 0 }
}

// With these moves of the blockers, some ending makes progress to this team and at most this
// shading.
spec fn Successors.ends_in(
  self,
  terrain: Terrain,
  numbering: Numbering,
  moves: [Move],
  team: Int,
  shaded: Clearings,
) -> Bool {
  any e in 0..min(@ending_count, max_endings) {
    team == numbering.number(ends(moves)) * @endings[e].team
      and after(terrain, moves, @shaded) & ~(@endings[e].seen | @endings[e].saved) & ~shaded == 0
      and hidden(terrain, ends(moves)) & ~@endings[e].seen & ~shaded != 0
  }
}

spec fn is_written(
  outcomes: [Outcome],
  team: Int,
  blocked: Clearings,
  unseen: Clearings,
  ending: Ending,
) -> Bool {
  shaded = blocked & ~(ending.seen | ending.saved)
  shaded == unseen & ~ending.seen or any outcome in outcomes {
    outcome.team == team * ending.team and outcome.shaded == shaded
  }
}

proof fn progress_is_written(
  successors: Successors,
  terrain: Terrain,
  numbering: Numbering,
  blocked: Clearings,
  outcomes: [Outcome],
  team: Int,
  shaded: Clearings,
) {
  spec moves = moves_of(successors.blockers)
  spec unseen = hidden(terrain, ends(moves))

  require successors.is_set_up(terrain), successors.ends_in(terrain, numbering, moves, team, shaded)
  require blocked & ~after(terrain, moves, successors.shaded) == 0
  require (blocked == unseen and not successors.can_endings_save)
    or every e in 0..successors.ending_count {
      is_written(outcomes, numbering.number(ends(moves)), blocked, unseen, successors.endings[e])
    }

  claim has_outcome(outcomes, team, shaded)

  prove every e in 0..successors.ending_count {
    if after(terrain, moves, successors.shaded)
          & ~(successors.endings[e].seen | successors.endings[e].saved)
          & ~shaded
        == 0 {
      blocked & ~(successors.endings[e].seen | successors.endings[e].saved) & ~shaded == 0
    }
  }
}

spec fn is_reached(
  terrain: Terrain,
  moves: [Move],
  shaded: Clearings,
  trails: Int,
  reached: Clearings,
) -> Bool {
  every c in 0..max_clearings {
    if has_bit(reached, c) { can_reach(terrain, moves, shaded, trails, c) }
  }
}

// Each of `further` is in `reached`, or is joined to it by a trail that nobody walks.
spec fn is_one_trail_on(
  terrain: Terrain,
  moves: [Move],
  reached: Clearings,
  further: Clearings,
) -> Bool {
  every to in 0..max_clearings {
    if has_bit(further, to) {
      has_bit(reached, to) or is_led_to(terrain, moves, reached, to)
    }
  }
}

spec fn is_led_to(terrain: Terrain, moves: [Move], reached: Clearings, to: Int) -> Bool {
  any from in 0..max_clearings {
    has_bit(reached, from) and has_bit(terrain.trails[from], to) and not is_walked(moves, from, to)
  }
}

spec fn are_open(
  terrain: Terrain,
  blockers: [Blocker],
  open_trails: [Clearings; max_clearings],
) -> Bool {
  every blocker in blockers {
    is_open(terrain, moves_of(blockers), blocker.from, open_trails[blocker.from])
  }
}

spec fn is_open(terrain: Terrain, moves: [Move], post: Clearing, open: Clearings) -> Bool {
  every c in 0..max_clearings {
    if has_bit(open, c) {
      has_bit(terrain.trails[post], c) and not is_walked(moves, post, c)
    }
  }
}

proof fn open_trails_are_runnable(
  terrain: Terrain,
  moves: [Move],
  post: Clearing,
  open: Clearings,
  reached: Clearings,
) {
  require is_open(terrain, moves, post, open)
  claim is_one_trail_on(terrain, moves, reached, u64(open & reached != 0) << post)
  claim is_one_trail_on(terrain, moves, reached, open & (0 -% ((reached >> post) & 1)))

  if open & reached != 0 {
    from = (open & reached).trailing_zeros()
    prove has_bit(open, from) and has_bit(reached, from) and has_bit(terrain.trails[from], post)
    prove is_led_to(terrain, moves, reached, post)
  }
}

spec fn are_same_rangers(a: [Blocker], b: [Blocker]) -> Bool {
  a.size == b.size and every i in 0..a.size { a[i].from == b[i].from and a[i].walks == b[i].walks }
}

// The order in which a blocker tries their moves.
spec fn place_in_order(move: Move) -> Int {
  if move.to == move.from { -1 } else { move.to }
}

// One move for each blocker, in the only order that's tried for those who share a clearing.
spec fn is_choice(blockers: [Blocker], moves: [Move]) -> Bool {
  moves.size == blockers.size and every i in 0..moves.size {
    moves[i].from == blockers[i].from
      and (moves[i].to == moves[i].from or has_bit(blockers[i].walks, moves[i].to))
      and if i > 0 and moves[i - 1].from == moves[i].from {
        place_in_order(moves[i]) <= place_in_order(moves[i - 1])
      }
  }
}

// The odometer shows these moves, or has yet to come to them.
spec fn is_ahead(blockers: [Blocker], moves: [Move]) -> Bool {
  is_choice(blockers, moves) and every i in 0..moves.size {
    if agree_before(blockers, moves, i) {
      moves[i].to == blockers[i].to or has_bit(blockers[i].untried, moves[i].to)
    }
  }
}

spec fn agree_before(blockers: [Blocker], moves: [Move], end: Int) -> Bool {
  end <= min(blockers.size, moves.size) and every i in 0..end { moves[i].to == blockers[i].to }
}

spec fn is_restarted(blockers: [Blocker], i: Int) -> Bool {
  0 <= i < blockers.size and blockers[i].to == blockers[i].from and every to in 0..max_clearings {
    if has_bit(blockers[i].walks, to) and not has_bit(blockers[i].untried, to) {
      i > 0
        and blockers[i - 1].from == blockers[i].from
        and (blockers[i - 1].to == blockers[i].from or to > blockers[i - 1].to)
    }
  }
}

// The moves agree with the odometer up to `end`, unless they first take one that's untried.
proof fn untried_move_comes_first(blockers: [Blocker], moves: [Move], end: Int) {
  require is_ahead(blockers, moves), 0 <= end <= blockers.size
  claim agree_before(blockers, moves, end) or any i in 0..end {
    agree_before(blockers, moves, i) and moves[i].to != blockers[i].to and blockers[i].untried != 0
  }

  decreases end

  if end > 0 { untried_move_comes_first(blockers, moves, end - 1) }
}

proof fn odometer_skips_nothing(
  earlier: [Blocker],
  blockers: [Blocker],
  walker: Int,
  moves: [Move],
) {
  require is_ahead(earlier, moves),
    moves != moves_of(earlier),
    are_same_rangers(blockers, earlier),
    0 <= walker < blockers.size
  require every i in 0..walker { blockers[i] == earlier[i] }
  require earlier[walker].untried & ~blockers[walker].untried & ~only(blockers[walker].to) == 0
  require every i in walker + 1..blockers.size {
    earlier[i].untried == 0 and is_restarted(blockers, i)
  }

  claim is_ahead(blockers, moves)

  untried_move_comes_first(earlier, moves, earlier.size)
  prove is_choice(blockers, moves)
}

proof fn later_turns_remain(
  before: Successors,
  now: Successors,
  terrain: Terrain,
  numbering: Numbering,
  team: Int,
  shaded: Clearings,
) {
  require now == Successors { ..before, blockers: now.blockers, is_done: now.is_done }
  require are_same_rangers(now.blockers, before.blockers)
  require every turn: Moves {
    if is_ahead(before.blockers, turn.moves) and turn.moves != moves_of(before.blockers) {
      not now.is_done and is_ahead(now.blockers, turn.moves)
    }
  }

  claim if before.will_reach(terrain, numbering, team, shaded) {
    now.will_reach(terrain, numbering, team, shaded)
      or (before.is_set_up(terrain)
        and before.ends_in(terrain, numbering, moves_of(before.blockers), team, shaded))
  }
}
