// The search's inner loop, which tries every way for the rangers to move. It follows the same rules
// as rules.stet, but works out once whatever a state's turns have in common.
//
// Only some rangers, the blockers, can change where the pony gets to in a way that depends on each
// other. The pony is run once for each of their combinations of moves. The others' combinations are
// listed once, as endings that fit any of those.
import ./chase {
  Moves, Number, after, beginnings, can_move, can_reach, can_run, ends, hidden, is_state,
  is_watched, saves_only,
}
import ./park { Clearing, Clearings, max_clearings, only }
import ./proofs/ordering { is_rising }
import ./rules { Move, is_walked }
import ./team { Numbering, Team, order_is_ignored, prime, prime_of, product, product_of_join }
import ./terrain { Terrain, is_near, spread_grows }

part proofs/blockers, proofs/endings, proofs/corridors

// The most turns that one call of `Successors.advance` tries.
pub const max_endings = 256

// Up to this speed, the pony is always run its full number of trails. To stop once it gets nowhere
// new would save one trail at most, at the price of a branch that's hard to predict. A faster pony
// has to be stopped then, since its speed can be any number.
const max_speed_run_in_full = 3

// Where the rangers are and what's shaded after a turn from one of the round's origins.
pub data Outcome { team: Team, shaded: Clearings, origin: u32 }

// One combination of moves for the rangers who aren't blockers.
type Ending { team: Team = 1, seen: Clearings = 0, saved: Clearings = 0 }

// One blocker's place in the loop over all turns.
type Blocker { from: Clearing, to: Clearing, walks: Clearings, untried: Clearings }

// A position in one state's turns. It's reused, so that trying turns allocates nothing.
pub type Successors {
  blockers: List<Blocker> = [],
  posts: Clearings = 0,  // the blockers' clearings
  endings: [Ending; max_endings] = [Ending {}; max_endings],
  ending_count: Size = 0,
  can_endings_save: Bool = false,
  shaded: Clearings = 0,
  after_first_trail: Clearings = 0,  // leaving aside the posts, and what the rangers can see
  open_trails: [Clearings; max_clearings] = [0; max_clearings],
  pub readonly is_done: Bool = true,
  division: ProofOnly<Division> = proof_only(Division { blockers: [], others: [] }),
}

pub fn Successors.new() -> Successors { Successors {} }

// A turn that's still to come will leave this team, with no more than this shaded.
pub spec fn Successors.will_reach(
  self,
  terrain: Terrain,
  numbering: Numbering,
  team: Int,
  shaded: Clearings,
) -> Bool {
  opaque

  not @is_done and @is_set_up(terrain) and any turn: Moves {
    is_ahead(@blockers, turn.moves) and @ends_in(terrain, numbering, turn.moves, team, shaded)
  }
}

// Each ranger may stay, or go to one of their `walks`, which are the same for rangers who share a
// clearing. The rangers are in rising order, and no clearing in `shaded` may be in their sight.
// `savable` is as `Terrain.savable` gives it.
pub inline fn Successors.begin(
  edit self,
  terrain: Terrain,
  numbering: Numbering,
  rangers: [Clearing],
  walks: [Clearings],
  shaded: Clearings,
  savable: Clearings,
) {
  claim every turn: Moves {
    if is_rising(rangers)
        and is_state(terrain, rangers, shaded)
        and saves_only(terrain, rangers, shaded, savable)
        and is_wanted(terrain, rangers, walks, shaded, turn.moves) {
      @will_reach(
        terrain,
        numbering,
        numbering.number(ends(turn.moves)),
        after(terrain, turn.moves, shaded),
      )
    }
  }

  @is_done = savable == 0
  if @is_done {
    prove every turn: Moves {
      if is_state(terrain, rangers, shaded) and saves_only(terrain, rangers, shaded, savable) {
        not is_wanted(terrain, rangers, walks, shaded, turn.moves)
      }
    } by {
      chase.stuck_turn_shades_all(terrain, rangers, shaded, turn.moves)
    }

    return
  }

  corridors = corridors_to(terrain, rangers, shaded, savable)
  @divide_rangers(terrain, numbering, rangers, walks, shaded, corridors)
  @shaded = shaded
  @after_first_trail = if terrain.speed == 0 { shaded } else { terrain.around(shaded) & ~@posts }
  restart_blockers(edit @blockers, 0)
  prove @is_begun(terrain, numbering, rangers, walks, savable, corridors)
  prove every turn: Moves {
    if is_rising(rangers)
        and is_state(terrain, rangers, shaded)
        and saves_only(terrain, rangers, shaded, savable)
        and is_wanted(terrain, rangers, walks, shaded, turn.moves) {
      @will_reach(
        terrain,
        numbering,
        numbering.number(ends(turn.moves)),
        after(terrain, turn.moves, shaded),
      )
    }
  } by {
    every_turn_is_ahead(self, terrain, numbering, rangers, walks, savable, corridors, turn.moves)
  }
}

// The rangers can take this turn, it makes progress, and it keeps to their `walks`.
pub spec fn is_wanted(
  terrain: Terrain,
  rangers: [Clearing],
  walks: [Clearings],
  shaded: Clearings,
  moves: [Move],
) -> Bool {
  can_move(terrain, rangers, moves)
    and after(terrain, moves, shaded) != hidden(terrain, ends(moves))
    and keeps_to(rangers, walks, moves)
}

pub spec fn keeps_to(rangers: [Clearing], walks: [Clearings], moves: [Move]) -> Bool {
  walks.size == rangers.size and every i, here in rangers {
    every move in moves {
      if move.from == here and move.to != here { has_bit(walks[i], move.to) }
    }
  }
}

// The corridors are the clearings that the pony could run through on its way to a savable one. Only
// they are worth blocking.
inline fn corridors_to(
  terrain: Terrain,
  rangers: [Clearing],
  shaded: Clearings,
  savable: Clearings,
) -> Clearings {
  claim every c in 0..max_clearings {
    if is_in_corridor(terrain, shaded, savable, c) { has_bit(result, c) }
  }

  if terrain.speed < 2 { return 0 }
  clear = terrain.everywhere & ~shaded
  terrain.spread(savable, clear, terrain.speed - 1)
    & terrain.spread(shaded, clear, terrain.speed)
    & ~lone_clearings(terrain, rangers, clear)
}

// The rangers' clearings that have no unshaded neighbor, and so lie on the way to nowhere.
inline fn lone_clearings(terrain: Terrain, rangers: [Clearing], clear: Clearings) -> Clearings {
  claim every c in 0..max_clearings {
    if has_bit(result, c) { terrain.trails[c] & clear == 0 }
  }

  var lone = u64(0)
  for here in rangers {
    lone |= if terrain.trails[here] & clear == 0 { only(here) } else { 0 }
  }

  lone
}

// Makes each ranger either a blocker or a part of the endings.
inline fn Successors.divide_rangers(
  edit self,
  terrain: Terrain,
  numbering: Numbering,
  rangers: [Clearing],
  walks: [Clearings],
  shaded: Clearings,
  corridors: Clearings,
) {
  claim @is_done == old @is_done
  claim @is_divided(terrain, numbering, rangers, walks, shaded, corridors, rangers.size)

  @blockers.clear()
  (@posts, @endings[0], @ending_count, @can_endings_save) = (0, Ending {}, 1, false)
  @division = proof_only(Division { blockers: [], others: [] })
  for i, here in rangers {
    invariant @is_divided(terrain, numbering, rangers, walks, shaded, corridors, i)

    spec before = self
    is_shared = (i > 0 and rangers[i - 1] == here) or rangers.get(i + 1) == here
    if is_shared
        or terrain.views[here] & corridors != 0
        or not numbering.is_by_primes
        or not @add_to_endings(terrain, here, walks[i], shaded) {
      @blockers.push(Blocker { from: here, to: here, walks: walks[i], untried: 0 })
      @posts |= only(here)
      @division = proof_only(Division { ..@division, blockers: @division.blockers + [i] })
    } else {
      proof longer_moves_have_an_ending(
        terrain,
        shaded,
        before.endings[..before.ending_count],
        @endings[..@ending_count],
        rangers,
        walks,
        @division.others,
        i,
      )
      @division = proof_only(Division { ..@division, others: @division.others + [i] })
    }
  }
}

// Returns false if there would be too many endings.
inline fn Successors.add_to_endings(
  edit self,
  terrain: Terrain,
  here: Clearing,
  walks: Clearings,
  shaded: Clearings,
) -> Bool {
  proved require @has_sound_endings()
  claim self == Successors {
    ..old self,
    endings: @endings,
    ending_count: @ending_count,
    can_endings_save: @can_endings_save,
  }

  claim if not result { self == old self }
  claim @has_sound_endings()
  claim if result {
    extends_all(
      terrain,
      shaded,
      (old @endings)[..old @ending_count],
      @endings[..@ending_count],
      here,
      walks | only(here),
    )
  }

  trails = terrain.trails[here]
  earlier = @ending_count
  if earlier * (walks.count_ones() + 1) > max_endings { return false }

  // A ranger saves the clearing behind them by taking the only trail that the pony could come by.
  ways_in = trails & shaded
  can_save = ways_in.is_power_of_two() and (terrain.speed == 1 or ways_in == trails)
  @can_endings_save = @can_endings_save or can_save

  var count = earlier, left = walks
  while left != 0 {
    invariant earlier <= count <= max_endings and @endings[..earlier] == (old @endings)[..earlier]
    invariant every e in 0..count { @can_endings_save or @endings[e].saved == 0 }
    invariant every to in 0..max_clearings {
      if has_bit(walks, to) and not has_bit(left, to) {
        every e in 0..earlier {
          any j in earlier..count {
            extends(terrain, shaded, (old @endings)[e], @endings[j], Move { from: here, to })
          }
        }
      }
    }

    to: Clearing = left.trailing_zeros()
    left &= left - 1
    saved = if can_save & (ways_in == only(to)) { only(here) } else { 0 }
    move = Ending { team: prime_of(to), seen: terrain.views[to], saved }
    write_with_move(edit @endings, earlier, move, count)
    prove every e in 0..earlier {
      extends(terrain, shaded, (old @endings)[e], @endings[count + e], Move { from: here, to })
    }

    count += earlier
  }

  write_with_move(
    edit @endings,
    earlier,
    Ending { team: prime_of(here), seen: terrain.views[here] },
    0,
  )
  prove every e in 0..earlier {
    extends(terrain, shaded, (old @endings)[e], @endings[e], Move { from: here, to: here })
  }

  @ending_count = count
  true
}

// Adds a move to the first `count` endings, and writes the results from `endings[first]` on.
inline fn write_with_move(
  edit endings: [Ending; max_endings],
  count: Size,
  move: Ending,
  first: Size,
) {
  require first + count <= max_endings
  proved require first == 0 or first >= count
  claim every j in 0..max_endings {
    if first <= j < first + count {
      is_joined((old endings)[j - first], move, endings[j])
    } else {
      endings[j] == (old endings)[j]
    }
  }

  for i in 0..count { endings[first + i] = endings[i].with_move(move) }
}

// The product can't overflow, since teams are only numbered by primes if every product fits.
inline fn Ending.with_move(self, move: Ending) -> Ending {
  Ending { team: @team * move.team, seen: @seen | move.seen, saved: @saved | move.saved }
}

// Tries the next few turns, and returns how many. It writes from `outcomes[count]` on those that
// shade none of `kept`, and that make progress. A turn makes none if the pony could then be
// anywhere out of sight, since the rangers might as well have started there.
pub inline fn Successors.advance(
  edit self,
  terrain: Terrain,
  numbering: Numbering,
  origin: u32,
  kept: Clearings,
  edit outcomes: [Outcome],
  edit count: Size,
) -> Size {
  require not @is_done, count <= outcomes.size
  claim old count <= count <= outcomes.size and outcomes[..old count] == (old outcomes)[..old count]
  claim every team: Number {
    every mask: Clearings {
      if kept == 0 and (old self).will_reach(terrain, numbering, team.value, mask) {
        @will_reach(terrain, numbering, team.value, mask)
          or has_outcome(outcomes[..count], team.value, mask)
      }
    }
  }

  (seen, watched) = look_out(terrain, @blockers)
  unseen = terrain.everywhere & ~seen
  shaded = @run_pony(terrain, watched) & unseen
  spec current = moves_of(@blockers)
  spec before = self
  prove unseen == hidden(terrain, ends(current))

  is_worth_joining = shaded != unseen or @can_endings_save
  if is_worth_joining {
    team = numbering.team_at(@blockers, blocker => blocker.to)
    prove @blockers.map(blocker => blocker.to) == ends(current)
    join_endings(
      @endings[..@ending_count],
      Outcome { team, shaded, origin },
      unseen,
      kept,
      edit outcomes,
      edit count,
    )
  }

  prove every team: Number {
    every mask: Clearings {
      if kept == 0
          and before.is_set_up(terrain)
          and before.ends_in(terrain, numbering, current, team.value, mask) {
        has_outcome(outcomes[..count], team.value, mask)
      }
    }
  } by {
    progress_is_written(before, terrain, numbering, shaded, outcomes[..count], team.value, mask)
  }

  @is_done = not next_moves(edit @blockers)
  prove every team: Number {
    every mask: Clearings {
      if before.will_reach(terrain, numbering, team.value, mask) {
        @will_reach(terrain, numbering, team.value, mask)
          or (before.is_set_up(terrain)
            and before.ends_in(terrain, numbering, current, team.value, mask))
      }
    }
  } by {
    later_turns_remain(before, self, terrain, numbering, team.value, mask)
  }

  if is_worth_joining { @ending_count } else { 0 }
}

pub spec fn has_outcome(outcomes: [Outcome], team: Int, shaded: Clearings) -> Bool {
  any outcome in outcomes { outcome.team == team and outcome.shaded & ~shaded == 0 }
}

// Returns what the blockers see at the end of the turn, and what they see all through it.
inline fn look_out(terrain: Terrain, blockers: [Blocker]) -> (Clearings, Clearings) {
  claim every c in 0..max_clearings {
    has_bit(result.0, c) == terrain.is_in_sight(ends(moves_of(blockers)), c)
  }

  claim every c in 0..max_clearings {
    if is_watched(terrain, moves_of(blockers), c) { has_bit(result.1, c) }
  }

  var seen = u64(0), watched = u64(0)
  for i, blocker in blockers {
    invariant every c in 0..max_clearings {
      has_bit(seen, c) == any j in 0..i { has_bit(terrain.views[blockers[j].to], c) }
    }

    seen |= terrain.views[blocker.to]
    watched |= if blocker.from == blocker.to { terrain.views[blocker.to] } else { 0 }
  }

  prove every j in 0..blockers.size { ends(moves_of(blockers))[j] == blockers[j].to }
  (seen, watched)
}

// `blocked` is what the blockers' moves alone would leave.
inline fn join_endings(
  endings: [Ending],
  blocked: Outcome,
  unseen: Clearings,
  kept: Clearings,
  edit outcomes: [Outcome],
  edit count: Size,
) {
  require count <= outcomes.size
  claim old count <= count <= outcomes.size and outcomes[..old count] == (old outcomes)[..old count]
  claim every ending in endings {
    if kept == 0 {
      is_written(outcomes[..count], blocked.team, blocked.shaded, unseen, ending)
    }
  }

  var next = count
  for ending in endings {
    shaded = blocked.shaded & ~(ending.seen | ending.saved)
    outcomes[next] = Outcome { team: blocked.team * ending.team, shaded, origin: blocked.origin }
    next += Int((shaded != unseen & ~ending.seen) & (shaded & kept == 0))
  }

  count = next
}

// Returns where the pony can get to by the trails that no blocker walks.
inline fn Successors.run_pony(edit self, terrain: Terrain, watched: Clearings) -> Clearings {
  spec moves = moves_of(old @blockers)
  spec is_ready = (old self).is_set_up(terrain) and every c in 0..max_clearings {
    if is_watched(terrain, moves, c) { has_bit(watched, c) }
  }

  claim self == Successors { ..old self, open_trails: @open_trails }
  claim if is_ready { is_reached(terrain, moves, @shaded, terrain.speed, result) }

  if terrain.speed == 0 { return @shaded }

  close_walked_trails(terrain, @blockers, edit @open_trails)
  var reached = @first_trail(terrain) & ~watched
  prove if is_ready { is_reached(terrain, moves, @shaded, 1, reached) }
  for trails in 1..terrain.speed {
    invariant if is_ready { is_reached(terrain, moves, @shaded, trails, reached) }

    further = @next_trail(terrain, reached) & ~watched
    if terrain.speed > max_speed_run_in_full and further == reached {
      proof chase.reach_grows(terrain, moves, @shaded, trails, terrain.speed)
      break
    }

    reached = further
  }

  reached
}

// Every trail that's walked has a post at one end, so only the posts' trails are kept up.
inline fn close_walked_trails(
  terrain: Terrain,
  blockers: [Blocker],
  edit open_trails: [Clearings; max_clearings],
) {
  claim are_open(terrain, blockers, open_trails)

  for i, blocker in blockers {
    invariant every j in 0..i {
      open_trails[blockers[j].from] == terrain.trails[blockers[j].from]
    }

    open_trails[blocker.from] = terrain.trails[blocker.from]
  }

  for i, blocker in blockers {
    invariant every other in blockers { open_trails[other.from] & ~terrain.trails[other.from] == 0 }
    invariant every j in 0..i {
      not has_bit(open_trails[blockers[j].from], blockers[j].to)
        and not has_bit(open_trails[blockers[j].to], blockers[j].from)
    }

    open_trails[blocker.from] &= ~only(blocker.to)
    open_trails[blocker.to] &= ~only(blocker.from)
  }
}

inline fn Successors.first_trail(self, terrain: Terrain) -> Clearings {
  spec is_ready =
    @is_set_up(terrain) and terrain.speed > 0 and are_open(terrain, @blockers, @open_trails)
  claim if is_ready {
    is_one_trail_on(terrain, moves_of(@blockers), @shaded, result)
  }

  var reached = @after_first_trail
  for blocker in @blockers {
    invariant if is_ready {
      is_one_trail_on(terrain, moves_of(@blockers), @shaded, reached)
    }

    proof if is_ready {
      open_trails_are_runnable(
        terrain,
        moves_of(@blockers),
        blocker.from,
        @open_trails[blocker.from],
        @shaded,
      )
    }

    reached |= u64(@open_trails[blocker.from] & @shaded != 0) << blocker.from
  }

  reached
}

inline fn Successors.next_trail(self, terrain: Terrain, reached: Clearings) -> Clearings {
  spec is_ready = @is_set_up(terrain) and are_open(terrain, @blockers, @open_trails)
  claim if is_ready {
    is_one_trail_on(terrain, moves_of(@blockers), reached, result)
  }

  var further = reached | (terrain.around(reached & ~@posts) & ~@posts)
  for blocker in @blockers {
    invariant if is_ready {
      is_one_trail_on(terrain, moves_of(@blockers), reached, further)
    }

    open = @open_trails[blocker.from]
    proof if is_ready {
      open_trails_are_runnable(terrain, moves_of(@blockers), blocker.from, open, reached)
    }

    // The pony can run to the post by an open trail, and on from it if it has got there. Both are
    // hard to predict, so neither is a branch. 0 - 1 wraps around to a mask with every bit set.
    further |= u64(open & reached != 0) << blocker.from
    all_if_post_is_reached = 0 -% ((reached >> blocker.from) & 1)
    further |= open & all_if_post_is_reached
  }

  further
}

// Counts through the blockers' moves like an odometer. Returns false after the last.
inline fn next_moves(edit blockers: [Blocker]) -> Bool {
  claim are_same_rangers(blockers, old blockers)
  claim every turn: Moves {
    if is_ahead(old blockers, turn.moves) and turn.moves != moves_of(old blockers) {
      result and is_ahead(blockers, turn.moves)
    }
  }

  walker = blockers.find_last_where(blocker => blocker.untried != 0) else {
    prove every turn: Moves {
      if is_ahead(blockers, turn.moves) { turn.moves == moves_of(blockers) }
    } by {
      untried_move_comes_first(blockers, turn.moves, blockers.size)
    }

    return false
  }

  edit blocker = blockers[walker]
  blocker.to = blocker.untried.trailing_zeros()
  blocker.untried &= blocker.untried - 1
  restart_blockers(edit blockers, walker + 1)
  prove every turn: Moves {
    if is_ahead(old blockers, turn.moves) and turn.moves != moves_of(old blockers) {
      is_ahead(blockers, turn.moves)
    }
  } by {
    odometer_skips_nothing(old blockers, blockers, walker, turn.moves)
  }

  true
}

// A blocker's first choice is to stay. It makes no difference which of two in one clearing takes
// which trail, so the second never gets further through the choices than the first.
inline fn restart_blockers(edit blockers: [Blocker], first: Size) {
  require first <= blockers.size
  claim are_same_rangers(blockers, old blockers)
    and every i in 0..first { blockers[i] == (old blockers)[i] }
  claim every i in first..blockers.size { is_restarted(blockers, i) }

  for i in first..blockers.size {
    here = blockers[i].from
    var untried = blockers[i].walks
    if i > 0 and blockers[i - 1].from == here {
      last = blockers[i - 1].to
      untried &= if last == here { 0 } else { only(last) | (only(last) - 1) }
    }

    (blockers[i].to, blockers[i].untried) = (here, untried)
  }
}
