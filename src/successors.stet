// The search's inner loop, which tries every way for the rangers to move. It follows the same rules
// as rules.stet, but works out once whatever a state's turns have in common.
//
// Only some rangers, the blockers, can change where the pony gets to in a way that depends on each
// other. The pony is run once for each of their combinations of moves. The others' combinations are
// listed once, as endings that fit any of those.
import ./chase { Moves, Number, after, can_reach, ends, hidden, is_watched }
import ./park { Clearing, Clearings, each_clearing, max_clearings, only }
import ./rules { Move, is_walked }
import ./team { Numbering, Team, prime_of }
import ./terrain { Terrain, is_near }

part proofs/blockers

// The most turns that one call of `Successors.advance` tries.
pub const max_endings = 256

// Where the rangers are and what's shaded after a turn from one of the round's origins.
pub data Outcome { team: Team, shaded: Clearings, origin: u32 }

// One combination of moves for the rangers who aren't blockers.
type Ending { team: Team = 1, seen: Clearings = 0, saved: Clearings = 0 }

// One blocker's place in the loop over all turns.
type Blocker { from: Clearing, to: Clearing, walks: Clearings, untried: Clearings }

// A position in one state's turns. It's reused, so that trying turns allocates nothing.
pub type Successors {
  blockers: List<Blocker> = [],
  posts: Clearings = 0,  // the blockers' clearings
  endings: [Ending; max_endings] = [Ending {}; max_endings],
  ending_count: Size = 0,
  can_endings_save: Bool = false,
  shaded: Clearings = 0,
  after_first_trail: Clearings = 0,  // leaving aside the posts, and what the rangers can see
  open_trails: [Clearings; max_clearings] = [0; max_clearings],
  pub readonly is_done: Bool = true,
}

pub fn Successors.new() -> Successors { Successors {} }

// A turn that's still to come will leave this team, with no more than this shaded.
pub spec fn Successors.will_reach(
  self,
  terrain: Terrain,
  numbering: Numbering,
  team: Int,
  shaded: Clearings,
) -> Bool {
  opaque

  not @is_done and @is_set_up(terrain) and any turn: Moves {
    is_ahead(@blockers, turn.moves) and @ends_in(terrain, numbering, turn.moves, team, shaded)
  }
}

// Each ranger may stay, or go to one of their `walks`, which are the same for rangers who share a
// clearing. The rangers are in rising order, and no clearing in `shaded` may be in their sight.
// `savable` is as `Terrain.savable` gives it.
pub inline fn Successors.begin(
  edit self,
  terrain: Terrain,
  numbering: Numbering,
  rangers: [Clearing],
  walks: [Clearings],
  shaded: Clearings,
  savable: Clearings,
) {
  @is_done = savable == 0
  if @is_done { return }

  @blockers.clear()
  (@posts, @endings[0], @ending_count, @can_endings_save) = (0, Ending {}, 1, false)

  // Only the clearings that the pony could run through on its way to a savable one are worth
  // blocking.
  clear = terrain.everywhere & ~shaded
  routes = if terrain.speed < 2 {
    0
  } else {
    terrain.spread(savable, clear, terrain.speed - 1)
      & terrain.spread(shaded, clear, terrain.speed)
      & ~lone_clearings(terrain, rangers, clear)
  }

  for i, here in rangers {
    is_shared = (i > 0 and rangers[i - 1] == here) or rangers.get(i + 1) == here
    if is_shared
        or terrain.views[here] & routes != 0
        or not numbering.is_by_primes
        or not @add_to_endings(terrain, here, walks[i], shaded) {
      @blockers.push(Blocker { from: here, to: here, walks: walks[i], untried: 0 })
      @posts |= only(here)
    }
  }

  @shaded = shaded
  @after_first_trail = if terrain.speed == 0 { shaded } else { terrain.around(shaded) & ~@posts }
  restart_blockers(edit @blockers, 0)
}

// The rangers' clearings that have no unshaded neighbor, and so lie on the way to nowhere.
inline fn lone_clearings(terrain: Terrain, rangers: [Clearing], clear: Clearings) -> Clearings {
  var lone = u64(0)
  for here in rangers {
    lone |= if terrain.trails[here] & clear == 0 { only(here) } else { 0 }
  }

  lone
}

// Returns false if there would be too many endings.
inline fn Successors.add_to_endings(
  edit self,
  terrain: Terrain,
  here: Clearing,
  walks: Clearings,
  shaded: Clearings,
) -> Bool {
  trails = terrain.trails[here]
  earlier = @ending_count
  if earlier * (walks.count_ones() + 1) > max_endings { return false }

  // A ranger saves the clearing behind them by taking the only trail that the pony could come by.
  ways_in = trails & shaded
  can_save = ways_in.is_power_of_two() and (terrain.speed == 1 or ways_in == trails)
  @can_endings_save = @can_endings_save or can_save

  var count = earlier
  each_clearing(walks, to => {
    saved = if can_save & (ways_in == only(to)) { only(here) } else { 0 }
    move = Ending { team: prime_of(to), seen: terrain.views[to], saved }
    for i in 0..earlier { @endings[count + i] = @endings[i].with_move(move) }
    count += earlier
  })

  stay = Ending { team: prime_of(here), seen: terrain.views[here] }
  for edit ending in @endings[..earlier] { ending = ending.with_move(stay) }
  @ending_count = count
  true
}

// The product can't overflow, since teams are only numbered by primes if every product fits.
inline fn Ending.with_move(self, move: Ending) -> Ending {
  Ending { team: @team * move.team, seen: @seen | move.seen, saved: @saved | move.saved }
}

// Tries the next few turns, and returns how many. It writes from `outcomes[count]` on those that
// shade none of `kept`, and that make progress. A turn makes none if the pony could then be
// anywhere out of sight, since the rangers might as well have started there.
pub inline fn Successors.advance(
  edit self,
  terrain: Terrain,
  numbering: Numbering,
  origin: u32,
  kept: Clearings,
  edit outcomes: [Outcome],
  edit count: Size,
) -> Size {
  require not @is_done, count <= outcomes.size
  claim old count <= count <= outcomes.size and outcomes[..old count] == (old outcomes)[..old count]
  claim every team: Number {
    every mask: Clearings {
      if kept == 0 and (old self).will_reach(terrain, numbering, team.value, mask) {
        @will_reach(terrain, numbering, team.value, mask)
          or has_outcome(outcomes[..count], team.value, mask)
      }
    }
  }

  (seen, watched) = look_out(terrain, @blockers)
  unseen = terrain.everywhere & ~seen
  shaded = @run_pony(terrain, watched) & unseen
  spec current = moves_of(@blockers)
  spec before = self
  prove unseen == hidden(terrain, ends(current))
  prove if @is_set_up(terrain) { shaded & ~after(terrain, current, @shaded) == 0 }

  is_worth_joining = shaded != unseen or @can_endings_save
  if is_worth_joining {
    team = numbering.team_at(@blockers, blocker => blocker.to)
    prove @blockers.map(blocker => blocker.to) == ends(current)
    join_endings(
      @endings[..@ending_count],
      Outcome { team, shaded, origin },
      unseen,
      kept,
      edit outcomes,
      edit count,
    )
  }

  prove every team: Number {
    every mask: Clearings {
      if kept == 0
          and before.is_set_up(terrain)
          and before.ends_in(terrain, numbering, current, team.value, mask) {
        has_outcome(outcomes[..count], team.value, mask)
      }
    }
  } by {
    progress_is_written(before, terrain, numbering, shaded, outcomes[..count], team.value, mask)
  }

  @is_done = not next_moves(edit @blockers)
  prove every team: Number {
    every mask: Clearings {
      if before.will_reach(terrain, numbering, team.value, mask) {
        @will_reach(terrain, numbering, team.value, mask)
          or (before.is_set_up(terrain)
            and before.ends_in(terrain, numbering, current, team.value, mask))
      }
    }
  } by {
    later_turns_remain(before, self, terrain, numbering, team.value, mask)
  }

  if is_worth_joining { @ending_count } else { 0 }
}

pub spec fn has_outcome(outcomes: [Outcome], team: Int, shaded: Clearings) -> Bool {
  any outcome in outcomes { outcome.team == team and outcome.shaded & ~shaded == 0 }
}

// Returns what the blockers see at the end of the turn, and what they see all through it.
inline fn look_out(terrain: Terrain, blockers: [Blocker]) -> (Clearings, Clearings) {
  claim every c in 0..max_clearings {
    has_bit(result.0, c) == terrain.is_in_sight(ends(moves_of(blockers)), c)
  }

  claim every c in 0..max_clearings {
    if is_watched(terrain, moves_of(blockers), c) { has_bit(result.1, c) }
  }

  var seen = u64(0), watched = u64(0)
  for i, blocker in blockers {
    invariant every c in 0..max_clearings {
      has_bit(seen, c) == any j in 0..i { has_bit(terrain.views[blockers[j].to], c) }
    }

    invariant every j in 0..i {
      if blockers[j].from == blockers[j].to { terrain.views[blockers[j].to] & ~watched == 0 }
    }

    seen |= terrain.views[blocker.to]
    watched |= if blocker.from == blocker.to { terrain.views[blocker.to] } else { 0 }
  }

  prove every j in 0..blockers.size { ends(moves_of(blockers))[j] == blockers[j].to }
  (seen, watched)
}

// `blocked` is what the blockers' moves alone would leave.
inline fn join_endings(
  endings: [Ending],
  blocked: Outcome,
  unseen: Clearings,
  kept: Clearings,
  edit outcomes: [Outcome],
  edit count: Size,
) {
  require count <= outcomes.size
  claim old count <= count <= outcomes.size and outcomes[..old count] == (old outcomes)[..old count]
  claim every ending in endings {
    if kept == 0 {
      is_written(outcomes[..count], blocked.team, blocked.shaded, unseen, ending)
    }
  }

  var next = count
  for i, ending in endings {
    invariant count <= next <= outcomes.size and outcomes[..count] == (old outcomes)[..count]
    invariant every j in 0..i {
      if kept == 0 {
        is_written(outcomes[..next], blocked.team, blocked.shaded, unseen, endings[j])
      }
    }

    shaded = blocked.shaded & ~(ending.seen | ending.saved)
    outcomes[next] = Outcome { team: blocked.team * ending.team, shaded, origin: blocked.origin }
    next += Int((shaded != unseen & ~ending.seen) & (shaded & kept == 0))
  }

  count = next
}

// Returns where the pony can get to by the trails that no blocker walks.
inline fn Successors.run_pony(edit self, terrain: Terrain, watched: Clearings) -> Clearings {
  spec moves = moves_of(old @blockers)
  spec is_ready = (old self).is_set_up(terrain) and every c in 0..max_clearings {
    if is_watched(terrain, moves, c) { has_bit(watched, c) }
  }

  claim self == Successors { ..old self, open_trails: @open_trails }
  claim if is_ready { is_reached(terrain, moves, @shaded, terrain.speed, result) }

  if terrain.speed == 0 { return @shaded }

  close_walked_trails(terrain, @blockers, edit @open_trails)
  var reached = @first_trail(terrain) & ~watched
  prove if is_ready { is_reached(terrain, moves, @shaded, 1, reached) }
  for trails in 1..terrain.speed {
    invariant if is_ready { is_reached(terrain, moves, @shaded, trails, reached) }

    further = @next_trail(terrain, reached) & ~watched
    if terrain.speed > 3 and further == reached {
      proof chase.reach_grows(terrain, moves, @shaded, trails, terrain.speed)
      break
    }

    reached = further
  }

  reached
}

// Every trail that's walked has a post at one end, so only the posts' trails are kept up.
inline fn close_walked_trails(
  terrain: Terrain,
  blockers: [Blocker],
  edit open_trails: [Clearings; max_clearings],
) {
  claim are_open(terrain, blockers, open_trails)

  for i, blocker in blockers {
    invariant every j in 0..i {
      open_trails[blockers[j].from] == terrain.trails[blockers[j].from]
    }

    open_trails[blocker.from] = terrain.trails[blocker.from]
  }

  for i, blocker in blockers {
    invariant every other in blockers { open_trails[other.from] & ~terrain.trails[other.from] == 0 }
    invariant every j in 0..i {
      not has_bit(open_trails[blockers[j].from], blockers[j].to)
        and not has_bit(open_trails[blockers[j].to], blockers[j].from)
    }

    open_trails[blocker.from] &= ~only(blocker.to)
    open_trails[blocker.to] &= ~only(blocker.from)
  }
}

inline fn Successors.first_trail(self, terrain: Terrain) -> Clearings {
  spec is_ready =
    @is_set_up(terrain) and terrain.speed > 0 and are_open(terrain, @blockers, @open_trails)
  claim if is_ready {
    is_one_trail_on(terrain, moves_of(@blockers), @shaded, result)
  }

  var reached = @after_first_trail
  for blocker in @blockers {
    invariant if is_ready {
      is_one_trail_on(terrain, moves_of(@blockers), @shaded, reached)
    }

    proof if is_ready {
      open_trails_are_runnable(
        terrain,
        moves_of(@blockers),
        blocker.from,
        @open_trails[blocker.from],
        @shaded,
      )
    }

    reached |= u64(@open_trails[blocker.from] & @shaded != 0) << blocker.from
  }

  reached
}

inline fn Successors.next_trail(self, terrain: Terrain, reached: Clearings) -> Clearings {
  spec is_ready = @is_set_up(terrain) and are_open(terrain, @blockers, @open_trails)
  claim if is_ready {
    is_one_trail_on(terrain, moves_of(@blockers), reached, result)
  }

  var further = reached | (terrain.around(reached & ~@posts) & ~@posts)
  for blocker in @blockers {
    invariant if is_ready {
      is_one_trail_on(terrain, moves_of(@blockers), reached, further)
    }

    open = @open_trails[blocker.from]
    proof if is_ready {
      open_trails_are_runnable(terrain, moves_of(@blockers), blocker.from, open, reached)
    }

    further |= u64(open & reached != 0) << blocker.from
    further |= open & (0 -% ((reached >> blocker.from) & 1))
  }

  further
}

// Counts through the blockers' moves like an odometer. Returns false after the last.
inline fn next_moves(edit blockers: [Blocker]) -> Bool {
  claim are_same_rangers(blockers, old blockers)
  claim every turn: Moves {
    if is_ahead(old blockers, turn.moves) and turn.moves != moves_of(old blockers) {
      result and is_ahead(blockers, turn.moves)
    }
  }

  walker = blockers.find_last_where(blocker => blocker.untried != 0) else {
    prove every turn: Moves {
      if is_ahead(blockers, turn.moves) { turn.moves == moves_of(blockers) }
    } by {
      untried_move_comes_first(blockers, turn.moves, blockers.size)
    }

    return false
  }

  edit blocker = blockers[walker]
  blocker.to = blocker.untried.trailing_zeros()
  blocker.untried &= blocker.untried - 1
  restart_blockers(edit blockers, walker + 1)
  prove every turn: Moves {
    if is_ahead(old blockers, turn.moves) and turn.moves != moves_of(old blockers) {
      is_ahead(blockers, turn.moves)
    }
  } by {
    odometer_skips_nothing(old blockers, blockers, walker, turn.moves)
  }

  true
}

// A blocker's first choice is to stay. It makes no difference which of two in one clearing takes
// which trail, so the second never gets further through the choices than the first.
inline fn restart_blockers(edit blockers: [Blocker], first: Size) {
  require first <= blockers.size
  claim are_same_rangers(blockers, old blockers)
    and every i in 0..first { blockers[i] == (old blockers)[i] }
  claim every i in first..blockers.size { is_restarted(blockers, i) }

  for i in first..blockers.size {
    invariant are_same_rangers(blockers, old blockers)
      and every j in 0..first { blockers[j] == (old blockers)[j] }
    invariant every j in first..i { is_restarted(blockers, j) }

    here = blockers[i].from
    var untried = blockers[i].walks
    if i > 0 and blockers[i - 1].from == here {
      last = blockers[i - 1].to
      untried &= if last == here { 0 } else { only(last) | (only(last) - 1) }
    }

    (blockers[i].to, blockers[i].untried) = (here, untried)
  }
}
