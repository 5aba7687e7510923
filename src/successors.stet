// The search's inner loop, which tries every way for the rangers to move. It follows the same rules
// as rules.stet, but works out once whatever a state's turns have in common.
//
// Only some rangers, the blockers, can change where the pony gets to in a way that depends on each
// other. The pony is run once for each of their combinations of moves. The others' combinations are
// listed once, as endings that fit any of those.
import ./park { Clearing, Clearings, each_clearing, max_clearings, only }
import ./team { Numbering, Team, prime_of }
import ./terrain { Terrain }

// The most turns that one call of `Successors.advance` visits.
pub const max_endings = 256

// One combination of moves for the rangers who aren't blockers.
type Ending { team: Team = 1, seen: Clearings = 0, saved: Clearings = 0 }

// One blocker's place in the loop over all turns.
type Blocker { from: Clearing, to: Clearing, walks: Clearings, untried: Clearings }

// A position in one state's turns. It's reused, so that trying turns allocates nothing.
pub type Successors {
  blockers: List<Blocker> = [],
  posts: Clearings = 0,  // the blockers' clearings
  endings: [Ending; max_endings] = [Ending {}; max_endings],
  ending_count: Size = 0,
  can_endings_save: Bool = false,
  shaded: Clearings = 0,
  after_first_trail: Clearings = 0,  // leaving aside the posts, and what the rangers can see
  open_trails: [Clearings; max_clearings] = [0; max_clearings],
  pub readonly is_done: Bool = true,
}

pub fn Successors.new() -> Successors { Successors {} }

// Each ranger may stay, or go to one of their `walks`, which are the same for rangers who share a
// clearing. The rangers are in rising order, and no clearing in `shaded` may be in their sight.
// `savable` is as `Terrain.savable` gives it.
pub inline fn Successors.begin(
  edit self,
  terrain: Terrain,
  numbering: Numbering,
  rangers: [Clearing],
  walks: [Clearings],
  shaded: Clearings,
  savable: Clearings,
) {
  @is_done = savable == 0
  if @is_done { return }

  @blockers.clear()
  (@posts, @endings[0], @ending_count, @can_endings_save) = (0, Ending {}, 1, false)

  // Only the clearings that the pony could run through on its way to a savable one are worth
  // blocking.
  clear = terrain.everywhere & ~shaded
  routes = if terrain.speed < 2 {
    0
  } else {
    terrain.spread(savable, clear, terrain.speed - 1)
      & terrain.spread(shaded, clear, terrain.speed)
      & ~lone_clearings(terrain, rangers, clear)
  }

  for i, here in rangers {
    is_shared = (i > 0 and rangers[i - 1] == here) or rangers.get(i + 1) == here
    if is_shared
        or terrain.views[here] & routes != 0
        or not numbering.is_by_primes
        or not @add_to_endings(terrain, here, walks[i], shaded) {
      @blockers.push(Blocker { from: here, to: here, walks: walks[i], untried: 0 })
      @posts |= only(here)
    }
  }

  @shaded = shaded
  @after_first_trail = if terrain.speed == 0 { shaded } else { terrain.around(shaded) & ~@posts }
  @restart_blockers(0)
}

// The rangers' clearings that have no unshaded neighbor, and so lie on the way to nowhere.
inline fn lone_clearings(terrain: Terrain, rangers: [Clearing], clear: Clearings) -> Clearings {
  var lone = u64(0)
  for here in rangers {
    lone |= if terrain.trails[here] & clear == 0 { only(here) } else { 0 }
  }

  lone
}

// Returns false if there would be too many endings.
inline fn Successors.add_to_endings(
  edit self,
  terrain: Terrain,
  here: Clearing,
  walks: Clearings,
  shaded: Clearings,
) -> Bool {
  trails = terrain.trails[here]
  earlier = @ending_count
  if earlier * (walks.count_ones() + 1) > max_endings { return false }

  // A ranger saves the clearing behind them by taking the only trail that the pony could come by.
  ways_in = trails & shaded
  can_save = ways_in.is_power_of_two() and (terrain.speed == 1 or ways_in == trails)
  @can_endings_save = @can_endings_save or can_save

  var count = earlier
  each_clearing(walks, to => {
    saved = if can_save & (ways_in == only(to)) { only(here) } else { 0 }
    move = Ending { team: prime_of(to), seen: terrain.views[to], saved }
    for i in 0..earlier { @endings[count + i] = @endings[i].with_move(move) }
    count += earlier
  })

  stay = Ending { team: prime_of(here), seen: terrain.views[here] }
  for edit ending in @endings[..earlier] { ending = ending.with_move(stay) }
  @ending_count = count
  true
}

// The product can't overflow, since teams are only numbered by primes if every product fits.
inline fn Ending.with_move(self, move: Ending) -> Ending {
  Ending { team: @team * move.team, seen: @seen | move.seen, saved: @saved | move.saved }
}

// Visits the next few turns, with the team and the shading after each, and whether it makes
// progress. A turn makes none if the pony could then be anywhere out of sight, since the rangers
// might as well have started there. Such turns may be left out.
pub inline fn Successors.advance(
  edit self,
  terrain: Terrain,
  numbering: Numbering,
  visit: fn(Team, Clearings, Bool),
) {
  require not @is_done

  var seen = u64(0), watched = u64(0)
  for blocker in @blockers {
    seen |= terrain.views[blocker.to]
    watched |= if blocker.from == blocker.to { terrain.views[blocker.to] } else { 0 }
  }

  unseen = terrain.everywhere & ~seen
  shaded = @run_pony(terrain, watched) & unseen
  if shaded != unseen or @can_endings_save {
    team = numbering.team_at(@blockers, blocker => blocker.to)
    for ending in @endings[..@ending_count] {
      after = shaded & ~(ending.seen | ending.saved)
      visit(team * ending.team, after, after != unseen & ~ending.seen)
    }
  }

  @next_moves()
}

// Returns where the pony can get to by the trails that no blocker walks.
inline fn Successors.run_pony(edit self, terrain: Terrain, watched: Clearings) -> Clearings {
  if terrain.speed == 0 { return @shaded }

  // Every trail that's walked has a post at one end, so only the posts' trails are kept up.
  for blocker in @blockers { @open_trails[blocker.from] = terrain.trails[blocker.from] }
  for blocker in @blockers {
    @open_trails[blocker.from] &= ~only(blocker.to)
    @open_trails[blocker.to] &= ~only(blocker.from)
  }

  var reached = @after_first_trail
  for blocker in @blockers {
    reached |= u64(@open_trails[blocker.from] & @shaded != 0) << blocker.from
  }

  reached &= ~watched
  for _ in 1..terrain.speed {
    var further = reached | (terrain.around(reached & ~@posts) & ~@posts)
    for blocker in @blockers {
      open = @open_trails[blocker.from]
      further |= u64(open & reached != 0) << blocker.from
      further |= open & (0 -% ((reached >> blocker.from) & 1))
    }

    further &= ~watched
    if terrain.speed > 3 and further == reached { break }
    reached = further
  }

  reached
}

// Counts through the blockers' moves like an odometer.
inline fn Successors.next_moves(edit self) {
  walker = @blockers.find_last_where(blocker => blocker.untried != 0) else {
    @is_done = true
    return
  }

  edit blocker = @blockers[walker]
  blocker.to = blocker.untried.trailing_zeros()
  blocker.untried &= blocker.untried - 1
  @restart_blockers(walker + 1)
}

// A blocker's first choice is to stay. It makes no difference which of two in one clearing takes
// which trail, so the second never gets further through the choices than the first.
inline fn Successors.restart_blockers(edit self, first: Size) {
  for i in first..@blockers.size {
    here = @blockers[i].from
    var untried = @blockers[i].walks
    if i > 0 and @blockers[i - 1].from == here {
      last = @blockers[i - 1].to
      untried &= if last == here { 0 } else { only(last) | (only(last) - 1) }
    }

    (@blockers[i].to, @blockers[i].untried) = (here, untried)
  }
}
