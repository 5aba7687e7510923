// The search's inner loop, which tries every way for the rangers to move. It follows the same rules
// as rules.stet, but works out once whatever a state's turns have in common.
import ./park { Clearing, Clearings, Park, each_clearing, max_clearings, only }

// Where one trail can take the pony, leaving aside what the rangers can see.
type FirstTrail {
  certain: Clearings,  // whichever trails the rangers walk
  // unless the rangers who leave these clearings take every trail that the pony could
  contested: Clearings,
}

// One ranger's place in the loop over all turns. The masks include the rangers before this one.
type Choice { untried: Clearings = 0, seen: Clearings = 0, watched: Clearings = 0 }

// Scratch space for a team of one size, which is reused so that trying turns allocates nothing.
pub type Successors {
  destinations: List<Clearing>,
  choices: List<Choice>,
  open_trails: [Clearings; max_clearings],
  pub readonly turns_tried: Int = 0,
}

pub fn Successors.new(park: Park, ranger_count: Size) -> Successors {
  Successors {
    destinations: List.filled(ranger_count, 0),
    choices: List.filled(ranger_count, Choice {}),
    open_trails: park.trails,
  }
}

// Calls visit with the rangers' destinations and the shading after each turn that makes progress. A
// turn makes none if the pony could then be anywhere out of sight, since the rangers might as well
// have started there. No clearing in `shaded` may be in the rangers' sight.
pub inline fn Successors.each<E>(
  edit self,
  park: Park,
  rangers: [Clearing],
  shaded: Clearings,
  visit: fn([Clearing], Clearings) fails E,
) {
  require rangers.size > 0, rangers.size == @choices.size, rangers.size == @destinations.size

  everywhere = park.everywhere()
  first = first_trail(park, rangers, shaded)
  if first.certain == everywhere { return }

  // This counts through the turns like an odometer, with each ranger's first choice being to stay.
  var decided = 0, seen = u64(0), watched = u64(0)
  loop {
    for ranger in decided..rangers.size {
      here = rangers[ranger]
      seen |= park.view(here)
      watched |= park.view(here)
      @destinations[ranger] = here
      @choices[ranger] = Choice { untried: @trails_to_try(park, rangers, ranger), seen, watched }
    }

    var reached = first.certain & ~watched
    if reached | seen != everywhere and (first.contested != 0 or park.speed > 1) {
      reached = @run_pony(park, rangers, shaded, first, watched, everywhere & ~seen)
    }

    @turns_tried += 1
    if reached | seen != everywhere { visit(@destinations, reached & ~seen) }

    walker = @choices.find_last_where(choice => choice.untried != 0) else return
    untried = @choices[walker].untried
    earlier = if walker == 0 { Choice {} } else { @choices[walker - 1] }
    to = untried.trailing_zeros()
    seen = earlier.seen | park.view(to)
    watched = earlier.watched
    @destinations[walker] = to
    @choices[walker] = Choice { untried: untried & (untried - 1), seen, watched }
    decided = walker + 1
  }
}

// It makes no difference which of two rangers in one clearing takes which trail, so the second
// never gets further through the choices than the first.
inline fn Successors.trails_to_try(
  self,
  park: Park,
  rangers: [Clearing],
  ranger: Int,
) -> Clearings {
  here = rangers[ranger]
  if ranger == 0 or rangers[ranger - 1] != here { return park.trails[here] }
  last = @destinations[ranger - 1]
  if last == here { 0 } else { park.trails[here] & (only(last) | (only(last) - 1)) }
}

// The pony doesn't begin where a ranger does, so a ranger can only meet it on its first trail if
// it's heading for the clearing that the ranger has left.
fn first_trail(park: Park, rangers: [Clearing], shaded: Clearings) -> FirstTrail {
  var first = FirstTrail { certain: shaded, contested: 0 }
  if park.speed == 0 { return first }
  each_clearing(park.everywhere() & ~shaded, clearing => {
    ways_in = park.trails[clearing] & shaded
    if ways_in == 0 { return }
    if ways_in.count_ones() > rangers.count(ranger => ranger == clearing) {
      first.certain |= only(clearing)
    } else {
      first.contested |= only(clearing)
    }
  })

  first
}

// Returns where the pony can get to by the trails that no ranger walks. It stops early once that
// includes all of `unseen`.
inline fn Successors.run_pony(
  edit self,
  park: Park,
  rangers: [Clearing],
  shaded: Clearings,
  first: FirstTrail,
  watched: Clearings,
  unseen: Clearings,
) -> Clearings {
  for ranger, from in rangers {
    to = @destinations[ranger]
    @open_trails[from] &= ~only(to)
    @open_trails[to] &= ~only(from)
  }

  var reached = first.certain
  each_clearing(first.contested, clearing => {
    if @open_trails[clearing] & shaded != 0 { reached |= only(clearing) }
  })

  reached &= ~watched
  var frontier = reached & ~shaded
  for _ in 1..park.speed {
    if frontier == 0 or unseen & ~reached == 0 { break }
    var next = u64(0)
    each_clearing(frontier, clearing => { next |= @open_trails[clearing] })
    frontier = next & ~(reached | watched)
    reached |= frontier
  }

  for ranger, from in rangers {
    to = @destinations[ranger]
    @open_trails[from] = park.trails[from]
    @open_trails[to] = park.trails[to]
  }

  reached
}
