// A park in the form that the search uses, with tables that move a whole mask at once.
import ./park { Clearing, Clearings, Park, max_clearings, each_clearing, only, has }

// How many turns ahead `trim` follows an unshaded patch that no ranger is in.
const lookahead = 4

// The rangers can stand in any of the first `size` clearings, but the pony keeps to `everywhere`.
pub data Layout {
  speed: Int,
  size: Size = 0,
  everywhere: Clearings = 0,
  walks: [Clearings; max_clearings] = [0; max_clearings],  // where a ranger can walk to
  views: [Clearings; max_clearings] = [0; max_clearings],
}

pub type Terrain {
  pub readonly speed: Int,
  pub readonly size: Size,
  pub readonly everywhere: Clearings,
  pub readonly walks: [Clearings; max_clearings],
  pub readonly views: [Clearings; max_clearings],
  pub readonly trails: [Clearings; max_clearings] = [0; max_clearings],  // the pony's
  // For each byte of a mask and each value that it can have, where its clearings' trails lead.
  trails_by_byte: [[Clearings; 256]; 8] = [[0; 256]; 8],
  // What a ranger in each clearing could see, or see next to, after one turn, two turns and so on.
  influence: [[Clearings; lookahead]; max_clearings] = [[0; lookahead]; max_clearings],
}

pub fn Terrain.of(park: Park) -> Terrain {
  var views = [u64(0); max_clearings]
  for clearing in 0..park.names.size { views[clearing] = park.view(clearing) }
  Terrain.new(Layout {
    speed: park.speed,
    size: park.names.size,
    everywhere: park.everywhere(),
    walks: park.trails,
    views,
  })
}

pub fn Terrain.new(layout: Layout) -> Terrain {
  Layout { speed, size, everywhere, walks, views } = layout
  var terrain = Terrain { speed, size, everywhere, walks, views }
  each_clearing(everywhere, clearing => { terrain.trails[clearing] = walks[clearing] & everywhere })
  for clearing in 0..size {
    edit row = terrain.trails_by_byte[clearing / 8]
    bit = 1 << (clearing % 8)
    for lower in 0..bit { row[bit + lower] = row[lower] | terrain.trails[clearing] }
  }

  var influence = views
  for edit seen in influence { seen = terrain.around(seen) }
  for turn in 0..lookahead {
    earlier = influence
    for from in 0..terrain.size {
      each_clearing(walks[from], to => { influence[from] |= earlier[to] })
      terrain.influence[from][turn] = influence[from]
    }
  }

  terrain
}

// These clearings, and those that are one trail from any of them.
pub inline fn Terrain.around(self, clearings: Clearings) -> Clearings {
  var found = clearings
  for byte in 0..8 {
    found |= @trails_by_byte[byte][u8.wrap(clearings >> (8 * byte))]
  }

  found
}

// Adds the clearings that can be reached by at most `steps` trails, without leaving `allowed`.
pub inline fn Terrain.spread(
  self,
  from: Clearings,
  allowed: Clearings,
  steps: Int = max_clearings,
) -> Clearings {
  var reached = from
  for _ in 0..steps {
    further = reached | (@around(reached) & allowed)
    if further == reached { break }
    reached = further
  }

  reached
}

pub inline fn Terrain.seen_by(self, rangers: [Clearing]) -> Clearings {
  var seen = u64(0)
  for clearing in rangers { seen |= @views[clearing] }
  seen
}

pub inline fn Terrain.shaded_at_start(self, rangers: [Clearing]) -> Clearings {
  @everywhere & ~@seen_by(rangers)
}

// The clearings that some turn might leave unshaded, other than by bringing them into view. If
// there are none, the rangers can't make progress.
pub inline fn Terrain.savable(self, rangers: [Clearing], shaded: Clearings) -> Clearings {
  if @speed == 0 { return @everywhere & ~shaded }

  // Nothing holds the pony back more than a ranger who stays.
  before_last_trail = @spread(shaded, ~@seen_by(rangers), @speed - 1)
  var savable = @everywhere & ~@around(before_last_trail)

  // Rangers who leave a clearing save it if they take every trail that the pony could come by.
  var sharing = 0
  for i, here in rangers {
    sharing = if i > 0 and rangers[i - 1] == here { sharing + 1 } else { 1 }
    ways_in = (@trails[here] & before_last_trail).count_ones()
    savable |= if ways_in <= sharing { only(here) } else { 0 }
  }

  savable & @everywhere
}

// Shades the clearings that are bound to be shaded before they can do the rangers any good. The
// same moves catch the pony, in the same number of turns, but far more states turn out to be alike.
pub inline fn Terrain.trim(
  self,
  rangers: [Clearing],
  shaded: Clearings,
  savable: Clearings,
) -> Clearings {
  if @speed == 0 { return shaded }

  // A clearing only matters if it keeps the pony a turn away from one that can be saved.
  seen = @seen_by(rangers)
  useful = @spread(savable, ~shaded, @speed) | seen
  held = @spread(seen, useful)

  // The rest are patches that shrink in every turn, and matter if a ranger can get to them in time.
  var patches = useful & ~held, rescuable = u64(0)
  for turn in 0..lookahead {
    if patches == 0 { break }
    patches &= ~@spread(@everywhere & ~patches, patches, @speed)
    for here in rangers { rescuable |= patches & @influence[here][turn] }
  }

  @everywhere & ~(held | @spread(rescuable | patches, useful))
}

// The ground that stays clear if the rangers stand still for good, leaving out any clearing in
// which a ranger guards nothing.
pub inline fn Terrain.held_ground(self, rangers: [Clearing], shaded: Clearings) -> Clearings {
  if @speed == 0 { return @everywhere & ~shaded }
  settled = @spread(shaded, ~@seen_by(rangers))
  @around(@everywhere & ~@around(settled))
}

// How many trails the rangers are from these clearings, all told.
pub inline fn Terrain.total_distance(self, rangers: [Clearing], clearings: Clearings) -> Int {
  var reached = clearings, total = 0
  loop {
    outside = rangers.count(here => not has(reached, here))
    further = @around(reached)
    if outside == 0 or further == reached { return total }
    (reached, total) = (further, total + outside)
  }
}
