// A park in the form that the search uses, with tables that move a whole mask at once.
import ./chase {
  Moves, Number, after, can_catch, can_move, cost_of, is_as_good, opens, can_reach, ends, hidden,
  is_state, saves_only,
}
import ./park { Clearing, Clearings, Park, Speed, max_clearings, each_clearing, only, has }
import ./proofs/ordering { is_rising }
import ./rules { Move, sees }

part proofs/terrain, proofs/savable, proofs/trim

// How many turns ahead `trim` follows an unshaded patch that no ranger is in.
const lookahead = 4

// The rangers can stand in any of the first `size` clearings, but the pony keeps to `everywhere`.
pub data Layout {
  speed: Speed,
  size: Size = 0,
  everywhere: Clearings = 0,
  walks: [Clearings; max_clearings] = [0; max_clearings],  // where a ranger can walk to
  views: [Clearings; max_clearings] = [0; max_clearings],
}

// For each byte of a mask and each value that it can have, where its clearings' trails lead.
type TrailsByByte = [[Clearings; 256]; 8]

// What a ranger in each clearing could see, or see next to, after one turn, two turns and so on.
type Influence = [[Clearings; max_clearings]; lookahead]

pub type Terrain {
  pub readonly speed: Speed,
  pub readonly size: Size,
  pub readonly everywhere: Clearings,
  pub readonly walks: [Clearings; max_clearings],
  pub readonly views: [Clearings; max_clearings],
  pub readonly trails: [Clearings; max_clearings],  // the pony's
  trails_by_byte: TrailsByByte,
  influence: Influence,
}
  claim 1 <= @size <= max_clearings
  claim every c in 0..max_clearings {
    if has_bit(@everywhere, c) { c < @size and has_bit(@views[c], c) }
  }
  claim every a in 0..max_clearings {
    every b in 0..max_clearings {
      if has_bit(@walks[a], b) { a != b and b < @size and has_bit(@walks[b], a) }
    }
  }
  claim every a in 0..max_clearings {
    every b in 0..max_clearings {
      has_bit(@trails[a], b)
        == (has_bit(@walks[a], b) and has_bit(@everywhere, a) and has_bit(@everywhere, b))
    }
  }
  claim tabulates(@trails_by_byte, @trails)
  claim bounds_influence(@influence, @walks, @views, @trails)

pub fn Terrain.of(park: Park) -> Terrain {
  claim result.is_of(park)

  var views = [u64(0); max_clearings]
  for clearing in 0..max_clearings { views[clearing] = park.view(clearing) }
  Terrain.new(Layout {
    speed: park.speed,
    size: park.names.size,
    everywhere: park.everywhere(),
    walks: park.trails,
    views,
  })
}

pub spec fn Terrain.is_of(self, park: Park) -> Bool {
  @speed == park.speed
    and @size == park.names.size
    and @walks == park.trails
    and (every c in 0..max_clearings { has_bit(@everywhere, c) == (c < @size) })
    and every from in 0..max_clearings {
      every c in 0..max_clearings { has_bit(@views[from], c) == sees(park, from, c) }
    }
}

pub fn Terrain.new(layout: Layout) -> Terrain {
  require layout.is_valid()
  claim result.speed == layout.speed and result.size == layout.size
  claim result.everywhere == layout.everywhere
  claim result.walks == layout.walks and result.views == layout.views

  Layout { speed, size, everywhere, walks, views } = layout
  var trails = [u64(0); max_clearings]
  for clearing in 0..max_clearings {
    trails[clearing] = if has(everywhere, clearing) { walks[clearing] & everywhere } else { 0 }
  }

  trails_by_byte = tabulate(trails)
  influence = tabulate_influence(layout, trails, trails_by_byte)
  Terrain { speed, size, everywhere, walks, views, trails, trails_by_byte, influence }
}

// Every walk has a way back, and a ranger sees their own clearing if the pony could be there.
fn Layout.is_valid(self) -> Bool {
  1 <= @size <= max_clearings and every a in 0..max_clearings {
    (not has(@everywhere, a) or (a < @size and has(@views[a], a))) and every b in 0..max_clearings {
      not has(@walks[a], b) or (a != b and b < @size and has(@walks[b], a))
    }
  }
}

spec fn tabulates(table: TrailsByByte, trails: [Clearings; max_clearings]) -> Bool {
  opaque

  every byte in 0..8 {
    every value in 0..256 { table[byte][value] == led_to(trails, byte, value, 8) }
  }
}

// Where the trails lead from those of a byte's lowest `bit_count` clearings that are in `value`.
spec fn led_to(
  trails: [Clearings; max_clearings],
  byte: Int,
  value: Int,
  bit_count: Int,
) -> Clearings {
  require 0 <= byte < 8, 0 <= value < 256, 0 <= bit_count <= 8
  claim every to in 0..max_clearings {
    has_bit(result, to) == any bit in 0..bit_count {
      has_bit(u64(value), bit) and has_bit(trails[8 * byte + bit], to)
    }
  }

  if bit_count == 0 { return 0 }
  last = bit_count - 1
  led_to(trails, byte, value, last)
    | if has_bit(u64(value), last) { trails[8 * byte + last] } else { 0 }
}

fn tabulate(trails: [Clearings; max_clearings]) -> TrailsByByte {
  claim tabulates(result, trails)

  var table = [[u64(0); 256]; 8]
  for byte in 0..8 { table[byte] = tabulate_byte(trails, byte) }
  table
}

fn tabulate_byte(trails: [Clearings; max_clearings], byte: Int) -> [Clearings; 256] {
  require 0 <= byte < 8
  claim every value in 0..256 { result[value] == led_to(trails, byte, value, 8) }

  var row = [u64(0); 256]
  for value in 1..256 {
    (bit, others) = (u8(value).trailing_zeros(), value & (value - 1))
    proof one_more_clearing(trails, byte, value, others, bit)

    row[value] = row[others] | trails[8 * byte + bit]
  }

  row
}

spec fn bounds_influence(
  influence: Influence,
  walks: [Clearings; max_clearings],
  views: [Clearings; max_clearings],
  trails: [Clearings; max_clearings],
) -> Bool {
  opaque

  every from in 0..max_clearings {
    every to in 0..max_clearings {
      if to == from or has_bit(walks[from], to) {
        (every c in 0..max_clearings {
          if is_near(trails, views[to], c) { has_bit(influence[0][from], c) }
        }) and every turn in 1..lookahead { influence[turn - 1][to] & ~influence[turn][from] == 0 }
      }
    }
  }
}

fn tabulate_influence(
  layout: Layout,
  trails: [Clearings; max_clearings],
  trails_by_byte: TrailsByByte,
) -> Influence {
  proved require tabulates(trails_by_byte, trails)
  claim bounds_influence(result, layout.walks, layout.views, trails)

  var now = layout.views
  for here in 0..max_clearings {
    invariant every earlier in 0..here {
      every c in 0..max_clearings {
        has_bit(now[earlier], c) == is_near(trails, layout.views[earlier], c)
      }
    }

    proof table_finds_neighbors(trails_by_byte, trails, layout.views[here])
    now[here] = around_by(trails_by_byte, layout.views[here])
  }

  var influence = [[u64(0); max_clearings]; lookahead]
  for turn in 0..lookahead {
    influence[turn] =
      one_walk_further(layout.walks, if turn == 0 { now } else { influence[turn - 1] })
  }

  influence
}

// Adds to each clearing's mask those of the clearings that a ranger could walk to from it.
fn one_walk_further(
  walks: [Clearings; max_clearings],
  masks: [Clearings; max_clearings],
) -> [Clearings; max_clearings] {
  claim every from in 0..max_clearings {
    every to in 0..max_clearings {
      if to == from or has_bit(walks[from], to) { masks[to] & ~result[from] == 0 }
    }
  }

  var further = masks
  for from in 0..max_clearings { further[from] = masks[from] | union_of(masks, walks[from]) }
  further
}

inline fn union_of(masks: [Clearings; max_clearings], clearings: Clearings) -> Clearings {
  claim every c in 0..max_clearings {
    has_bit(result, c)
      == any at in 0..max_clearings { has_bit(clearings, at) and has_bit(masks[at], c) }
  }

  var found = u64(0)
  each_clearing(clearings, at => { found |= masks[at] })
  found
}

// These clearings, and those that are one trail from any of them.
pub inline fn Terrain.around(self, clearings: Clearings) -> Clearings {
  claim every c in 0..max_clearings { has_bit(result, c) == is_near(@trails, clearings, c) }

  proof table_finds_neighbors(@trails_by_byte, @trails, clearings)
  around_by(@trails_by_byte, clearings)
}

pub spec fn is_near(trails: [Clearings; max_clearings], clearings: Clearings, to: Int) -> Bool {
  has_bit(clearings, to)
    or any from in 0..max_clearings { has_bit(clearings, from) and has_bit(trails[from], to) }
}

inline fn around_by(table: TrailsByByte, clearings: Clearings) -> Clearings {
  claim every c in 0..max_clearings {
    has_bit(result, c)
      == (has_bit(clearings, c)
        or any byte in 0..8 { has_bit(table[byte][u8.wrap(clearings >> (8 * byte))], c) })
  }

  var found = clearings
  for byte in 0..8 { found |= table[byte][u8.wrap(clearings >> (8 * byte))] }

  found
}

// Adds the clearings that can be reached by at most `steps` trails, without leaving `allowed`.
pub inline fn Terrain.spread(
  self,
  from: Clearings,
  allowed: Clearings,
  steps: Int = max_clearings,
) -> Clearings {
  claim every c in 0..max_clearings { has_bit(result, c) == @spreads_to(from, allowed, steps, c) }
  claim from & ~result == 0 and result & ~(from | allowed) == 0
  claim if steps >= max_clearings { @is_settled(result, allowed) }

  var reached = from
  for step in 0..steps {
    invariant every c in 0..max_clearings {
      has_bit(reached, c) == @spreads_to(from, allowed, step, c)
    }

    invariant reached.count_ones() >= step

    further = reached | (@around(reached) & allowed)
    if further == reached {
      proof spread_stays_settled(self, from, allowed, step, steps)
      break
    }

    reached = further
  }

  reached
}

pub spec fn Terrain.spreads_to(
  self,
  from: Clearings,
  allowed: Clearings,
  steps: Int,
  to: Int,
) -> Bool {
  decreases steps

  if steps <= 0 { return has_bit(from, to) }
  @spreads_to(from, allowed, steps - 1, to)
    or (has_bit(allowed, to) and any last in 0..max_clearings {
      @spreads_to(from, allowed, steps - 1, last) and has_bit(@trails[last], to)
    })
}

// No trail leads out of these clearings to one that's allowed.
pub spec fn Terrain.is_settled(self, clearings: Clearings, allowed: Clearings) -> Bool {
  every from in 0..max_clearings {
    every to in 0..max_clearings {
      if has_bit(clearings, from) and has_bit(@trails[from], to) and has_bit(allowed, to) {
        has_bit(clearings, to)
      }
    }
  }
}

pub inline fn Terrain.seen_by(self, rangers: [Clearing]) -> Clearings {
  claim every c in 0..max_clearings { has_bit(result, c) == @is_in_sight(rangers, c) }

  var seen = u64(0)
  for clearing in rangers { seen |= @views[clearing] }
  seen
}

pub spec fn Terrain.is_in_sight(self, rangers: [Clearing], clearing: Int) -> Bool {
  any here in rangers { has_bit(@views[here], clearing) }
}

pub inline fn Terrain.shaded_at_start(self, rangers: [Clearing]) -> Clearings {
  claim every c in 0..max_clearings {
    has_bit(result, c) == (has_bit(@everywhere, c) and not @is_in_sight(rangers, c))
  }

  @everywhere & ~@seen_by(rangers)
}

// The clearings that some turn might leave unshaded, other than by bringing them into view. If
// there are none, the rangers can't make progress.
pub inline fn Terrain.savable(self, rangers: [Clearing], shaded: Clearings) -> Clearings {
  claim if is_rising(rangers) and is_state(self, rangers, shaded) {
    saves_only(self, rangers, shaded, result)
  }

  if @speed == 0 {
    proof still_pony_stays(self, rangers, shaded)
    return @everywhere & ~shaded
  }

  // Nothing holds the pony back more than a ranger who stays.
  seen = @seen_by(rangers)
  before_last_trail = @spread(shaded, ~seen, @speed - 1)
  savable = (~@around(before_last_trail) | @can_hold_back(rangers, before_last_trail)) & @everywhere
  proof if is_rising(rangers) and is_state(self, rangers, shaded) {
    savable_is_enough(self, rangers, shaded, seen, before_last_trail, savable)
  }

  savable
}

// Rangers who leave a clearing save it if they take every trail that the pony could come by.
inline fn Terrain.can_hold_back(self, rangers: [Clearing], ponies: Clearings) -> Clearings {
  claim if is_rising(rangers) {
    every c in 0..max_clearings {
      has_bit(result, c) == has_enough_rangers(self, rangers, ponies, c)
    }
  }

  var held = u64(0), sharing = 0
  for i, here in rangers {
    invariant if is_rising(rangers) and i > 0 { sharing == rangers[..i].count_of(rangers[i - 1]) }
    invariant if is_rising(rangers) {
      every c in 0..max_clearings {
        has_bit(held, c) == has_enough_rangers(self, rangers[..i], ponies, c)
      }
    }

    sharing = if i > 0 and rangers[i - 1] == here { sharing + 1 } else { 1 }
    prove if is_rising(rangers) { sharing == rangers[..i + 1].count_of(here) }
    ways_in = (@trails[here] & ponies).count_ones()
    held |= if ways_in <= sharing { only(here) } else { 0 }
  }

  held
}

// Shades the clearings that are bound to be shaded before they can do the rangers any good. The
// same moves catch the pony, in the same number of turns, but far more states turn out to be alike.
pub inline fn Terrain.trim(
  self,
  rangers: [Clearing],
  shaded: Clearings,
  savable: Clearings,
) -> Clearings {
  claim if is_state(self, rangers, shaded) and saves_only(self, rangers, shaded, savable) {
    is_as_good(self, rangers, shaded, result)
  }

  if @speed == 0 { return shaded }

  // A clearing only matters if it keeps the pony a turn away from one that can be saved.
  seen = @seen_by(rangers)
  needed = @spread(savable, ~shaded, @speed)
  useful = needed | seen
  held = @spread(seen, useful)

  // The rest are patches that shrink in every turn, and matter if a ranger can get to them in time.
  lasting = @outlasting(rangers, useful & ~held)
  kept = @spread(lasting, useful)
  proof if is_state(self, rangers, shaded) and saves_only(self, rangers, shaded, savable) {
    needless_ground_is_harmless(self, rangers, shaded, savable, needed, seen)
    lost_patches_are_harmless(self, rangers, shaded, useful, held, lasting, kept)
  }

  @everywhere & ~(held | kept)
}

// The parts of the patches that a ranger could get to before the pony takes them back, or that it
// doesn't take back soon.
inline fn Terrain.outlasting(self, rangers: [Clearing], patches: Clearings) -> Clearings {
  claim result & ~patches == 0 and fades(self, rangers, patches, ~result, 0)

  var left = patches, rescuable = u64(0)
  for turn in 0..lookahead {
    invariant left == shrunk(self, patches, turn) and (left | rescuable) & ~patches == 0
    invariant every t in 0..turn {
      every here in rangers {
        shrunk(self, patches, t + 1) & @influence[t][here] & ~rescuable == 0
      }
    }

    if left == 0 {
      proof nothing_grows_back(self, patches, turn, lookahead)
      break
    }

    left &= ~@spread(@everywhere & ~left, left, @speed)
    prove left == shrunk(self, patches, turn + 1)
    rescuable |= left & @influence_of(rangers, turn)
  }

  rescuable | left
}

inline fn Terrain.influence_of(self, rangers: [Clearing], turn: Int) -> Clearings {
  require 0 <= turn < lookahead
  claim every here in rangers { @influence[turn][here] & ~result == 0 }

  var found = u64(0)
  for here in rangers { found |= @influence[turn][here] }
  found
}

// The ground that stays clear if the rangers stand still for good, leaving out any clearing in
// which a ranger guards nothing.
pub inline fn Terrain.held_ground(self, rangers: [Clearing], shaded: Clearings) -> Clearings {
  if @speed == 0 { return @everywhere & ~shaded }
  settled = @spread(shaded, ~@seen_by(rangers))
  @around(@everywhere & ~@around(settled))
}

// How many trails the rangers are from these clearings, all told.
pub inline fn Terrain.total_distance(self, rangers: [Clearing], clearings: Clearings) -> Int {
  var reached = clearings, total = 0
  loop {
    outside = rangers.count(here => not has(reached, here))
    further = @around(reached)
    if outside == 0 or further == reached { return total }
    (reached, total) = (further, total + outside)
  }
}
