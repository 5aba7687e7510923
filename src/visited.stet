// The masks that the search has reached with each team. A mask that contains another is never worth
// exploring, since moves that would clear it also clear the smaller one. So only the smallest are
// kept, side by side in memory, and a hash table with open addressing says where.
import ./memory { Budget, OutOfMemory }
import ./park { Clearings }
import ./team { Team }

const initial_slots = 16
const slot_bytes = 32
const mask_bytes = 8

// A team's masks are masks[start..start + size]. A slot is free if its team occupies no clearing.
type Slot { team: Team, start: Size = 0, size: u32 = 0, capacity: u32 = 0 }

const free_slot = Slot { team: Team { occupied: 0, sharing: 0 } }

// The number of slots is a power of two, and at least half of them are free.
pub type Visited {
  slots: List<Slot>,
  team_count: Size = 0,
  masks: List<Clearings> = [],
  masks_capacity: Size = 0,
  // an estimate, which counts all of the team's masks in each `add`
  pub readonly comparisons: Int = 0,
} where slots.size > 0

pub fn Visited.new(edit budget: Budget) -> Visited {
  Visited { slots: free_slots(initial_slots, edit budget) }
}

// Returns false if the mask contains one that was added earlier for the same team. Otherwise it
// takes the place of those that contain it.
pub inline fn Visited.add(edit self, team: Team, shaded: Clearings, edit budget: Budget) -> Bool {
  require team.occupied != 0

  slot = @slots[find_slot(@slots, team)]
  @comparisons += slot.size

  // The newest masks are the likeliest to rule this one out.
  for earlier in reverse @masks[slot.start..slot.start + slot.size] {
    if is_within(earlier, shaded) { return false }
  }

  @insert(team, shaded, edit budget)
  true
}

pub inline fn Visited.masks_of(self, team: Team) -> [Clearings] {
  slot = @slots[find_slot(@slots, team)]
  @masks[slot.start..slot.start + slot.size]
}

pub inline fn Visited.prefetch(self, team: Team) { @slots.prefetch(home_slot(@slots, team)) }

inline fn is_within(inner: Clearings, outer: Clearings) -> Bool { inner & ~outer == 0 }

fn Visited.insert(edit self, team: Team, shaded: Clearings, edit budget: Budget) {
  if @team_count >= @slots.size / 2 { @grow(edit budget) }
  edit slot = @slots[find_slot(@slots, team)]
  if slot.team != team {
    slot.team = team
    @team_count += 1
  }

  var kept = 0
  for at in slot.start..slot.start + slot.size {
    mask = @masks[at]
    @masks[slot.start + kept] = mask
    kept += Int(not is_within(shaded, mask))
  }

  // A full run moves to the end. The gaps that it leaves add up to less than its new capacity.
  if kept == slot.capacity {
    capacity = u32.of(max(2 * kept, 1)) else fail OutOfMemory {}
    budget.make_room(edit @masks, edit @masks_capacity, capacity, mask_bytes)
    start = @masks.size
    @masks.grow_by(capacity, 0)
    @masks.copy_items(slot.start, start, kept)
    (slot.start, slot.capacity) = (start, capacity)
  }

  @masks[slot.start + kept] = shaded
  slot.size = u32(kept + 1)
}

fn Visited.grow(edit self, edit budget: Budget) {
  var larger = free_slots(2 * @slots.size, edit budget)
  for slot in @slots {
    if slot.team.occupied != 0 { larger[find_slot(larger, slot.team)] = slot }
  }

  budget.refund(@slots.size * slot_bytes)
  @slots = larger
}

fn free_slots(count: Size, edit budget: Budget) -> List<Slot> {
  budget.spend(count * slot_bytes)
  List.filled(count, free_slot)
}

// Returns the team's slot, or else the free one where it belongs.
inline fn find_slot(slots: [Slot], team: Team) -> Int {
  require slots.size > 0

  var at = home_slot(slots, team)
  while slots[at].team != team and slots[at].team.occupied != 0 { at = (at + 1) & (slots.size - 1) }
  at
}

// A team has very few bits set, so it takes two rounds of mixing to spread teams evenly.
inline fn home_slot(slots: [Slot], team: Team) -> Int {
  require slots.size > 0

  Int(mix(mix(team.occupied) ^ team.sharing) & u64(slots.size - 1))
}

inline fn mix(word: u64) -> u64 {
  odd_factor = u64(0xd6e8_feb8_6659_fd93)
  word.mul_high(odd_factor) ^ (word *% odd_factor)
}
