// The masks that the search has reached with each team. A mask that contains another is never worth
// exploring, since moves that would clear it also clear the smaller one. So only the smallest are
// kept, in a hash table whose chains are made of blocks that each fill a cache line.
import ./memory { Budget, OutOfMemory }
import ./park { Clearings }
import ./team { Team }

const block_bytes = 64
const chain_bytes = 4

// No state has this mask, since a ranger's clearing is never shaded.
const no_mask = u64.max_value()

// Block 0 belongs to no team, and ends every chain.
type BlockId = u32
type Block { team: Team = 0, masks: [Clearings; 6] = [no_mask; 6], next: BlockId = 0 }

// The number of chains is a power of two.
pub type Visited { chains: List<BlockId>, blocks: List<Block> = [], capacity: Size = 0 }
  where chains.size > 0

pub fn Visited.new(edit budget: Budget) -> Visited {
  budget.spend(chain_bytes)
  var visited = Visited { chains: [0] }
  visited.make_room(1, edit budget)
  visited.blocks.push(Block {})
  visited
}

// Pays for this many calls of `add`.
pub fn Visited.make_room(edit self, count: Size, edit budget: Budget) {
  if @blocks.size + count > BlockId.max_value() { fail OutOfMemory {} }
  budget.make_room(edit @blocks, edit @capacity, count, block_bytes)
  if @chains.size >= 2 * @blocks.size { return }

  var chain_count = @chains.size
  while chain_count < 4 * @blocks.size { chain_count *= 2 }
  budget.spend(chain_count * chain_bytes)
  budget.refund(@chains.size * chain_bytes)
  @chains = List.filled(chain_count, 0)
  for id in 1..@blocks.size {
    edit first = @chains[@chain_of(@blocks[id].team)]
    @blocks[id].next = first
    first = BlockId(id)
  }
}

// Whether the mask contains one that was added for the same team.
pub inline fn Visited.covers(self, team: Team, shaded: Clearings) -> Bool {
  @has_mask_where(team, earlier => earlier & ~shaded)
}

// The same, and counts the blocks that it looked at in vain.
pub inline fn Visited.covers_counting(
  self,
  team: Team,
  shaded: Clearings,
  edit misses: Int,
) -> Bool {
  @walk(team, earlier => earlier & ~shaded, edit misses)
}

// Whether the mask was added, and no other has taken its place.
pub inline fn Visited.has(self, team: Team, shaded: Clearings) -> Bool {
  @has_mask_where(team, earlier => earlier ^ shaded)
}

// Whether the team has a mask with no clearing in common with this one.
pub inline fn Visited.meets(self, team: Team, shaded: Clearings) -> Bool {
  @has_mask_where(team, earlier => earlier & shaded)
}

pub fn Visited.has_team(self, team: Team) -> Bool { @covers(team, no_mask) }

// Adds a mask, either in place of any that contain it or beside them.
pub inline fn Visited.add(edit self, team: Team, shaded: Clearings, replaces: Bool) {
  var id = @chains[@chain_of(team)], is_placed = false
  while id != 0 {
    edit block = @blocks[id]
    id = block.next
    if block.team != team { continue }
    if replaces {
      for edit mask in block.masks {
        mask = if shaded & ~mask == 0 { no_mask } else { mask }
      }
    }

    if not is_placed and block.masks.find(no_mask) is some(free) {
      (block.masks[free], is_placed) = (shaded, true)
    }
  }

  if is_placed { return }
  edit first = @chains[@chain_of(team)]
  var block = Block { team, next: first }
  block.masks[0] = shaded
  first = BlockId(@blocks.size)
  @blocks.push(block)
}

pub inline fn Visited.prefetch(self, team: Team) { @blocks.prefetch(@chains[@chain_of(team)]) }

// Whether the team has a mask for which `difference` is 0.
inline fn Visited.has_mask_where(self, team: Team, difference: fn(Clearings) -> u64) -> Bool {
  var misses = 0
  @walk(team, difference, edit misses)
}

inline fn Visited.walk(
  self,
  team: Team,
  difference: fn(Clearings) -> u64,
  edit misses: Int,
) -> Bool {
  var id = @chains[@chain_of(team)]
  while id != 0 {
    block = @blocks[id]
    var hits = u64(0)
    for mask in block.masks {
      hits |= if difference(mask) == 0 { 1 } else { 0 }
    }

    if (block.team == team) & (hits != 0) { return true }
    id = block.next
    misses += 1
  }

  false
}

inline fn Visited.chain_of(self, team: Team) -> Int {
  Int(((team *% 0x9e37_79b9_7f4a_7c15) >> 32) & u64(@chains.size - 1))
}
