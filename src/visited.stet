// The masks that the search has reached with each team. A mask that contains another is never worth
// exploring, since moves that would clear it also clear the smaller one. So only the smallest are
// kept, in a hash table whose chains are made of blocks that each fill a cache line.
import ./memory { Budget, OutOfMemory }
import ./park { Clearings }
import ./team { Team, hash_of }

part proofs/visited

const block_bytes = 64
const chain_bytes = 4

// No state has this mask, since a ranger's clearing is never shaded.
pub const no_mask = u64.max_value()

const block_slots = 6

// Block 0 belongs to no team, and ends every chain.
type BlockId = u32

type Block {
  team: Team = 0,
  masks: [Clearings; block_slots] = [no_mask; block_slots],
  next: BlockId = 0,
}

// The number of chains is a power of two.
pub type Visited { chains: List<BlockId>, blocks: List<Block> = [], capacity: Size = 0 }
  where chains.size > 0
  claim is_chained(@chains, @blocks, @blocks.size)

// Whether this very mask is kept for the team.
pub spec fn Visited.holds(self, team: Team, shaded: Clearings) -> Bool {
  opaque

  shaded != no_mask and is_stored(@blocks, team, shaded)
}

pub spec fn Visited.holds_part_of(self, team: Team, shaded: Clearings) -> Bool {
  any mask: Clearings { @holds(team, mask) and mask & ~shaded == 0 }
}

// It has this one more mask than it had, and has only lost masks that contain it.
pub spec fn Visited.has_added(self, earlier: Visited, team: Team, shaded: Clearings) -> Bool {
  (shaded == no_mask or @holds(team, shaded)) and every other: Team {
    every mask: Clearings {
      if earlier.holds(other, mask) {
        @holds(other, mask) or (other == team and shaded != no_mask and shaded & ~mask == 0)
      } else {
        not @holds(other, mask) or (other == team and mask == shaded)
      }
    }
  }
}

pub fn Visited.new(edit budget: Budget) -> Visited {
  claim if succeeds {
    every team: Team {
      every mask: Clearings { not result.holds(team, mask) }
    }
  }

  budget.spend(chain_bytes)
  var blocks = List<Block>(), capacity: Size = 0
  budget.make_room(edit blocks, edit capacity, 1, block_bytes)
  blocks.push(Block {})
  Visited { chains: [0], blocks, capacity }
}

// Pays for this many calls of `add`.
pub fn Visited.make_room(edit self, count: Size, edit budget: Budget) {
  claim every team: Team {
    every mask: Clearings { @holds(team, mask) == (old self).holds(team, mask) }
  }

  if @blocks.size + count > BlockId.max_value() { fail OutOfMemory {} }
  budget.make_room(edit @blocks, edit @capacity, count, block_bytes)
  if @chains.size >= 2 * @blocks.size { return }

  var chain_count = @chains.size
  while chain_count < 4 * @blocks.size { chain_count *= 2 }
  budget.spend(chain_count * chain_bytes)
  budget.refund(@chains.size * chain_bytes)
  @chains = link(edit @blocks, chain_count)
}

// Puts every block on a new chain, and returns the chains.
fn link(edit blocks: [Block], chain_count: Size) -> List<BlockId> {
  require chain_count > 0, blocks.size > 0
  claim result.size == chain_count and is_chained(result, blocks, blocks.size)
  claim every id, block in blocks {
    block.team == (old blocks)[id].team and block.masks == (old blocks)[id].masks
  }

  var chains = List.filled(chain_count, BlockId(0))
  for id in 1..blocks.size {
    chain = chain_of(blocks[id].team, chain_count)
    blocks[id].next = chains[chain]
    chains[chain] = BlockId(id)
  }

  chains
}

// Whether the mask contains one that was added for the same team.
pub inline fn Visited.covers(self, team: Team, shaded: Clearings) -> Bool {
  claim if shaded != no_mask { result == @holds_part_of(team, shaded) }

  var misses = 0
  @covers_counting(team, shaded, edit misses)
}

// The same, and counts the blocks that it looked at in vain.
pub inline fn Visited.covers_counting(
  self,
  team: Team,
  shaded: Clearings,
  edit misses: Int,
) -> Bool {
  claim if shaded != no_mask { result == @holds_part_of(team, shaded) }

  prove every id in 1..@blocks.size {
    every slot in 0..block_slots {
      @blocks[id].masks[slot] == no_mask or @holds(@blocks[id].team, @blocks[id].masks[slot])
    }
  }

  @walk(team, earlier => earlier & ~shaded, edit misses)
}

// Whether the mask was added, and no other has taken its place.
pub inline fn Visited.has(self, team: Team, shaded: Clearings) -> Bool {
  claim if shaded != no_mask { result == @holds(team, shaded) }

  @has_mask_where(team, earlier => earlier ^ shaded)
}

// Whether the team has a mask with no clearing in common with this one.
pub inline fn Visited.meets(self, team: Team, shaded: Clearings) -> Bool {
  @has_mask_where(team, earlier => earlier & shaded)
}

// Adds a mask, either in place of any that contain it or beside them.
pub inline fn Visited.add(edit self, team: Team, shaded: Clearings, replaces: Bool) {
  claim @has_added(old self, team, shaded)

  chain = chain_of(team, @chains.size)
  if place(edit @blocks, @chains[chain], team, shaded, replaces) { return }
  var block = Block { team, next: @chains[chain] }
  block.masks[0] = shaded
  @chains[chain] = BlockId(@blocks.size)
  @blocks.push(block)
}

// Looks for a free slot in the team's blocks, on the chain that begins with `first`.
inline fn place(
  edit blocks: [Block],
  first: BlockId,
  team: Team,
  shaded: Clearings,
  replaces: Bool,
) -> Bool {
  proved require every id in 1..blocks.size { blocks[id].next < id }
  claim every id, block in blocks { only_gives_way(block, (old blocks)[id], team, shaded) }
  claim if result { is_stored(blocks, team, shaded) }

  var id = first, is_placed = false
  while id != 0 {
    invariant if is_placed {
      any j in id + 1..blocks.size { is_in(blocks[j], team, shaded) }
    }

    edit block = blocks[id]
    id = block.next
    if block.team != team { continue }
    if replaces {
      for edit mask in block.masks {
        mask = if shaded & ~mask == 0 { no_mask } else { mask }
      }
    }

    if not is_placed and block.masks.find(no_mask) is some(free) {
      (block.masks[free], is_placed) = (shaded, true)
    }
  }

  is_placed
}

pub inline fn Visited.prefetch(self, team: Team) {
  @blocks.prefetch(@chains[chain_of(team, @chains.size)])
}

// Whether the team has a mask for which `difference` is 0.
inline fn Visited.has_mask_where(self, team: Team, difference: fn(Clearings) -> u64) -> Bool {
  claim result == has_match(@blocks, team, difference, 1)

  var misses = 0
  @walk(team, difference, edit misses)
}

inline fn Visited.walk(
  self,
  team: Team,
  difference: fn(Clearings) -> u64,
  edit misses: Int,
) -> Bool {
  claim result == has_match(@blocks, team, difference, 1)

  spec chain = chain_for(team, @chains.size)
  var id = @chains[chain_of(team, @chains.size)]
  while id != 0 {
    invariant id < @blocks.size and (id == 0 or chain_for(@blocks[id].team, @chains.size) == chain)
    invariant not has_match(@blocks, team, difference, id + 1)

    block = @blocks[id]
    var hits = u64(0)
    for slot, mask in block.masks {
      invariant (hits != 0) == any earlier in 0..slot { difference(block.masks[earlier]) == 0 }

      hits |= if difference(mask) == 0 { 1 } else { 0 }
    }

    if (block.team == team) & (hits != 0) { return true }
    id = block.next
    misses += 1
  }

  false
}

// All of a shard's teams have the same top bits in their hashes, so choosing by those would leave
// most chains empty. This starts from the other end of the hash's high half.
inline fn chain_of(team: Team, chain_count: Size) -> Int {
  require chain_count > 0
  claim result == chain_for(team, chain_count) and 0 <= result < chain_count

  Int((hash_of(team) >> 32) & u64(chain_count - 1))
}
