// How the hash table's blocks are linked, and what they hold.
part of visited

// What `chain_of` has to return, with its numbers written out apart from the code's.
spec fn chain_for(team: Team, chain_count: Int) -> Int {
  opaque

  if not 0 < chain_count <= u64.max_value() { return 0 }
  Int(((team *% 0x9e37_79b9_7f4a_7c15) >> 32) & u64(chain_count - 1))
}

// Of the blocks before `end`, each chain has all that belong to it, from the newest to the oldest.
spec fn is_chained(chains: [BlockId], blocks: [Block], end: Int) -> Bool {
  1 <= end <= blocks.size
    and (every chain, first in chains { is_newest(blocks, chains.size, chain, first, end) })
    and every id in 1..end {
      is_newest(blocks, chains.size, chain_for(blocks[id].team, chains.size), blocks[id].next, id)
    }
}

spec fn is_newest(blocks: [Block], chain_count: Int, chain: Int, id: Int, end: Int) -> Bool {
  0 <= id < end <= blocks.size
    and (id == 0 or chain_for(blocks[id].team, chain_count) == chain)
    and every later in id + 1..end { chain_for(blocks[later].team, chain_count) != chain }
}

spec fn is_in(block: Block, team: Team, shaded: Clearings) -> Bool {
  block.team == team and any slot in 0..block_slots { block.masks[slot] == shaded }
}

spec fn is_stored(blocks: [Block], team: Team, shaded: Clearings) -> Bool {
  any id in 1..blocks.size { is_in(blocks[id], team, shaded) }
}

spec fn has_match(
  blocks: [Block],
  team: Team,
  difference: fn(Clearings) -> u64,
  first: Int,
) -> Bool {
  any id in max(first, 1)..blocks.size {
    blocks[id].team == team
      and any slot in 0..block_slots { difference(blocks[id].masks[slot]) == 0 }
  }
}

// A block is as it was, except where a mask that contains the new one has given up its slot.
spec fn only_gives_way(block: Block, earlier: Block, team: Team, shaded: Clearings) -> Bool {
  block.team == earlier.team and block.next == earlier.next and every slot in 0..block_slots {
    block.masks[slot] == earlier.masks[slot]
      or (block.team == team
        and shaded & ~earlier.masks[slot] == 0
        and (block.masks[slot] == shaded or block.masks[slot] == no_mask))
  }
}
