// Why `Terrain.trim` loses no plan. It shades two kinds of ground. The first is too far from any
// savable clearing to change the next turn's shading. The second is patches that the pony takes
// back before a ranger could come near them.
part of terrain

// The clearings from which the pony could run to a savable one in a turn, over unshaded ground.
pub spec fn Terrain.is_needed(
  self,
  shaded: Clearings,
  savable: Clearings,
  needed: Clearings,
) -> Bool {
  every c in 0..max_clearings {
    has_bit(needed, c) == @spreads_to(savable, ~shaded, @speed, c)
  }
}

// A pony that's anywhere else adds nothing to the next turn's shading.
pub proof fn needless_pony_adds_nothing(
  terrain: Terrain,
  rangers: [Clearing],
  moves: [Move],
  shaded: Clearings,
  savable: Clearings,
  needed: Clearings,
  more: Clearings,
) {
  require saves_only(terrain, rangers, shaded, savable), can_move(terrain, rangers, moves)
  require terrain.is_needed(shaded, savable, needed),
    more & needed == 0,
    more & ~terrain.everywhere == 0
  claim after(terrain, moves, more) & ~after(terrain, moves, shaded) == 0

  chase.turn_leaves_a_state(terrain, moves, more)
  prove every c in 0..max_clearings {
    if has_bit(savable, c) and can_reach(terrain, moves, more, terrain.speed, c) {
      can_reach(terrain, moves, shaded, terrain.speed, c)
    }
  } by {
    run_passes_shaded(terrain, moves, shaded, savable, needed, more, terrain.speed, c)
  }
}

proof fn run_passes_shaded(
  terrain: Terrain,
  moves: [Move],
  shaded: Clearings,
  savable: Clearings,
  needed: Clearings,
  more: Clearings,
  trails: Int,
  to: Clearing,
) {
  require terrain.is_needed(shaded, savable, needed),
    more & needed == 0,
    0 <= trails <= terrain.speed
  require can_reach(terrain, moves, more, trails, to),
    terrain.spreads_to(savable, ~shaded, terrain.speed - trails, to)
  claim can_reach(terrain, moves, shaded, trails, to)
  decreases trails

  if trails == 0 { return }
  if can_reach(terrain, moves, more, trails - 1, to) {
    run_passes_shaded(terrain, moves, shaded, savable, needed, more, trails - 1, to)
    return
  }

  chase.reach_grows(terrain, moves, shaded, 0, trails - 1)
  prove every from in 0..max_clearings {
    if can_reach(terrain, moves, more, trails - 1, from)
        and chase.can_run(terrain, moves, from, to) {
      can_reach(terrain, moves, shaded, trails - 1, from)
    }
  } by {
    if not has_bit(shaded, from) {
      run_passes_shaded(terrain, moves, shaded, savable, needed, more, trails - 1, from)
    }
  }
}

pub proof fn spread_grows(
  terrain: Terrain,
  from: Clearings,
  allowed: Clearings,
  fewer: Int,
  steps: Int,
) {
  require fewer <= steps
  claim every c in 0..max_clearings {
    if terrain.spreads_to(from, allowed, fewer, c) { terrain.spreads_to(from, allowed, steps, c) }
  }

  decreases steps - fewer

  if steps > fewer { spread_grows(terrain, from, allowed, fewer, steps - 1) }
}

proof fn needless_ground_is_harmless(
  terrain: Terrain,
  rangers: [Clearing],
  shaded: Clearings,
  savable: Clearings,
  needed: Clearings,
  seen: Clearings,
) {
  require is_state(terrain, rangers, shaded), saves_only(terrain, rangers, shaded, savable)
  require terrain.is_needed(shaded, savable, needed),
    savable & ~needed == 0,
    needed & ~(savable | ~shaded) == 0
  require every c in 0..max_clearings { has_bit(seen, c) == terrain.is_in_sight(rangers, c) }
  claim is_as_good(terrain, rangers, shaded, terrain.everywhere & ~(needed | seen))

  more = terrain.everywhere & ~(needed | seen)
  prove savable & shaded == 0
  if shaded == 0 {
    chase.clear_ground_is_savable(terrain, rangers, savable)
    return
  }

  prove every cost: Number {
    if can_catch(terrain, rangers, shaded, cost.value) {
      can_catch(terrain, rangers, more, cost.value)
    }
  } by {
    chase.catch_has_an_opening(terrain, rangers, shaded, cost.value)
    prove every turn: Moves {
      if opens(terrain, rangers, shaded, cost.value, turn.moves) {
        can_catch(terrain, rangers, more, cost.value)
      }
    } by {
      needless_pony_adds_nothing(terrain, rangers, turn.moves, shaded, savable, needed, more)
      chase.less_after(
        terrain,
        turn.moves,
        after(terrain, turn.moves, shaded),
        after(terrain, turn.moves, more),
        cost.value,
      )
    }
  }
}

// What's left of the patches after some turns in which no ranger comes near.
spec fn shrunk(terrain: Terrain, patches: Clearings, turns: Int) -> Clearings {
  decreases turns

  if turns <= 0 { patches } else { shrunk_once(terrain, shrunk(terrain, patches, turns - 1)) }
}

spec fn shrunk_once(terrain: Terrain, patches: Clearings) -> Clearings {
  opaque

  claim every c in 0..max_clearings {
    has_bit(result, c)
      == (has_bit(patches, c)
        and not terrain.spreads_to(terrain.everywhere & ~patches, patches, terrain.speed, c))
  }

  chase.mask_where(
    c => has_bit(patches, c)
      and not terrain.spreads_to(terrain.everywhere & ~patches, patches, terrain.speed, c)
  )
}

proof fn nothing_grows_back(terrain: Terrain, patches: Clearings, turn: Int, last: Int) {
  require 0 <= turn <= last, shrunk(terrain, patches, turn) == 0
  claim every t in turn..=last { shrunk(terrain, patches, t) == 0 }
  decreases last

  if last > turn {
    nothing_grows_back(terrain, patches, turn, last - 1)
    prove shrunk_once(terrain, 0) == 0
  }
}

// `elapsed` turns have gone by. The part of the patches that's in `lost` will be gone by the end of
// the lookahead, and stays out of the rangers' influence until then.
spec fn fades(
  terrain: Terrain,
  rangers: [Clearing],
  patches: Clearings,
  lost: Clearings,
  elapsed: Int,
) -> Bool {
  0 <= elapsed <= lookahead
    and shrunk(terrain, patches, lookahead) & lost == 0
    and every t in elapsed..lookahead {
      every here in rangers {
        shrunk(terrain, patches, t + 1) & terrain.influence[t - elapsed][here] & lost == 0
      }
    }
}

// All that's next to the patch is shaded, and no ranger sees any of it.
spec fn is_cut_off(
  terrain: Terrain,
  rangers: [Clearing],
  shaded: Clearings,
  patch: Clearings,
) -> Bool {
  every a in 0..max_clearings {
    every b in 0..max_clearings {
      if has_bit(patch, a) and has_bit(terrain.trails[a], b) {
        (has_bit(patch, b) or has_bit(shaded, b))
          and not terrain.is_in_sight(rangers, a)
          and not terrain.is_in_sight(rangers, b)
      }
    }
  }
}

proof fn lost_patches_are_harmless(
  terrain: Terrain,
  rangers: [Clearing],
  shaded: Clearings,
  useful: Clearings,
  held: Clearings,
  lasting: Clearings,
  kept: Clearings,
) {
  require is_as_good(terrain, rangers, shaded, terrain.everywhere & ~useful)
  require every c in 0..max_clearings {
    if terrain.is_in_sight(rangers, c) { has_bit(held, c) }
  }

  require (held | kept) & ~useful == 0,
    terrain.is_settled(held, useful),
    terrain.is_settled(kept, useful)
  require fades(terrain, rangers, useful & ~held, ~lasting, 0), lasting & ~kept == 0
  claim is_as_good(terrain, rangers, shaded, terrain.everywhere & ~(held | kept))

  (base, patches, trimmed) =
    (terrain.everywhere & ~useful, useful & ~held, terrain.everywhere & ~(held | kept))
  prove is_cut_off(terrain, rangers, base, patches & ~kept)
  prove every cost: Number {
    if can_catch(terrain, rangers, base, cost.value) {
      can_catch(terrain, rangers, trimmed, cost.value)
    }
  } by {
    fading_patch_is_harmless(terrain, rangers, base, cost.value, patches, ~kept, 0)
    chase.less_is_easier(
      terrain,
      rangers,
      base | (patches & ~kept),
      cost.value,
      rangers,
      trimmed,
      cost.value,
    )
  }
}

proof fn fading_patch_is_harmless(
  terrain: Terrain,
  rangers: [Clearing],
  shaded: Clearings,
  cost: Int,
  patches: Clearings,
  lost: Clearings,
  elapsed: Int,
) {
  require can_catch(terrain, rangers, shaded, cost), fades(terrain, rangers, patches, lost, elapsed)
  require is_cut_off(terrain, rangers, shaded, shrunk(terrain, patches, elapsed) & lost)
  claim can_catch(terrain, rangers, shaded | (shrunk(terrain, patches, elapsed) & lost), cost)
  decreases lookahead - elapsed

  (now, next) = (shrunk(terrain, patches, elapsed), shrunk(terrain, patches, elapsed + 1))
  if shaded == 0 {
    closed_patch_lasts(terrain, rangers, patches, now & lost, elapsed, lookahead)
  }

  if now & lost == 0 { return }
  chase.catch_has_an_opening(terrain, rangers, shaded, cost)
  prove every turn: Moves {
    if opens(terrain, rangers, shaded, cost, turn.moves) {
      can_catch(terrain, rangers, shaded | (now & lost), cost)
    }
  } by {
    (moves, left) = (turn.moves, after(terrain, turn.moves, shaded))
    rangers_keep_away(terrain, rangers, moves, patches, lost, elapsed)
    patch_shrinks(terrain, rangers, moves, shaded, now, lost)
    fading_patch_is_harmless(
      terrain,
      ends(moves),
      left,
      cost - cost_of(moves),
      patches,
      lost,
      elapsed + 1,
    )
    chase.less_after(
      terrain,
      moves,
      left | (next & lost),
      after(terrain, moves, shaded | (now & lost)),
      cost,
    )
  }
}

spec fn is_far(terrain: Terrain, rangers: [Clearing], patch: Clearings) -> Bool {
  every here in rangers {
    every c in 0..max_clearings {
      if has_bit(patch, c) { not is_near(terrain.trails, terrain.views[here], c) }
    }
  }
}

proof fn rangers_keep_away(
  terrain: Terrain,
  rangers: [Clearing],
  moves: [Move],
  patches: Clearings,
  lost: Clearings,
  elapsed: Int,
) {
  require fades(terrain, rangers, patches, lost, elapsed),
    elapsed < lookahead,
    can_move(terrain, rangers, moves)
  claim fades(terrain, ends(moves), patches, lost, elapsed + 1)
  claim is_far(terrain, ends(moves), shrunk(terrain, patches, elapsed + 1) & lost)

  chase.moves_stay_on_map(terrain, rangers, moves)
  unfold bounds_influence(terrain.influence, terrain.walks, terrain.views, terrain.trails)
  prove every move in moves {
    every t in elapsed..lookahead {
      shrunk(terrain, patches, t + 1) & terrain.influence[t - elapsed][move.from] & lost == 0
    }
  }

  prove every move in moves {
    every t in elapsed + 1..lookahead {
      terrain.influence[t - (elapsed + 1)][move.to] & ~terrain.influence[t - elapsed][move.from]
        == 0
    }
  }
}

proof fn patch_shrinks(
  terrain: Terrain,
  rangers: [Clearing],
  moves: [Move],
  shaded: Clearings,
  patches: Clearings,
  lost: Clearings,
) {
  require can_move(terrain, rangers, moves), is_cut_off(terrain, rangers, shaded, patches & lost)
  require is_far(terrain, ends(moves), shrunk_once(terrain, patches) & lost)
  claim after(terrain, moves, shaded | (patches & lost))
      & ~(after(terrain, moves, shaded) | (shrunk_once(terrain, patches) & lost))
    == 0
  claim is_cut_off(
    terrain,
    ends(moves),
    after(terrain, moves, shaded),
    shrunk_once(terrain, patches) & lost,
  )

  next = shrunk_once(terrain, patches) & lost
  chase.reach_grows(terrain, moves, shaded, 0, terrain.speed)
  patch_adds_only_itself(terrain, rangers, moves, shaded, patches & lost, terrain.speed)
  prove every c in 0..max_clearings {
    if has_bit(patches & lost, c) and not has_bit(next, c) {
      can_reach(terrain, moves, shaded, terrain.speed, c)
    }
  } by {
    pony_retakes(terrain, rangers, moves, shaded, patches, lost, terrain.speed, c)
  }

  prove every a in 0..max_clearings {
    every b in 0..max_clearings {
      if has_bit(next, a) and has_bit(terrain.trails[b], a) {
        not terrain.is_in_sight(ends(moves), a) and not terrain.is_in_sight(ends(moves), b)
      }
    }
  }
}

proof fn patch_adds_only_itself(
  terrain: Terrain,
  rangers: [Clearing],
  moves: [Move],
  shaded: Clearings,
  patch: Clearings,
  trails: Int,
) {
  require is_cut_off(terrain, rangers, shaded, patch)
  claim every c in 0..max_clearings {
    if can_reach(terrain, moves, shaded | patch, trails, c) {
      has_bit(patch, c) or can_reach(terrain, moves, shaded, trails, c)
    }
  }

  decreases trails

  if trails > 0 {
    patch_adds_only_itself(terrain, rangers, moves, shaded, patch, trails - 1)
    chase.reach_grows(terrain, moves, shaded, 0, trails)
  }
}

proof fn pony_retakes(
  terrain: Terrain,
  rangers: [Clearing],
  moves: [Move],
  shaded: Clearings,
  patches: Clearings,
  lost: Clearings,
  trails: Int,
  to: Clearing,
) {
  require can_move(terrain, rangers, moves), is_cut_off(terrain, rangers, shaded, patches & lost)
  require has_bit(patches & lost, to),
    terrain.spreads_to(terrain.everywhere & ~patches, patches, trails, to)
  claim can_reach(terrain, moves, shaded, trails, to)
  decreases trails

  if trails <= 0 { return }
  if terrain.spreads_to(terrain.everywhere & ~patches, patches, trails - 1, to) {
    pony_retakes(terrain, rangers, moves, shaded, patches, lost, trails - 1, to)
    return
  }

  chase.reach_grows(terrain, moves, shaded, 0, trails - 1)
  prove every from in 0..max_clearings {
    if terrain.spreads_to(terrain.everywhere & ~patches, patches, trails - 1, from)
        and has_bit(terrain.trails[from], to) {
      can_reach(terrain, moves, shaded, trails, to)
    }
  } by {
    prove has_bit(terrain.trails[to], from)
    chase.unseen_trail_is_open(terrain, rangers, moves, from, to)
    if has_bit(patches & lost, from) {
      pony_retakes(terrain, rangers, moves, shaded, patches, lost, trails - 1, from)
    }
  }
}

// A patch that no trail leads into doesn't shrink, so it's never taken to be lost.
proof fn closed_patch_lasts(
  terrain: Terrain,
  rangers: [Clearing],
  patches: Clearings,
  patch: Clearings,
  elapsed: Int,
  turns: Int,
) {
  require is_cut_off(terrain, rangers, 0, patch),
    patch & ~shrunk(terrain, patches, elapsed) == 0,
    0 <= elapsed <= turns
  claim patch & ~shrunk(terrain, patches, turns) == 0
  decreases turns

  if turns > elapsed {
    closed_patch_lasts(terrain, rangers, patches, patch, elapsed, turns - 1)
    closed_patch_is_not_entered(
      terrain,
      rangers,
      shrunk(terrain, patches, turns - 1),
      patch,
      terrain.speed,
    )
  }
}

proof fn closed_patch_is_not_entered(
  terrain: Terrain,
  rangers: [Clearing],
  patches: Clearings,
  patch: Clearings,
  steps: Int,
) {
  require is_cut_off(terrain, rangers, 0, patch), patch & ~patches == 0
  claim every c in 0..max_clearings {
    if has_bit(patch, c) {
      not terrain.spreads_to(terrain.everywhere & ~patches, patches, steps, c)
    }
  }

  decreases steps

  if steps > 0 {
    closed_patch_is_not_entered(terrain, rangers, patches, patch, steps - 1)
  }
}
