// Maps one terrain's clearings to another's, in a way that can only help the rangers. Cores and
// mirror images are both of this kind, and each is checked here before the search relies on it.
import ./chase {
  Moves, Start, after, beginnings, can_catch, can_reach, cost_of, ends, hidden, is_hopeless,
  is_placement, opens,
}
import ./park { Clearing, Clearings, each_clearing, has, max_clearings, only }
import ./rules { Move }
import ./terrain { Terrain }

part proofs/mapping

// The pony's clearings in the other terrain are the images of `core`.
pub data Mapping { images: [Clearing; max_clearings], core: Clearings }

// In `easier` the rangers can make the image of every move and see as much, and the pony has no new
// trail.
pub spec fn Mapping.helps(self, terrain: Terrain, easier: Terrain) -> Bool {
  opaque

  easier.speed == terrain.speed
    and @core & ~terrain.everywhere == 0
    and (every c in 0..max_clearings { has_bit(easier.everywhere, c) == @is_image(@core, c) })
    and (every a in 0..terrain.size { @images[a] < easier.size })
    and every a in 0..terrain.size {
      every b in 0..terrain.size { @helps_between(terrain, easier, a, b) }
    }
}

spec fn Mapping.helps_between(
  self,
  terrain: Terrain,
  easier: Terrain,
  a: Clearing,
  b: Clearing,
) -> Bool {
  (from, to) = (@images[a], @images[b])
  (if has_bit(terrain.walks[a], b) { from == to or has_bit(easier.walks[from], to) })
    and (if has_bit(@core, b) and has_bit(terrain.views[a], b) { has_bit(easier.views[from], to) })
    and if has_bit(@core, a) and has_bit(@core, b) and has_bit(easier.trails[from], to) {
      has_bit(terrain.trails[a], b)
    }
}

pub spec fn Mapping.is_image(self, clearings: Clearings, image: Int) -> Bool {
  any c in 0..max_clearings { has_bit(clearings, c) and @images[c] == image }
}

pub fn Mapping.check(self, terrain: Terrain, easier: Terrain) -> Bool {
  claim result == @helps(terrain, easier)

  easier.speed == terrain.speed
    and @core & ~terrain.everywhere == 0
    and @of_mask(@core) == easier.everywhere
    and (every a in 0..terrain.size { @images[a] < easier.size })
    and every a in 0..terrain.size {
      every b in 0..terrain.size { @check_pair(terrain, easier, a, b) }
    }
}

inline fn Mapping.check_pair(
  self,
  terrain: Terrain,
  easier: Terrain,
  a: Clearing,
  b: Clearing,
) -> Bool {
  claim result == @helps_between(terrain, easier, a, b)

  (from, to) = (@images[a], @images[b])
  keeps_walk = not has(terrain.walks[a], b) or from == to or has(easier.walks[from], to)
  keeps_view = not has(terrain.views[a] & @core, b) or has(easier.views[from], to)
  adds_trail = has(@core, a)
    and has(@core, b)
    and has(easier.trails[from], to)
    and not has(terrain.trails[a], b)
  keeps_walk and keeps_view and not adds_trail
}

pub inline fn Mapping.of_mask(self, clearings: Clearings) -> Clearings {
  claim every c in 0..max_clearings { has_bit(result, c) == @is_image(clearings, c) }

  var image = u64(0)
  each_clearing(clearings, clearing => { image |= only(@images[clearing]) })
  image
}

// If some moves catch the pony, their images catch it in the easier terrain.
pub proof fn image_keeps_plans(
  mapping: Mapping,
  terrain: Terrain,
  easier: Terrain,
  rangers: [Clearing],
  shaded: Clearings,
  image: Clearings,
  cost: Int,
) {
  require mapping.helps(terrain, easier), is_placement(terrain, rangers)
  require every c in 0..max_clearings {
    if has_bit(image, c) { mapping.is_image(shaded & mapping.core, c) }
  }

  require can_catch(terrain, rangers, shaded, cost)
  claim can_catch(easier, images_of(mapping, rangers), image, cost)
  decreases cost

  chase.catch_has_an_opening(terrain, rangers, shaded, cost)
  chase.catch_has_an_opening(easier, images_of(mapping, rangers), image, cost)
  prove every turn: Moves {
    if opens(terrain, rangers, shaded, cost, turn.moves) {
      can_catch(easier, images_of(mapping, rangers), image, cost)
    }
  } by {
    (moves, mapped) = (turn.moves, mapped_moves(mapping, turn.moves))
    chase.moves_stay_on_map(terrain, rangers, moves)
    image_can_move(mapping, terrain, easier, rangers, moves)
    image_shades_less(mapping, terrain, easier, moves, shaded, image)
    image_keeps_plans(
      mapping,
      terrain,
      easier,
      ends(moves),
      after(terrain, moves, shaded),
      after(easier, mapped, image),
      cost - cost_of(moves),
    )
    chase.less_is_easier(
      easier,
      ends(mapped),
      after(easier, mapped, image),
      cost - cost_of(moves),
      ends(mapped),
      after(easier, mapped, image),
      cost - cost_of(mapped),
    )

    // So the image of the first turn begins a plan too.
    chase.opening_catches(easier, images_of(mapping, rangers), image, cost, mapped)
  }
}

pub spec fn images_of(mapping: Mapping, rangers: [Clearing]) -> [Clearing] {
  rangers.map(here => mapping.images[here])
}

// A team that's hopeless in the easier terrain is hopeless in the first.
pub proof fn easier_rules_out(
  mapping: Mapping,
  terrain: Terrain,
  easier: Terrain,
  ranger_count: Int,
) {
  require mapping.helps(terrain, easier), is_hopeless(easier, ranger_count)
  claim is_hopeless(terrain, ranger_count)

  prove every start: Start {
    if start.rangers.size == ranger_count and is_placement(terrain, start.rangers) {
      not can_catch(terrain, start.rangers, hidden(terrain, start.rangers), start.cost)
    }
  } by {
    // A start that caught the pony would have an image that does, and there's none.
    start_keeps_plans(mapping, terrain, easier, start.rangers, start.cost)
    chase.hopeless_start(easier, images_of(mapping, start.rangers), start.cost)
  }
}

pub proof fn start_keeps_plans(
  mapping: Mapping,
  terrain: Terrain,
  easier: Terrain,
  rangers: [Clearing],
  cost: Int,
) {
  require mapping.helps(terrain, easier), is_placement(terrain, rangers)
  claim is_placement(easier, images_of(mapping, rangers))
  claim if can_catch(terrain, rangers, hidden(terrain, rangers), cost) {
    can_catch(
      easier,
      images_of(mapping, rangers),
      hidden(easier, images_of(mapping, rangers)),
      cost,
    )
  }

  if can_catch(terrain, rangers, hidden(terrain, rangers), cost) {
    image_sees_as_much(mapping, terrain, easier, rangers)
    image_keeps_plans(
      mapping,
      terrain,
      easier,
      rangers,
      hidden(terrain, rangers),
      hidden(easier, images_of(mapping, rangers)),
      cost,
    )
  }
}
