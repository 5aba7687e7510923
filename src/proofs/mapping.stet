// Why the image of a turn does at least as well as the turn.
part of mapping

spec fn mapped_moves(mapping: Mapping, moves: [Move]) -> [Move] {
  moves.map(move => Move { from: mapping.images[move.from], to: mapping.images[move.to] })
}

proof fn image_can_move(
  mapping: Mapping,
  terrain: Terrain,
  easier: Terrain,
  rangers: [Clearing],
  moves: [Move],
) {
  require mapping.helps(terrain, easier), chase.can_move(terrain, rangers, moves)
  require is_placement(terrain, beginnings(moves)), is_placement(terrain, ends(moves))
  claim chase.can_move(easier, images_of(mapping, rangers), mapped_moves(mapping, moves))
  claim ends(mapped_moves(mapping, moves)) == images_of(mapping, ends(moves))
  claim cost_of(mapped_moves(mapping, moves)) <= cost_of(moves)

  permutation_map(beginnings(moves), rangers, here => mapping.images[here])
  prove beginnings(mapped_moves(mapping, moves)) == images_of(mapping, beginnings(moves))
}

proof fn image_sees_as_much(
  mapping: Mapping,
  terrain: Terrain,
  easier: Terrain,
  rangers: [Clearing],
) {
  require mapping.helps(terrain, easier), is_placement(terrain, rangers)
  claim every c in 0..max_clearings {
    if has_bit(mapping.core, c) and terrain.is_in_sight(rangers, c) {
      easier.is_in_sight(images_of(mapping, rangers), mapping.images[c])
    }
  }
}

proof fn image_shades_less(
  mapping: Mapping,
  terrain: Terrain,
  easier: Terrain,
  moves: [Move],
  shaded: Clearings,
  image: Clearings,
) {
  require mapping.helps(terrain, easier), is_placement(terrain, ends(moves))
  require every c in 0..max_clearings {
    if has_bit(image, c) { mapping.is_image(shaded & mapping.core, c) }
  }

  claim every c in 0..max_clearings {
    if has_bit(after(easier, mapped_moves(mapping, moves), image), c) {
      mapping.is_image(after(terrain, moves, shaded) & mapping.core, c)
    }
  }

  prove every c in 0..max_clearings {
    if can_reach(easier, mapped_moves(mapping, moves), image, terrain.speed, c) {
      has_reached_source(mapping, terrain, moves, shaded, terrain.speed, c)
    }
  } by {
    image_reaches_less(mapping, terrain, easier, moves, shaded, image, terrain.speed, c)
  }

  image_sees_as_much(mapping, terrain, easier, ends(moves))
  prove ends(mapped_moves(mapping, moves)) == images_of(mapping, ends(moves))
}

proof fn image_reaches_less(
  mapping: Mapping,
  terrain: Terrain,
  easier: Terrain,
  moves: [Move],
  shaded: Clearings,
  image: Clearings,
  trails: Int,
  to: Clearing,
) {
  require mapping.helps(terrain, easier), is_placement(terrain, ends(moves))
  require every c in 0..max_clearings {
    if has_bit(image, c) { mapping.is_image(shaded & mapping.core, c) }
  }

  require can_reach(easier, mapped_moves(mapping, moves), image, trails, to)
  claim has_reached_source(mapping, terrain, moves, shaded, trails, to)
  decreases trails

  mapped = mapped_moves(mapping, moves)
  if trails <= 0 { return }
  if can_reach(easier, mapped, image, trails - 1, to) {
    image_reaches_less(mapping, terrain, easier, moves, shaded, image, trails - 1, to)
    return
  }

  prove every from in 0..max_clearings {
    if can_reach(easier, mapped, image, trails - 1, from)
        and chase.can_run(easier, mapped, from, to) {
      has_reached_source(mapping, terrain, moves, shaded, trails, to)
    }
  } by {
    image_reaches_less(mapping, terrain, easier, moves, shaded, image, trails - 1, from)
    image_runs_less(mapping, terrain, easier, moves)
    prove mapping.is_image(mapping.core, to)
  }
}

spec fn has_reached_source(
  mapping: Mapping,
  terrain: Terrain,
  moves: [Move],
  shaded: Clearings,
  trails: Int,
  image: Int,
) -> Bool {
  any c in 0..max_clearings {
    has_bit(mapping.core, c)
      and mapping.images[c] == image
      and can_reach(terrain, moves, shaded, trails, c)
  }
}

proof fn image_runs_less(mapping: Mapping, terrain: Terrain, easier: Terrain, moves: [Move]) {
  require mapping.helps(terrain, easier), is_placement(terrain, ends(moves))
  claim every a in 0..max_clearings {
    every b in 0..max_clearings {
      if has_bit(mapping.core, a)
          and has_bit(mapping.core, b)
          and chase.can_run(
            easier,
            mapped_moves(mapping, moves),
            mapping.images[a],
            mapping.images[b],
          ) {
        chase.can_run(terrain, moves, a, b)
      }
    }
  }
}
