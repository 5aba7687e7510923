// A team that can't catch a pony which keeps to part of the map can't catch it at all. The part
// that's hardest to search, its core, is often enough to show that, and has far fewer ways to place
// the rangers.
import ./chase { is_hopeless }
import ./mapping { Mapping }
import ./park { Clearing, Clearings, each_clearing, max_clearings, only }
import ./terrain { Layout, Terrain }

// How long the walks are that measure how tangled the map is around a clearing.
const walk_length = 12

// Returns ever larger parts of the map, up to nearly all of it.
pub fn cores(terrain: Terrain) -> List<Clearings> {
  var found = List<Clearings>(), core = terrain.everywhere
  while 3 * core.count_ones() > terrain.size {
    for _ in 0..=core.count_ones() / 10 { core &= ~only(least_tangled(terrain, core)) }
    if core != 0 { found.push(core) }
  }

  found.reversed()
}

// Finds the clearing that the fewest long walks pass through, if they never turn straight back.
fn least_tangled(terrain: Terrain, core: Clearings) -> Clearing {
  // Each trail is listed in both directions, with the number of walks that set out along it.
  var trails = List<(Clearing, Clearing)>()
  each_clearing(core, from => {
    each_clearing(terrain.trails[from] & core & (only(from) - 1), to => {
      trails.extend([(from, to), (to, from)])
    })
  })

  var walks = List.filled(trails.size, 1.0)
  for _ in 0..walk_length {
    leaving = totals(trails, walks)
    for i in 0..trails.size by 2 {
      (from, to) = trails[i]
      (walks[i], walks[i + 1]) = (leaving[to] - walks[i + 1], leaving[from] - walks[i])
    }
  }

  leaving = totals(trails, walks)
  var passing = [F64.infinity(); max_clearings]
  each_clearing(core, clearing => { passing[clearing] = 0.0 })
  for i, (from, _) in trails { passing[from] += walks[i] * (leaving[from] - walks[i]) }
  passing.find_min_by(count => count) else panic("the array isn't empty")
}

fn totals(trails: [(Clearing, Clearing)], walks: [F64]) -> [F64; max_clearings] {
  var leaving = [0.0; max_clearings]
  for i, (from, _) in trails { leaving[from] += walks[i] }
  leaving
}

// The game in which the pony keeps to the core. The rangers can still do all that they could, since
// each connected piece of the rest becomes one clearing, with all of the piece's trails and views.
pub fn confine(terrain: Terrain, core: Clearings) -> Terrain {
  claim every count in 0..=max_clearings {
    if is_hopeless(result, count) { is_hopeless(terrain, count) }
  }

  (confined, images) = merge_outside(terrain, core)
  merging = Mapping { images, core }
  if not merging.check(terrain, confined) { panic("a core is no harder than the whole map") }
  prove every count in 0..=max_clearings {
    if is_hopeless(confined, count) { is_hopeless(terrain, count) }
  } by {
    mapping.easier_rules_out(merging, terrain, confined, count)
  }

  confined
}

// Also returns what each clearing has become.
fn merge_outside(terrain: Terrain, core: Clearings) -> (Terrain, [Clearing; max_clearings]) {
  var layout = Layout { speed: terrain.speed }
  var images: [Clearing; max_clearings] = [0; max_clearings]
  each_clearing(core, clearing => {
    images[clearing] = layout.size
    layout.everywhere |= only(layout.size)
    layout.size += 1
  })

  var outside = terrain.everywhere & ~core
  while outside != 0 {
    piece = terrain.spread(only(outside.trailing_zeros()), outside)
    stand_in = find_stand_in(terrain, core, piece)
    each_clearing(piece, clearing => {
      images[clearing] = stand_in.map(c => images[c]) else layout.size
    })

    if stand_in is none { layout.size += 1 }
    outside &= ~piece
  }

  for from in 0..terrain.size {
    image = images[from]
    each_clearing(terrain.trails[from], to => {
      layout.walks[image] |= only(images[to]) & ~only(image)
    })

    each_clearing(terrain.views[from] & core, seen => { layout.views[image] |= only(images[seen]) })
  }

  (Terrain.new(layout), images)
}

// A piece needs no clearing of its own if a neighbor in the core leads to and sees as much.
fn find_stand_in(terrain: Terrain, core: Clearings, piece: Clearings) -> Clearing? {
  gates = terrain.around(piece) & core
  var seen = u64(0), found: Clearing? = none
  each_clearing(piece, clearing => { seen |= terrain.views[clearing] & core })
  each_clearing(gates, gate => {
    if gates & ~terrain.around(only(gate)) == 0 and seen & ~terrain.views[gate] == 0 {
      found = gate
    }
  })

  found
}
