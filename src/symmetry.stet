// On a map such as a grid, a state has mirror images that are just as good. Of those, the search
// only explores the ones with the lowest team.
import ./park { Clearing, Clearings, each_clearing, has, max_clearings, only }
import ./team { Numbering, Team }
import ./terrain { Terrain }

// Each new state is tried under every symmetry, so it isn't worth using very many.
const max_symmetries = 16
const max_guesses = 2000

// A way to renumber the clearings that changes no trail or sight line.
pub type Symmetry { images: [Clearing; max_clearings] }

pub inline fn Symmetry.of_mask(self, shaded: Clearings) -> Clearings {
  var image = u64(0)
  each_clearing(shaded, clearing => { image |= only(@images[clearing]) })
  image
}

pub fn Symmetry.of_rangers(self, rangers: [Clearing]) -> List<Clearing> {
  rangers.map(here => @images[here])
}

pub inline fn Symmetry.team_of(self, numbering: Numbering, rangers: [Clearing]) -> Team {
  numbering.team_at(rangers, here => @images[here])
}

pub inline fn lowest_team(
  symmetries: [Symmetry],
  numbering: Numbering,
  rangers: [Clearing],
) -> Team {
  var lowest = u64.max_value()
  for symmetry in symmetries { lowest = min(lowest, symmetry.team_of(numbering, rangers)) }
  lowest
}

// Returns either all of the map's symmetries, or just the one that changes nothing. It's the latter
// if they're hard to find, or if one moves so few clearings that most teams are their own image.
pub fn symmetries(terrain: Terrain) -> List<Symmetry> {
  var identity = Symmetry { images: [0; max_clearings] }
  for clearing in 0..max_clearings { identity.images[clearing] = clearing }
  var finder = Finder { partial: identity }
  if finder.extend(terrain, 0, 0) { finder.found } else { [identity] }
}

type Finder { partial: Symmetry, found: List<Symmetry> = [], guesses: Int = 0 }

// Finds each symmetry that agrees with `partial` on the clearings in `mapped`, whose images are
// `taken`. Returns false if it gives up.
fn Finder.extend(edit self, terrain: Terrain, mapped: Clearings, taken: Clearings) -> Bool {
  if mapped.count_ones() == terrain.size {
    var moved = 0
    for clearing in 0..terrain.size { moved += Int(@partial.images[clearing] != clearing) }
    @found.push(@partial)
    return @found.size <= max_symmetries and (moved == 0 or 2 * moved > terrain.size)
  }

  // A clearing beside one that's mapped has the fewest possible images.
  beside = terrain.around(mapped) & ~mapped
  next = (if beside != 0 { beside } else { ~mapped }).trailing_zeros()
  neighbors = @partial.of_mask(terrain.walks[next] & mapped)
  for image in 0..terrain.size {
    if has(taken, image) or terrain.walks[image] & taken != neighbors { continue }
    if not @is_alike(terrain, mapped, next, image) { continue }
    @guesses += 1
    @partial.images[next] = image
    if @guesses > max_guesses or not @extend(terrain, mapped | only(next), taken | only(image)) {
      return false
    }
  }

  true
}

fn Finder.is_alike(self, terrain: Terrain, mapped: Clearings, a: Clearing, b: Clearing) -> Bool {
  if terrain.walks[a].count_ones() != terrain.walks[b].count_ones() { return false }
  var is_alike = has(terrain.everywhere, a) == has(terrain.everywhere, b)
  each_clearing(mapped, other => {
    image = @partial.images[other]
    is_alike = is_alike
      and has(terrain.views[a], other) == has(terrain.views[b], image)
      and has(terrain.views[other], a) == has(terrain.views[image], b)
  })

  is_alike
}
