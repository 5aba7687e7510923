// On a map such as a grid, a state has mirror images that are just as good. Of those, the search
// only explores the ones with the lowest team.
import ./chase { can_catch, hidden, is_placement }
import ./mapping { Mapping, images_of }
import ./park { Clearing, Clearings, each_clearing, has, max_clearings, only }
import ./team { Numbering, Team }
import ./terrain { Terrain }

// Each new state is tried under every symmetry, so it isn't worth using very many.
const max_symmetries = 16
const max_guesses = 2000

// A way to renumber the clearings that changes no trail or sight line.
pub type Symmetry = Mapping

pub spec fn is_symmetry(terrain: Terrain, symmetry: Symmetry) -> Bool {
  symmetry.core == terrain.everywhere
    and symmetry.helps(terrain, terrain)
    and every a in 0..terrain.size {
      every b in 0..terrain.size {
        if has_bit(terrain.everywhere, b)
            and has_bit(terrain.views[symmetry.images[a]], symmetry.images[b]) {
          has_bit(terrain.views[a], b)
        }
      }
    }
}

pub spec fn are_symmetries(terrain: Terrain, found: [Symmetry]) -> Bool {
  opaque

  (every symmetry in found { is_symmetry(terrain, symmetry) }) and any symmetry in found {
    every c in 0..terrain.size { symmetry.images[c] == c }
  }
}

// A state's mirror image is a state too, from which the pony can be caught as cheaply.
pub proof fn mirror_keeps_plans(
  terrain: Terrain,
  symmetry: Symmetry,
  rangers: [Clearing],
  shaded: Clearings,
  image: Clearings,
  cost: Int,
) {
  require is_symmetry(terrain, symmetry), is_placement(terrain, rangers)
  require every c in 0..max_clearings { has_bit(image, c) == symmetry.is_image(shaded, c) }
  require shaded & ~hidden(terrain, rangers) == 0, can_catch(terrain, rangers, shaded, cost)
  claim is_placement(terrain, images_of(symmetry, rangers))
  claim image & ~hidden(terrain, images_of(symmetry, rangers)) == 0
  claim can_catch(terrain, images_of(symmetry, rangers), image, cost)

  prove shaded & symmetry.core == shaded

  mapping.image_keeps_plans(symmetry, terrain, terrain, rangers, shaded, image, cost)
  unfold symmetry.helps(terrain, terrain)
  prove every c in 0..max_clearings {
    if has_bit(shaded, c) {
      has_bit(hidden(terrain, images_of(symmetry, rangers)), symmetry.images[c])
    }
  }
}

pub inline fn team_under(symmetry: Symmetry, numbering: Numbering, rangers: [Clearing]) -> Team {
  claim result == numbering.number(images_of(symmetry, rangers))

  numbering.team_at(rangers, here => symmetry.images[here])
}

pub inline fn lowest_team(
  symmetries: [Symmetry],
  numbering: Numbering,
  rangers: [Clearing],
) -> Team {
  claim every symmetry in symmetries { result <= numbering.number(images_of(symmetry, rangers)) }
  claim symmetries.size == 0
    or any symmetry in symmetries { result == numbering.number(images_of(symmetry, rangers)) }

  var lowest = u64.max_value()
  for i, symmetry in symmetries {
    invariant every j in 0..i {
      lowest <= numbering.number(images_of(symmetries[j], rangers))
    }

    invariant if i == 0 {
      lowest == u64.max_value()
    } else {
      any j in 0..i {
        lowest == numbering.number(images_of(symmetries[j], rangers))
      }
    }

    lowest = min(lowest, team_under(symmetry, numbering, rangers))
  }

  lowest
}

// Returns either all of the map's symmetries, or just the one that changes nothing. It's the latter
// if they're hard to find, or if one moves so few clearings that most teams are their own image.
pub fn symmetries(terrain: Terrain) -> List<Symmetry> {
  claim are_symmetries(terrain, result)

  var identity = Mapping { images: [0; max_clearings], core: terrain.everywhere }
  for clearing in 0..max_clearings { identity.images[clearing] = clearing }
  var finder = Finder { partial: identity }
  found: List<Symmetry> = if finder.extend(terrain, 0, 0) { finder.found } else { [identity] }
  if not found.has(identity) or not found.all(symmetry => check(terrain, symmetry)) {
    panic("the finder only finds symmetries, and one of them changes nothing")
  }

  found
}

fn check(terrain: Terrain, symmetry: Symmetry) -> Bool {
  claim result == is_symmetry(terrain, symmetry)

  symmetry.core == terrain.everywhere
    and symmetry.check(terrain, terrain)
    and every a in 0..terrain.size {
      every b in 0..terrain.size {
        not has(terrain.everywhere, b)
          or not has(terrain.views[symmetry.images[a]], symmetry.images[b])
          or has(terrain.views[a], b)
      }
    }
}

type Finder { partial: Symmetry, found: List<Symmetry> = [], guesses: Int = 0 }

// Finds each symmetry that agrees with `partial` on the clearings in `mapped`, whose images are
// `taken`. Returns false if it gives up.
fn Finder.extend(edit self, terrain: Terrain, mapped: Clearings, taken: Clearings) -> Bool {
  if mapped.count_ones() == terrain.size {
    var moved = 0
    for clearing in 0..terrain.size { moved += Int(@partial.images[clearing] != clearing) }
    @found.push(@partial)
    return @found.size <= max_symmetries and (moved == 0 or 2 * moved > terrain.size)
  }

  // A clearing beside one that's mapped has the fewest possible images.
  beside = terrain.around(mapped) & ~mapped
  next = (if beside != 0 { beside } else { ~mapped }).trailing_zeros()
  neighbors = @partial.of_mask(terrain.walks[next] & mapped)
  for image in 0..terrain.size {
    if has(taken, image) or terrain.walks[image] & taken != neighbors { continue }
    if not @is_alike(terrain, mapped, next, image) { continue }
    @guesses += 1
    @partial.images[next] = image
    if @guesses > max_guesses or not @extend(terrain, mapped | only(next), taken | only(image)) {
      return false
    }
  }

  true
}

fn Finder.is_alike(self, terrain: Terrain, mapped: Clearings, a: Clearing, b: Clearing) -> Bool {
  if terrain.walks[a].count_ones() != terrain.walks[b].count_ones() { return false }
  var is_alike = has(terrain.everywhere, a) == has(terrain.everywhere, b)
  each_clearing(mapped, other => {
    image = @partial.images[other]
    is_alike = is_alike
      and has(terrain.views[a], other) == has(terrain.views[b], image)
      and has(terrain.views[other], a) == has(terrain.views[image], b)
  })

  is_alike
}
