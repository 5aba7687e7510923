// All that stays the same during one search.
import ./effort { Thresholds }
import ./states { Order }
import ./symmetry { Symmetry, are_symmetries }
import ./team { Numbering }
import ./terrain { Terrain }

pub type Game {
  pub readonly terrain: Terrain,
  pub readonly numbering: Numbering,
  pub readonly symmetries: List<Symmetry>,
  pub readonly order: Order,
  pub readonly thresholds: Thresholds,
}
  claim are_symmetries(@terrain, @symmetries)
  claim @numbering.clearing_count == @terrain.size and @numbering.ranger_count > 0

pub fn Game.new(
  take terrain: Terrain,
  ranger_count: Size,
  order: Order,
  thresholds: Thresholds = Thresholds {},
) -> Game {
  require ranger_count > 0
  claim result.terrain == terrain
    and result.numbering.ranger_count == ranger_count
    and result.order == order

  Game {
    numbering: Numbering.new(
      terrain.size,
      ranger_count,
      may_use_primes: ranger_count <= thresholds.max_rangers_for_primes,
    ),
    symmetries: symmetry.symmetries(terrain),
    terrain,
    order,
    thresholds,
  }
}
