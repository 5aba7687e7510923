// All that stays the same during one search.
import ./effort { Thresholds }
import ./symmetry { Symmetry }
import ./team { Numbering }
import ./terrain { Terrain }

pub data Game {
  terrain: Terrain,
  numbering: Numbering,
  symmetries: List<Symmetry>,
  thresholds: Thresholds,
}

pub fn Game.new(
  take terrain: Terrain,
  ranger_count: Size,
  thresholds: Thresholds = Thresholds {},
) -> Game {
  Game {
    numbering: Numbering.new(
      terrain.size,
      ranger_count,
      may_use_primes: ranger_count <= thresholds.max_rangers_for_primes,
    ),
    symmetries: symmetry.symmetries(terrain),
    terrain,
    thresholds,
  }
}
