// All that stays the same during one search.
import ./symmetry { Symmetry }
import ./team { Numbering }
import ./terrain { Terrain }

pub data Game { terrain: Terrain, numbering: Numbering, symmetries: List<Symmetry> }

pub fn Game.new(take terrain: Terrain, ranger_count: Size) -> Game {
  Game {
    numbering: Numbering.new(terrain.size, ranger_count),
    symmetries: symmetry.symmetries(terrain),
    terrain,
  }
}
