// Which states are the likeliest to lead to a plan. The lowest number is explored first. The
// weights were found by timing, and can't change the number of rangers.
import ./park { Clearing, Clearings }
import ./terrain { Terrain }

pub type Priority = Size

// Ground that the rangers can hold says more than ground that they're about to lose. Among states
// that hold the same, the distance draws any spare rangers to the edge, where they can gain more.
pub inline fn of_state(terrain: Terrain, rangers: [Clearing], shaded: Clearings) -> Priority {
  held = terrain.held_ground(rangers, shaded)
  open = terrain.everywhere & ~held
  edge = terrain.around(open) & held
  8 * open.count_ones() + 2 * shaded.count_ones() + terrain.total_distance(rangers, edge)
}

// This comes after nearly every first visit.
pub fn of_second_visit(first: Priority) -> Priority { first + 640 }
