// A camper's answer: where each ranger starts, and where they are after each turn.
import ./park { Clearing, Park, has }

pub type Stops = List<Clearing> where it.size > 0

pub data Answer { rangers: List<Stops> } where rangers.size > 0

// In a turn, a ranger stays or walks one trail.
pub fn can_step(park: Park, from: Clearing, to: Clearing) -> Bool {
  from == to or has(park.trails[from], to)
}
