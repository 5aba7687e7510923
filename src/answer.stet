// A camper's answer: where each ranger starts, and where they are after each turn.
import ./park { Clearing, Park, has }
import ./rules { Move }

pub type Stops = List<Clearing> where it.size > 0

pub data Answer { rangers: List<Stops> } where rangers.size > 0

// In a turn, a ranger stays or walks one trail.
pub fn can_step(park: Park, from: Clearing, to: Clearing) -> Bool {
  from == to or has(park.trails[from], to)
}

// The answer lasts as long as its longest line. Turn 0 is the start.
pub fn Answer.has_turn(self, turn: Int) -> Bool { @rangers.any(stops => turn < stops.size) }

pub fn Answer.moves(self, turn: Size) -> List<Move> {
  @rangers.map(stops => Move { from: stop_after(stops, turn - 1), to: stop_after(stops, turn) })
}

// A ranger is at their first clearing until the start, and stays at their last once their line
// ends.
fn stop_after(stops: Stops, turn: Int) -> Clearing { stops[turn.clamp(0, stops.size - 1)] }
