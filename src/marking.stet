// An answer that has been played out by the game's rules.
import ./answer { Answer }
import ./escape { Run }
import ./park { Park }
import ./plan { Turn, is_played, play }
import ./pony { is_free }
import ./rules

pub type Marking {
  pub readonly park: Park,
  pub readonly turns: List<Turn>,
  pub readonly escape: List<Run>?,
}
  claim is_played(@park, @turns)
  claim (@escape is none) == (@turns[@turns.size - 1].shaded == 0)
  claim if @escape is some(runs) { runs.size == @turns.size and is_free(@park, @turns, runs) }

pub fn mark(park: Park, answer: Answer) -> Marking {
  start = answer.moves(0)
  var turns: List<Turn> = [
    Turn { moves: start, shaded: rules.unseen(park, start, park.everywhere()) },
  ]
  while turns[turns.size - 1].shaded != 0 and answer.has_turn(turns.size) {
    next = play(park, turns[turns.size - 1], answer.moves(turns.size))
      else panic("a walk along no trail is refused as the answer is read")
    turns.push(next)
  }

  if turns[turns.size - 1].shaded == 0 { return Marking { park, turns, escape: none } }
  Marking { park, escape: escape.find(park, turns), turns }
}

pub fn Marking.is_caught(self) -> Bool { @escape is none }
