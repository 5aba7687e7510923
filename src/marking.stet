// An answer that has been played out by the game's rules.
import ./answer { Answer }
import ./park { Park }
import ./plan { Turn, is_played, play }
import ./rules

pub type Marking { pub readonly park: Park, pub readonly turns: List<Turn> }
  claim is_played(@park, @turns)

pub fn mark(park: Park, answer: Answer) -> Marking {
  start = answer.moves(0)
  var turns: List<Turn> = [
    Turn { moves: start, shaded: rules.unseen(park, start, park.everywhere()) },
  ]
  while turns[turns.size - 1].shaded != 0 and answer.has_turn(turns.size) {
    next = play(park, turns[turns.size - 1], answer.moves(turns.size))
      else panic("a walk along no trail is refused as the answer is read")
    turns.push(next)
  }

  Marking { park, turns }
}

pub fn Marking.is_caught(self) -> Bool { @turns[@turns.size - 1].shaded == 0 }
