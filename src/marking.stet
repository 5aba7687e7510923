// An answer that has been played out by the game's rules.
import ./answer { Answer }
import ./escape { Run }
import ./park { Park }
import ./plan { Turn, is_played, play }
import ./pony { free_pony_is_shaded, is_free }
import ./rules

pub type Marking {
  pub readonly park: Park,
  pub readonly turns: List<Turn>,
  pub readonly escape: List<Run>?,
}
  claim is_played(@park, @turns)
  claim every t in 0..@turns.size - 1 { @turns[t].shaded != 0 }
  claim (@escape is none) == (@turns[@turns.size - 1].shaded == 0)
  claim if @escape is some(runs) { runs.size == @turns.size and is_free(@park, @turns, runs) }

pub fn mark(park: Park, answer: Answer) -> Marking {
  require every stops in answer.rangers { stops[0] < park.names.size }

  claim result.park == park
  claim every t, turn in result.turns { is_as_written(answer, t, turn) }

  // It ends with the longest line, unless the pony is caught before that.
  claim any stops in answer.rangers { stops.size >= result.turns.size }
  claim result.is_caught() or every stops in answer.rangers { stops.size <= result.turns.size }

  start = answer.moves(0)
  var turns: List<Turn> = [
    Turn { moves: start, shaded: rules.unseen(park, start, park.everywhere()) },
  ]
  while turns[turns.size - 1].shaded != 0 and answer.has_turn(turns.size) {
    next = play(park, turns[turns.size - 1], answer.moves(turns.size))
      else panic("a walk along no trail is refused as the answer is read")
    turns.push(next)
  }

  if turns[turns.size - 1].shaded == 0 { return Marking { park, turns, escape: none } }
  Marking { park, escape: escape.find(park, turns), turns }
}

pub fn Marking.is_caught(self) -> Bool { @escape is none }

pub fn Marking.ranger_count(self) -> Int { @turns[0].moves.size }

// Each ranger ends turn t where their line says, or at its last clearing if it's too short to say.
spec fn is_as_written(answer: Answer, t: Int, turn: Turn) -> Bool {
  turn.moves.size == answer.rangers.size and every ranger, stops in answer.rangers {
    turn.moves[ranger].to == (stops.get(t) else stops[stops.size - 1])
  }
}

// If an answer is said to catch the pony, no route leaves it free. Otherwise its escape is one that
// does.
pub proof fn caught_pony_has_no_route(marking: Marking, runs: [Run]) {
  require marking.is_caught(), runs.size == marking.turns.size
  claim not is_free(marking.park, marking.turns, runs)

  if is_free(marking.park, marking.turns, runs) {
    free_pony_is_shaded(marking.park, marking.turns, runs)
  }
}
