// A plan that's known to catch the pony. Only `Plan.check` can make one, so the search that
// proposes the moves doesn't have to be trusted.
import ./park { Clearings, Park, has, max_clearings }
import ./rules { Move, can_reach, is_seen }

pub data Turn { moves: List<Move>, shaded: Clearings }

// The first turn is the start, whose moves only say where each ranger stands.
pub type Plan { pub readonly park: Park, pub readonly turns: List<Turn> }
  claim is_played(@park, @turns)
  claim @turns[@turns.size - 1].shaded == 0

// Rangers can make these moves, and each turn has the shading that the rules give it.
pub spec fn is_played(park: Park, turns: [Turn]) -> Bool {
  turns.size > 0
    and is_valid_start(park, turns[0])
    and every t in 1..turns.size { follows(park, turns[t - 1], turns[t]) }
}

// Whatever moves this many rangers make, and for however long, something is left shaded.
pub spec fn is_too_few(park: Park, ranger_count: Int) -> Bool {
  opaque

  every attempt: Attempt {
    if is_played(park, attempt.turns) and attempt.turns[0].moves.size == ranger_count {
      attempt.turns[attempt.turns.size - 1].shaded != 0
    }
  }
}

pub spec data Attempt { turns: List<Turn> }

// This many rangers can catch the pony, and no fewer can.
pub spec fn is_fewest(park: Park, ranger_count: Int) -> Bool {
  ranger_count >= 1
    and not is_too_few(park, ranger_count)
    and every smaller in 1..ranger_count { is_too_few(park, smaller) }
}

// So a gold star's number can't differ from the one that solving prints.
pub proof fn fewest_is_unique(park: Park, a: Int, b: Int) {
  require is_fewest(park, a), is_fewest(park, b)
  claim a == b
}

pub proof fn catching_team_is_enough(park: Park, turns: [Turn]) {
  require is_played(park, turns), turns[turns.size - 1].shaded == 0
  claim not is_too_few(park, turns[0].moves.size)
}

// At the start, the pony could be anywhere that's out of sight.
pub spec fn is_valid_start(park: Park, start: Turn) -> Bool {
  (every move in start.moves { move.from == move.to and move.to < park.names.size })
    and every c in 0..max_clearings {
      has_bit(start.shaded, c) == (c < park.names.size and not is_seen(park, start.moves, c))
    }
}

pub spec fn follows(park: Park, previous: Turn, turn: Turn) -> Bool {
  can_walk(park, previous.moves, turn.moves) and every c in 0..max_clearings {
    has_bit(turn.shaded, c)
      == (can_reach(park, turn.moves, previous.shaded, park.speed, c)
        and not is_seen(park, turn.moves, c))
  }
}

// Each ranger sets out from where the previous turn left them, and stays or walks one trail.
pub spec fn can_walk(park: Park, previous: [Move], moves: [Move]) -> Bool {
  moves.size == previous.size and every ranger, move in moves {
    move.from == previous[ranger].to
      and (move.to == move.from or has_bit(park.trails[move.from], move.to))
  }
}

// Plays the moves out. Returns none if the rangers can't make them, or if the pony could escape.
pub fn Plan.check(park: Park, proposed: [List<Move>]) -> Plan? {
  claim if result is some(plan) {
    plan.park == park
      and plan.turns.size == proposed.size
      and every t, turn in plan.turns { turn.moves == proposed[t] }
  }

  start = try proposed.first()
  if not start.all(move => move.from == move.to and move.to < park.names.size) { return none }
  var turns: List<Turn> = [
    Turn { moves: start, shaded: rules.unseen(park, start, park.everywhere()) },
  ]
  for next in 1..proposed.size { turns.push(try play(park, turns[next - 1], proposed[next])) }

  if turns[turns.size - 1].shaded != 0 { return none }
  Plan { park, turns }
}

pub fn Plan.ranger_count(self) -> Int { @turns[0].moves.size }

// The start doesn't count as a turn.
pub fn Plan.turn_count(self) -> Int { @turns.size - 1 }

pub fn play(park: Park, previous: Turn, moves: [Move]) -> Turn? {
  claim (result is not none) == can_walk(park, previous.moves, moves)
  claim if result is some(turn) { turn.moves == moves and follows(park, previous, turn) }

  if moves.size != previous.moves.size { return none }
  for ranger, move in moves {
    if move.from != previous.moves[ranger].to { return none }
    if move.to != move.from and not has(park.trails[move.from], move.to) { return none }
  }

  Turn { moves, shaded: rules.shaded_after(park, moves, previous.shaded) }
}
