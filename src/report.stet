// Writes out a plan for the puzzle sheet, or the marking of an answer.
import ./escape { Run }
import ./marking { Marking }
import ./park { Clearing, Clearings, Park, has, max_clearings }
import ./plan { Plan, Turn }
import ./rules { Move }
import ./star { Star }

pub fn describe(plan: Plan) -> Text {
  claim result
    == "Fewest rangers: {plan.turns[0].moves.size}\nTurns: {plan.turns.size - 1}\n".bytes
      + sections(plan.park, plan.turns)

  "Fewest rangers: {plan.ranger_count()}\nTurns: {plan.turn_count()}\n"
    + describe_turns(plan.park, plan.turns)
}

pub fn describe_marking(marking: Marking, star: Star?) -> Text {
  spec played = "Rangers: {marking.turns[0].moves.size}\nTurns: {marking.turns.size - 1}\n".bytes
    + star_line(star)
    + sections(marking.park, marking.turns)
  claim result == match marking.escape {
    none => "Answer: catches the pony\n".bytes + played
    some(runs) =>
      "Answer: lets the pony escape\n".bytes + played + escape_section(marking.park, runs)
  }

  verdict = if marking.is_caught() { "catches the pony" } else { "lets the pony escape" }
  var text = "Answer: {verdict}\n"
  text.add("Rangers: {marking.ranger_count()}\nTurns: {marking.turns.size - 1}\n")
  if star is some(judged) { text.add("Gold star: {describe_star(judged)}\n") }
  text.add(describe_turns(marking.park, marking.turns))
  if marking.escape is some(runs) { text.add(describe_escape(marking.park, runs)) }
  text
}

spec fn star_line(star: Star?) -> [u8] {
  match star {
    none => []
    some(:earned) => "Gold star: yes, no smaller team can do it\n".bytes
    some(:missed(1)) => "Gold star: no, 1 ranger is enough\n".bytes
    some(:missed(fewest)) => "Gold star: no, {fewest} rangers are enough\n".bytes
    some(:undecided(_)) => "Gold star: unknown, memory ran out\n".bytes
  }
}

spec fn sections(park: Park, turns: [Turn]) -> [u8] {
  range_list(0, turns.size).flat_map(t => section(park, t, turns[t]))
}

// Each turn has a line for each ranger, and then that turn's own shading.
spec fn section(park: Park, number: Int, turn: Turn) -> [u8] {
  (if number == 0 { "\nStart\n".bytes } else { "\nTurn {number}\n".bytes })
    + range_list(0, turn.moves.size).flat_map(ranger => {
      "  Ranger {ranger + 1} ".bytes + move_words(park, turn.moves[ranger], number == 0) + ['\n']
    })
    + "  ".bytes
    + shading_words(park, turn.shaded)
    + ['\n']
}

spec fn move_words(park: Park, move: Move, is_start: Bool) -> [u8] {
  (from, to) = (name_of(park, move.from), name_of(park, move.to))
  if is_start { return "starts at ".bytes + to }
  if move.from == move.to {
    "stays at ".bytes + to
  } else {
    "walks from ".bytes + from + " to ".bytes + to
  }
}

spec fn shading_words(park: Park, shaded: Clearings) -> [u8] {
  if shaded == 0 { return "Nothing is shaded. The pony is caught.".bytes }
  "Shaded: ".bytes + shaded_names(park, shaded, max_clearings).join(", ")
}

spec fn shaded_names(park: Park, shaded: Clearings, end: Int) -> [[u8]] {
  range_list(0, end).filter(c => has_bit(shaded, c)).map(c => name_of(park, c))
}

spec fn escape_section(park: Park, runs: [Run]) -> [u8] {
  "\nEscape\n".bytes
    + range_list(0, runs.size).flat_map(t => "  ".bytes + run_words(park, t, runs[t]) + ['\n'])
}

// A run names every clearing on its way.
spec fn run_words(park: Park, number: Int, run: [Clearing]) -> [u8] {
  way = run.map(c => name_of(park, c)).join(" to ")
  if number == 0 { return "The pony starts at ".bytes + way }
  if run.size == 1 {
    "Turn {number}: it stays at ".bytes + way
  } else {
    "Turn {number}: it runs from ".bytes + way
  }
}

spec fn name_of(park: Park, clearing: Int) -> [u8] {
  if 0 <= clearing < park.names.size { park.names[clearing].bytes } else { [] }
}

fn describe_star(star: Star) -> Text {
  match star {
    :earned => "yes, no smaller team can do it"
    :missed(1) => "no, 1 ranger is enough"
    :missed(fewest) => "no, {fewest} rangers are enough"
    :undecided(_) => "unknown, memory ran out"
  }
}

fn describe_turns(park: Park, turns: [Turn]) -> Text {
  claim result == sections(park, turns)

  var text = ""
  for number, turn in turns { text.add(describe_turn(park, number, turn)) }

  text
}

fn describe_turn(park: Park, number: Int, turn: Turn) -> Text {
  claim result == section(park, number, turn)

  var text = if number == 0 { "\nStart\n" } else { "\nTurn {number}\n" }
  for ranger, move in turn.moves {
    text.add("  Ranger {ranger + 1} {describe_move(park, move, is_start: number == 0)}\n")
  }

  text.add("  {describe_shading(park, turn.shaded)}\n")
  text
}

fn describe_move(park: Park, move: Move, is_start: Bool) -> Text {
  claim result == move_words(park, move, is_start)

  if is_start { return "starts at {park.names[move.to]}" }
  if move.from == move.to { return "stays at {park.names[move.to]}" }
  "walks from {park.names[move.from]} to {park.names[move.to]}"
}

fn describe_shading(park: Park, shaded: Clearings) -> Text {
  claim result == shading_words(park, shaded)

  if shaded == 0 { return "Nothing is shaded. The pony is caught." }
  var names = List<Text>()
  for clearing in 0..max_clearings {
    invariant names == shaded_names(park, shaded, clearing)

    if has(shaded, clearing) { names.push(park.names[clearing]) }
  }

  "Shaded: {names.join(", ")}"
}

fn describe_escape(park: Park, runs: [Run]) -> Text {
  claim result == escape_section(park, runs)

  var text = "\nEscape\n"
  for number, run in runs { text.add("  {describe_run(park, number, run)}\n") }

  text
}

fn describe_run(park: Park, number: Int, run: Run) -> Text {
  claim result == run_words(park, number, run)

  way = run.map(clearing => park.names[clearing]).join(" to ")
  if number == 0 { return "The pony starts at {way}" }
  if run.size == 1 { return "Turn {number}: it stays at {way}" }
  "Turn {number}: it runs from {way}"
}
