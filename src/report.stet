// Writes a plan out for the puzzle sheet.
import ./park { Clearings, Park, each_clearing }
import ./plan { Plan }
import ./rules { Move }

pub fn describe(plan: Plan) -> Text {
  var text = "Fewest rangers: {plan.ranger_count()}\nTurns: {plan.turn_count()}\n"
  for number, turn in plan.turns {
    text.add(if number == 0 { "\nStart\n" } else { "\nTurn {number}\n" })
    for ranger, move in turn.moves {
      text.add("  Ranger {ranger + 1} {describe_move(plan.park, move, is_start: number == 0)}\n")
    }

    text.add("  {describe_shading(plan.park, turn.shaded)}\n")
  }

  text
}

fn describe_move(park: Park, move: Move, is_start: Bool) -> Text {
  if is_start { return "starts at {park.names[move.to]}" }
  if move.from == move.to { return "stays at {park.names[move.to]}" }
  "walks from {park.names[move.from]} to {park.names[move.to]}"
}

fn describe_shading(park: Park, shaded: Clearings) -> Text {
  if shaded == 0 { return "Nothing is shaded. The pony is caught." }
  var names = List<Text>()
  each_clearing(shaded, clearing => names.push(park.names[clearing]))
  "Shaded: {names.join(", ")}"
}
