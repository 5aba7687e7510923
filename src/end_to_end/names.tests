// How names are compared, printed and refused, in maps and answers alike.
import server/scenarios { CommandResult }
import ../main { check_answer, expect_refusal, solve_map, three_in_line, with_tool }

test "a curly apostrophe doesn't make a second clearing" with scenarios {
  map = "speed 1\ntrail Miller's Pond, Gate, Ridge, Miller’s Pond\n"
  expected = """
    Fewest rangers: 2
    Turns: 1

    Start
      Ranger 1 starts at Miller's Pond
      Ranger 2 starts at Gate
      Shaded: Ridge

    Turn 1
      Ranger 1 stays at Miller's Pond
      Ranger 2 walks from Gate to Ridge
      Nothing is shaded. The pony is caught.

    """
  with_tool(() => { expect solve_map(map) == CommandResult { stdout: expected } })
}

test "a name's dashes and quotation marks are printed as a trail first had them" with scenarios {
  map = """
    speed 1
    trail Half–Mile, “The Rock”, Gate
    trail Gate, Half-Mile
    lookout "The Rock": Half—Mile

    """
  expected = """
    Fewest rangers: 2
    Turns: 0

    Start
      Ranger 1 starts at “The Rock”
      Ranger 2 starts at Gate
      Nothing is shaded. The pony is caught.

    """
  with_tool(() => { expect solve_map(map) == CommandResult { stdout: expected } })
}

test "Turkish capitals don't make a second clearing" with scenarios {
  with_tool(() => {
    for (first, again) in [("Işık", "IŞIK"), ("İzmir", "izmir")] {
      solved = solve_map("speed 1\ntrail {first}, Pond, Gate, {again}\n")
      expect solved.stdout.starts_with("Fewest rangers: 2\n")
      expect solved == solve_map("speed 1\ntrail {first}, Pond, Gate, {first}\n")
    }
  })
}

test "an answer can use any kind of i, and is printed in the map's spelling" with scenarios {
  map = "speed 1\ntrail Işık, İzmir, Gate, IŞIK\n"
  expected = """
    Answer: catches the pony
    Rangers: 2
    Turns: 1
    Gold star: yes, no smaller team can do it

    Start
      Ranger 1 starts at Işık
      Ranger 2 starts at Gate
      Shaded: İzmir

    Turn 1
      Ranger 1 walks from Işık to İzmir
      Ranger 2 stays at Gate
      Nothing is shaded. The pony is caught.

    """
  with_tool(() => {
    expect check_answer(map, "ranger ışık, izmir\nranger GATE\n", "--star")
      == CommandResult { stdout: expected }
  })
}

test "other names can have quotation marks" with scenarios {
  map = "speed 1\ntrail \"The Rock\", 6\" Pipe, Gate\n"
  expected = """
    Answer: catches the pony
    Rangers: 1
    Turns: 2

    Start
      Ranger 1 starts at "The Rock"
      Shaded: 6" Pipe, Gate

    Turn 1
      Ranger 1 walks from "The Rock" to 6" Pipe
      Shaded: Gate

    Turn 2
      Ranger 1 walks from 6" Pipe to Gate
      Nothing is shaded. The pony is caught.

    """
  with_tool(() => {
    expect check_answer(map, "ranger “The Rock”, 6” Pipe, Gate\n")
      == CommandResult { stdout: expected }
  })
}

const comma_message = "a clearing's name can't hold a comma, even in quotation marks. A name here opens a quotation mark and doesn't close it"

test "a quoted name with a comma is refused, in a map or an answer" with scenarios {
  names = `"Pond, North", Gate, "Ridge, North"`
  with_tool(() => {
    expect_refusal(
      solve_map("speed 1\nclearings {names}\ntrail {names}\n"),
      "line 2: {comma_message}",
    )
    expect_refusal(
      check_answer("speed 1\ntrail Gate, Pond North, Ridge\n", "ranger Gate, “Pond, North”\n"),
      "in the answer, line 1: {comma_message}",
    )
  })
}

test "a control character in a name is refused by its code" with scenarios {
  message = "a clearing's name can't hold a control character, and one here has U+200E"
  with_tool(() => {
    expect_refusal(solve_map("speed 1\ntrail Gate, Pond\u{200e}, Ridge\n"), "line 2: {message}")
    expect_refusal(
      check_answer(three_in_line, "ranger Gate, Pond\u{200e}\n"),
      "in the answer, line 1: {message}",
    )
  })
}
