// The verdict, the turns and the escape that --check prints for an answer.
import random
import server/scenarios { CommandResult, run_command, write_file }
import ../main {
  campground, check_answer, expect_refusal, grid_map, grid_rows, read_move, solve_map, with_tool,
}
import ../model { World }

const fork = "speed 4\ntrail Gate, Fork, Pond, Marsh\ntrail Fork, Ridge, Cave\ntrail Gate, Tower\nlookout Tower: Fork\n"

test "a right answer is printed in the map's spelling, up to the catch" with scenarios {
  map = "speed 1\ntrail Miller's Pond, Gate, Old Oak, Ridge, Miller's Pond\n"
  answer =
    "# 1st try\nRanger miller’s pond  # keeps watch\n\nranger GATE, old  oak, Ridge, Old Oak\n"
  expected = """
    Answer: catches the pony
    Rangers: 2
    Turns: 2

    Start
      Ranger 1 starts at Miller's Pond
      Ranger 2 starts at Gate
      Shaded: Old Oak, Ridge

    Turn 1
      Ranger 1 stays at Miller's Pond
      Ranger 2 walks from Gate to Old Oak
      Shaded: Ridge

    Turn 2
      Ranger 1 stays at Miller's Pond
      Ranger 2 walks from Old Oak to Ridge
      Nothing is shaded. The pony is caught.

    """
  with_tool(() => {
    write_file("answer.txt", answer)
    expect run_command("- --check answer.txt", input: map) == CommandResult { stdout: expected }
  })
}

test "a ranger whose line has ended keeps watch" with scenarios {
  expected = """
    Answer: catches the pony
    Rangers: 2
    Turns: 6

    Start
      Ranger 1 starts at Tower
      Ranger 2 starts at Marsh
      Shaded: Gate, Pond, Ridge, Cave

    Turn 1
      Ranger 1 stays at Tower
      Ranger 2 walks from Marsh to Pond
      Shaded: Gate, Ridge, Cave

    Turn 2
      Ranger 1 stays at Tower
      Ranger 2 walks from Pond to Fork
      Shaded: Gate, Ridge, Cave

    Turn 3
      Ranger 1 stays at Tower
      Ranger 2 walks from Fork to Gate
      Shaded: Ridge, Cave

    Turn 4
      Ranger 1 stays at Tower
      Ranger 2 walks from Gate to Fork
      Shaded: Ridge, Cave

    Turn 5
      Ranger 1 stays at Tower
      Ranger 2 walks from Fork to Ridge
      Shaded: Cave

    Turn 6
      Ranger 1 stays at Tower
      Ranger 2 walks from Ridge to Cave
      Nothing is shaded. The pony is caught.

    """
  with_tool(() => {
    expect check_answer(fork, "ranger Tower\nranger Marsh, Pond, Fork, Gate, Fork, Ridge, Cave\n")
      == CommandResult { stdout: expected }
  })
}

test "an answer is marked on a map that's too hard to solve, whatever the memory" with scenarios {
  (rows, map) = (grid_rows(), grid_map(speed: 99))
  answer = rows.map(row => "ranger {row.join(", ")}\n").join("")
  var expected = "Answer: catches the pony\nRangers: 8\nTurns: 7\n"
  for turn in 0..8 {
    expected.add(if turn == 0 { "\nStart\n" } else { "\nTurn {turn}\n" })
    for i, row in rows {
      verb = if turn == 0 { "starts at" } else { "walks from {row[turn - 1]} to" }
      expected.add("  Ranger {i + 1} {verb} {row[turn]}\n")
    }

    if turn < 7 {
      expected.add("  Shaded: {rows.map(row => row[turn + 1..].join(", ")).join(", ")}\n")
    }
  }

  expected.add("  Nothing is shaded. The pony is caught.\n")
  with_tool(() => {
    for size in ["1M", "0"] {
      expect check_answer(map, answer, "--memory {size}") == CommandResult { stdout: expected }
    }
  })
}

test "a printed plan passes as an answer, with the same sections" (seed: u32) with scenarios {
  var rng = random.new(seed)
  map = World.random(edit rng, 9).map_text()
  with_tool(() => {
    sheet = solve_map(map).stdout
    var rangers = Map<Text, List<Int>>()
    for line in sheet.lines() {
      if line.words().list() is ["Ranger", number, ..] {
        rangers.get_or_insert(number, []).push(read_move(line).1)
      }
    }

    expected = sheet.replace("Fewest rangers", "Answer: catches the pony\nRangers")
    expect check_answer(map, model.answer_text(rangers.values()))
      == CommandResult { stdout: expected }
  })
}

test "a wrong answer is printed with the pony's escape" with scenarios {
  answer = "ranger Gate, Gate, Gate, Old Oak\nranger Meadow, Pond, Ridge, Tower\n"
  expected = """
    Answer: lets the pony escape
    Rangers: 2
    Turns: 3

    Start
      Ranger 1 starts at Gate
      Ranger 2 starts at Meadow
      Shaded: Old Oak, Pond, Ridge, Tower

    Turn 1
      Ranger 1 stays at Gate
      Ranger 2 walks from Meadow to Pond
      Shaded: Old Oak, Ridge, Tower

    Turn 2
      Ranger 1 stays at Gate
      Ranger 2 walks from Pond to Ridge
      Shaded: Old Oak, Pond, Meadow, Tower

    Turn 3
      Ranger 1 walks from Gate to Old Oak
      Ranger 2 walks from Ridge to Tower
      Shaded: Gate, Ridge

    Escape
      The pony starts at Old Oak
      Turn 1: it stays at Old Oak
      Turn 2: it stays at Old Oak
      Turn 3: it runs from Old Oak to Pond to Ridge

    """
  with_tool(() => {
    expect check_answer(campground, answer) == CommandResult { exit_code: 4, stdout: expected }
  })
}

test "an answer with no turns has an escape that's only a start" with scenarios {
  map = "speed 1\ntrail Gate, Pond\ntrail Pond, Tower\nlookout Tower: Gate\nlookout Tower: Pond\n"
  expected = """
    Answer: lets the pony escape
    Rangers: 1
    Turns: 0

    Start
      Ranger 1 starts at Gate
      Shaded: Pond, Tower

    Escape
      The pony starts at Pond

    """
  with_tool(() => {
    expect check_answer(map, "ranger Gate\n") == CommandResult { exit_code: 4, stdout: expected }
  })
}

test "the escape is the one with the fewest trails, wherever it starts" with scenarios {
  answer = "ranger Gate, Pond, Ridge, Meadow, Gate, Pond\n"
  expected = """
    Answer: lets the pony escape
    Rangers: 1
    Turns: 5

    Start
      Ranger 1 starts at Gate
      Shaded: Pond, Ridge, Meadow

    Turn 1
      Ranger 1 walks from Gate to Pond
      Shaded: Gate, Ridge, Meadow

    Turn 2
      Ranger 1 walks from Pond to Ridge
      Shaded: Gate, Pond, Meadow

    Turn 3
      Ranger 1 walks from Ridge to Meadow
      Shaded: Gate, Pond, Ridge

    Turn 4
      Ranger 1 walks from Meadow to Gate
      Shaded: Pond, Ridge, Meadow

    Turn 5
      Ranger 1 walks from Gate to Pond
      Shaded: Gate, Ridge, Meadow

    Escape
      The pony starts at Meadow
      Turn 1: it stays at Meadow
      Turn 2: it stays at Meadow
      Turn 3: it runs from Meadow to Gate
      Turn 4: it runs from Gate to Pond
      Turn 5: it runs from Pond to Ridge

    """
  with_tool(() => {
    expect check_answer("speed 1\ntrail Gate, Pond, Ridge, Meadow, Gate\n", answer)
      == CommandResult { exit_code: 4, stdout: expected }
  })
}

test "the pony gets past while a lookout is away, as late as it can" with scenarios {
  answer =
    "ranger Tower, Tower, Tower, Gate, Tower\nranger Marsh, Pond, Fork, Gate, Fork, Ridge, Cave\n"
  expected = """
    Answer: lets the pony escape
    Rangers: 2
    Turns: 6

    Start
      Ranger 1 starts at Tower
      Ranger 2 starts at Marsh
      Shaded: Gate, Pond, Ridge, Cave

    Turn 1
      Ranger 1 stays at Tower
      Ranger 2 walks from Marsh to Pond
      Shaded: Gate, Ridge, Cave

    Turn 2
      Ranger 1 stays at Tower
      Ranger 2 walks from Pond to Fork
      Shaded: Gate, Ridge, Cave

    Turn 3
      Ranger 1 walks from Tower to Gate
      Ranger 2 walks from Fork to Gate
      Shaded: Fork, Pond, Marsh, Ridge, Cave

    Turn 4
      Ranger 1 walks from Gate to Tower
      Ranger 2 walks from Gate to Fork
      Shaded: Pond, Marsh, Ridge, Cave

    Turn 5
      Ranger 1 stays at Tower
      Ranger 2 walks from Fork to Ridge
      Shaded: Pond, Marsh, Cave

    Turn 6
      Ranger 1 stays at Tower
      Ranger 2 walks from Ridge to Cave
      Shaded: Pond, Marsh

    Escape
      The pony starts at Ridge
      Turn 1: it stays at Ridge
      Turn 2: it stays at Ridge
      Turn 3: it stays at Ridge
      Turn 4: it runs from Ridge to Fork to Pond
      Turn 5: it stays at Pond
      Turn 6: it stays at Pond

    """
  with_tool(() => {
    expect check_answer(fork, answer) == CommandResult { exit_code: 4, stdout: expected }
  })
}

test "a mistake in an answer is explained, even if it comes after the catch" with scenarios {
  with_tool(() => {
    expect_refusal(
      check_answer("speed 1\ntrail Gate, Pond, Ridge\n", "ranger Gate, Pond, Ridge, Gate\n"),
      "in the answer, line 1: ranger 1 can't walk from \"Ridge\" to \"Gate\" in turn 3, since no trail joins them",
    )

    for (answer, message) in [
      ("ranger Gate, Old Oka\n", `in the answer, line 1: "Old Oka" isn't on the map`),
      ("\nranger the  \"Rock\"", `in the answer, line 2: "the  "Rock"" isn't on the map`),
      ("trail Gate, Meadow", "in the answer, line 1: expected a line that begins with ranger"),
      (
        "ranger Gate#",
        "in the answer, line 1: a clearing's name can't hold a #, and a comment needs a space on each side of its #",
      ),
      ("", "the answer needs a ranger, as in: ranger Gate, Pond"),
    ] {
      expect_refusal(check_answer(campground, answer), message)
    }
  })
}
