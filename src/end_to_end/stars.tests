// The gold star that --star adds to a marking.
import random
import server/scenarios { CommandResult, run_command, write_file }
import ../main {
  campground, check_answer, expect_refusal, grid_map, grid_rows, three_in_line, with_tool,
}
import ../model { World }

test "the smallest team gets the star, however many turns it takes" with scenarios {
  answer = "ranger Gate, Gate, Meadow\nranger Old Oak, Old Oak, Pond, Ridge, Tower\n"
  expected = """
    Answer: catches the pony
    Rangers: 2
    Turns: 4
    Gold star: yes, no smaller team can do it

    Start
      Ranger 1 starts at Gate
      Ranger 2 starts at Old Oak
      Shaded: Pond, Meadow, Ridge, Tower

    Turn 1
      Ranger 1 stays at Gate
      Ranger 2 stays at Old Oak
      Shaded: Pond, Meadow, Ridge, Tower

    Turn 2
      Ranger 1 walks from Gate to Meadow
      Ranger 2 walks from Old Oak to Pond
      Shaded: Ridge, Tower

    Turn 3
      Ranger 1 stays at Meadow
      Ranger 2 walks from Pond to Ridge
      Shaded: Tower

    Turn 4
      Ranger 1 stays at Meadow
      Ranger 2 walks from Ridge to Tower
      Nothing is shaded. The pony is caught.

    """
  with_tool(() => {
    expect check_answer(campground, answer, "--star") == CommandResult { stdout: expected }
  })
}

test "a lone ranger gets the star" with scenarios {
  answer = "ranger Ridge, Pond, Gate\n"
  expected = """
    Answer: catches the pony
    Rangers: 1
    Turns: 2
    Gold star: yes, no smaller team can do it

    Start
      Ranger 1 starts at Ridge
      Shaded: Gate, Pond

    Turn 1
      Ranger 1 walks from Ridge to Pond
      Shaded: Gate

    Turn 2
      Ranger 1 walks from Pond to Gate
      Nothing is shaded. The pony is caught.

    """
  with_tool(() => {
    expect check_answer(three_in_line, answer, "--star") == CommandResult { stdout: expected }
  })
}

test "a lone ranger gets the star with no memory to search in" with scenarios {
  map = "speed 0\ntrail Gate, Pond\ntrail Pond, Ridge\ntrail Ridge, Gate\n"
  expected = """
    Answer: catches the pony
    Rangers: 1
    Turns: 2
    Gold star: yes, no smaller team can do it

    Start
      Ranger 1 starts at Gate
      Shaded: Pond, Ridge

    Turn 1
      Ranger 1 walks from Gate to Pond
      Shaded: Ridge

    Turn 2
      Ranger 1 walks from Pond to Ridge
      Nothing is shaded. The pony is caught.

    """
  with_tool(() => {
    expect check_answer(map, "ranger Gate, Pond, Ridge\n", "--star --memory 0")
      == CommandResult { stdout: expected }
  })
}

test "a team that's larger than it needs to be misses the star, and is still right" with scenarios {
  answer = "ranger Gate, Meadow\nranger Old Oak, Pond, Ridge, Tower\nranger Gate\n"
  expected = """
    Answer: catches the pony
    Rangers: 3
    Turns: 3
    Gold star: no, 2 rangers are enough

    Start
      Ranger 1 starts at Gate
      Ranger 2 starts at Old Oak
      Ranger 3 starts at Gate
      Shaded: Pond, Meadow, Ridge, Tower

    Turn 1
      Ranger 1 walks from Gate to Meadow
      Ranger 2 walks from Old Oak to Pond
      Ranger 3 stays at Gate
      Shaded: Ridge, Tower

    Turn 2
      Ranger 1 stays at Meadow
      Ranger 2 walks from Pond to Ridge
      Ranger 3 stays at Gate
      Shaded: Tower

    Turn 3
      Ranger 1 stays at Meadow
      Ranger 2 walks from Ridge to Tower
      Ranger 3 stays at Gate
      Nothing is shaded. The pony is caught.

    """
  with_tool(() => {
    expect check_answer(campground, answer, "--star") == CommandResult { stdout: expected }
  })
}

test "a catch at the start can miss the star" with scenarios {
  answer = "ranger Gate\nranger Pond\nranger Ridge\n"
  expected = """
    Answer: catches the pony
    Rangers: 3
    Turns: 0
    Gold star: no, 1 ranger is enough

    Start
      Ranger 1 starts at Gate
      Ranger 2 starts at Pond
      Ranger 3 starts at Ridge
      Nothing is shaded. The pony is caught.

    """
  with_tool(() => {
    expect check_answer(three_in_line, answer, "--star") == CommandResult { stdout: expected }
  })
}

test "the smaller team may start anywhere" with scenarios {
  map = "speed 1\ntrail Gate, Pond, Ridge, Tower, Gate\nlookout Tower: Gate, Pond, Ridge\n"
  answer = "ranger Gate, Tower\nranger Pond\n"
  expected = """
    Answer: catches the pony
    Rangers: 2
    Turns: 1
    Gold star: no, 1 ranger is enough

    Start
      Ranger 1 starts at Gate
      Ranger 2 starts at Pond
      Shaded: Ridge, Tower

    Turn 1
      Ranger 1 walks from Gate to Tower
      Ranger 2 stays at Pond
      Nothing is shaded. The pony is caught.

    """
  with_tool(() => {
    expect check_answer(map, answer, "--star") == CommandResult { stdout: expected }
  })
}

test "the star's line is all that's added, and agrees with solving" (seed: u32) with scenarios {
  var rng = random.new(seed)
  world = World.random(edit rng, 7)
  rangers = world.random_answer(edit rng, max_rangers: 5, max_turns: 25)
  (map, answer) = (world.map_text(), model.answer_text(rangers))
  with_tool(() => {
    var expected = check_answer(map, answer)
    if expected.exit_code == 0 {
      fewest = run_command("map.txt").stdout.lines()[0].trim_prefix("Fewest rangers: ").to_int()
        else panic("solving prints the fewest rangers first")
      words = if fewest == rangers.size {
        "yes, no smaller team can do it"
      } else {
        "no, {fewest.with_noun("ranger is", "rangers are")} enough"
      }

      expected.stdout = expected.stdout.replace("\n\nStart\n", "\nGold star: {words}\n\nStart\n")
    }

    expect check_answer(map, answer, "--star") == expected
  })
}

test "a wrong answer gets no star and no search, on a map that's too hard to solve" with scenarios {
  names = grid_rows().flat_map(row => copy row)
  expected = """
    Answer: lets the pony escape
    Rangers: 1
    Turns: 1

    Start
      Ranger 1 starts at A1
      Shaded: {names[1..].join(", ")}

    Turn 1
      Ranger 1 walks from A1 to A2
      Shaded: A1, {names[2..].join(", ")}

    Escape
      The pony starts at A3
      Turn 1: it stays at A3

    """
  with_tool(() => {
    expect check_answer(grid_map(speed: 1), "ranger A1, A2\n", "--star")
      == CommandResult { exit_code: 4, stdout: expected }

    // Any search would run out of memory.
    team = "ranger A1, A2\n".repeat(7)
    expect run_command("map.txt --check - --star --memory 0", input: team)
      == run_command("map.txt --check -", input: team)
  })
}

test "a refused answer gets no star" with scenarios {
  with_tool(() => {
    expect_refusal(
      check_answer(three_in_line, "ranger Gate, Pond, Rigde\n", "--star"),
      "in the answer, line 1: \"Rigde\" isn't on the map",
    )
  })
}

test "if memory runs out, the answer is still marked and the star is unknown" with scenarios {
  expected = """
    Answer: catches the pony
    Rangers: 3
    Turns: 0
    Gold star: unknown, memory ran out

    Start
      Ranger 1 starts at Gate
      Ranger 2 starts at Old Oak
      Ranger 3 starts at Pond
      Nothing is shaded. The pony is caught.

    """
  with_tool(() => {
    write_file("answer.txt", "ranger Gate\nranger Old Oak\nranger Pond\n")
    expect run_command("ring --check answer.txt --star --memory 0") == CommandResult {
      exit_code: 3,
      stdout: expected,
      stderr: run_command("ring --memory 0").stderr,
    }
  })
}
