// How a map's lines and its list of clearings are read, and how its mistakes are explained.
import server/scenarios { CommandResult, run_command, write_file }
import ../main { check_answer, expect_refusal, ring, solve_map, with_tool }

test "a bad map is explained" with scenarios {
  with_tool(() => {
    expect_refusal(
      solve_map("{ring}lookout Gate: Old Elm"),
      "line 3: no trail leads to \"Old Elm\"",
    )
    for (map, message) in [
      (
        "speed 1\ntrail Gate",
        "line 2: a trail needs two or more clearings, as in: trail Gate, Pond",
      ),
      ("speed 1", "the map has no trails"),
      ("trail Gate, Pond", "the map needs the pony's speed, as in: speed 1"),
    ] {
      expect_refusal(solve_map(map), message)
    }

    write_file("binary", [u8(0xff)])
    expect_refusal(run_command("binary"), "the map isn't UTF-8 text")
  })
}

test "a lookout's name that's on no trail is printed as it's typed" with scenarios {
  with_tool(() => {
    for name in ["Elm", `the  "Rock"`, `Up\Down`, "Long".repeat(300)] {
      expect_refusal(
        solve_map("{ring}lookout Gate: {name}"),
        "line 3: no trail leads to \"{name}\"",
      )
    }
  })
}

test "a misspelled name is refused if the map lists its clearings" with scenarios {
  with_tool(() => {
    expect_refusal(
      solve_map("speed 1\nclearings Old Oak, Pond, Gate\ntrail Old Oak, Pond, Gate, Old Oka\n"),
      `line 3: "Old Oka" isn't in the list of clearings`,
    )
  })
}

test "a list is held against the trails, and the message has the name as it's typed"
    with scenarios {
  sites = List.filled_by(64, i => "Site {i + 1}").join(", ")
  with_tool(() => {
    expect_refusal(
      solve_map("speed 1\ntrail Gate, Pond, Ridge\nclearings Gate, Pond, Ridge, Meadow\n"),
      `line 3: "Meadow" is listed, but it's on no trail`,
    )

    expect_refusal(
      solve_map("speed 1\ntrail {sites}\ntrail Site 64, Stie 1\nclearings {sites}\n"),
      `line 3: "Stie 1" isn't in the list of clearings`,
    )

    expect_refusal(
      solve_map(
        "speed 1\nlookout Gate: the \"ROK\"\ntrail Gate, The \"Rok\"\nclearings Gate, The \"Rock\""
      ),
      `line 2: "the "ROK"" isn't in the list of clearings`,
    )
  })
}

test "the sheet's spelling and order come from the trails, and not the list" with scenarios {
  map = "clearings gate, POND\nspeed 1\ntrail Old Oak, Pond, Gate, Old Oak\nClearings old  oak, Gate  # the rest\n"
  expected = """
    Fewest rangers: 2
    Turns: 1

    Start
      Ranger 1 starts at Old Oak
      Ranger 2 starts at Pond
      Shaded: Gate

    Turn 1
      Ranger 1 stays at Old Oak
      Ranger 2 walks from Pond to Gate
      Nothing is shaded. The pony is caught.

    """
  with_tool(() => { expect solve_map(map) == CommandResult { stdout: expected } })
}

test "a numbered site isn't taken for a comment" with scenarios {
  with_tool(() => {
    expect_refusal(
      solve_map("speed 1\ntrail Gate, Pond, Site # 1, Site # 2, Gate\n"),
      "line 2: a # before a number could be part of a name or begin a comment. Write a name without the #, as in \"Site 1\", and begin a comment with a word, as in \"# about 2 miles\"",
    )
  })
}

test "other comments can have numbers" with scenarios {
  map = "# 2027 season\nspeed 1  # 1 trail in a turn\ntrail Gate, Pond, Ridge  # about 2 miles\n"
  expected = """
    Fewest rangers: 1
    Turns: 2

    Start
      Ranger 1 starts at Gate
      Shaded: Pond, Ridge

    Turn 1
      Ranger 1 walks from Gate to Pond
      Shaded: Ridge

    Turn 2
      Ranger 1 walks from Pond to Ridge
      Nothing is shaded. The pony is caught.

    """
  with_tool(() => { expect solve_map(map) == CommandResult { stdout: expected } })
}

test "no-break spaces after keywords, and the byte order marks of joined files, are read"
    with scenarios {
  map = "speed\u{a0}1\ntrail\u{a0}Gate, Pond\n\u{feff}# the second half\n\u{feff}trail\u{202f}Pond, Ridge, Tower\nlookout\u{a0}Pond: Ridge\nclearings\u{a0}Gate, Pond, Ridge, Tower\n"
  expected = """
    Answer: lets the pony escape
    Rangers: 1
    Turns: 1

    Start
      Ranger 1 starts at Gate
      Shaded: Pond, Ridge, Tower

    Turn 1
      Ranger 1 walks from Gate to Pond
      Shaded: Tower

    Escape
      The pony starts at Tower
      Turn 1: it stays at Tower

    """
  with_tool(() => {
    expect check_answer(map, "# first try\n\u{feff}ranger\u{a0}Gate, Pond\n")
      == CommandResult { exit_code: 4, stdout: expected }
  })
}

test "a lone CR ends a line and its comment" with scenarios {
  map = "speed 1\rtrail Gate, Pond  # the shore\rtrail Isle, Cove\r"
  expected = """
    Answer: lets the pony escape
    Rangers: 1
    Turns: 1

    Start
      Ranger 1 starts at Gate
      Shaded: Pond, Isle, Cove

    Turn 1
      Ranger 1 walks from Gate to Pond
      Shaded: Isle, Cove

    Escape
      The pony starts at Isle
      Turn 1: it stays at Isle

    """
  with_tool(() => {
    expect check_answer(map, "ranger Gate, Pond\n")
      == CommandResult { exit_code: 4, stdout: expected }
  })
}

test "a map's lines can come in any order, and its speed can be the largest number" with scenarios {
  map = "lookout Tower: Gate, Pond\ntrail Gate, Pond, Tower, Gate\nspeed 9223372036854775807\n"
  expected = """
    Fewest rangers: 1
    Turns: 0

    Start
      Ranger 1 starts at Tower
      Nothing is shaded. The pony is caught.

    """
  with_tool(() => { expect solve_map(map) == CommandResult { stdout: expected } })
}
