import random
import server/scenarios { CommandResult, run_command, write_file }
import ./model { World }

const ring = "speed 1\ntrail Gate, Old Oak, Pond, Gate\n"

fn with_tool(scene: fn()) {
  scenarios.run(main, autostart: false, files: [("ring", ring)], scene)
}

test "it prints the rangers, their moves and the shading" with scenarios {
  expected = """
    Fewest rangers: 1
    Turns: 2

    Start
      Ranger 1 starts at Gate
      Shaded: Old Oak, Pond

    Turn 1
      Ranger 1 walks from Gate to Old Oak
      Shaded: Pond

    Turn 2
      Ranger 1 walks from Old Oak to Pond
      Nothing is shaded. The pony is caught.

    """
  with_tool(() => {
    expect run_command("-", input: "speed 1\ntrail Gate, Old Oak, Pond")
      == CommandResult { stdout: expected }
  })
}

test "running out of memory gives no number of rangers" with scenarios {
  with_tool(() => {
    expect run_command("ring --memory 0") == CommandResult {
      exit_code: 3,
      stderr: "pony: memory ran out, so it's unknown whether a team of 1 is enough. No smaller team is. Try a larger --memory.\n",
    }

    expect run_command("ring --memory 1M").stdout.starts_with("Fewest rangers: 2\n")
  })
}

test "a bad map or command line is explained" with scenarios {
  with_tool(() => {
    expect run_command("-", input: "{ring}lookout Gate: Old Elm")
      == CommandResult { exit_code: 1, stderr: "pony: line 3: no trail leads to \"Old Elm\"\n" }
    for (map, message) in [
      (
        "speed 1\ntrail Gate",
        "line 2: a trail needs two or more clearings, as in: trail Gate, Pond",
      ),
      ("speed 1", "the map has no trails"),
      ("trail Gate, Pond", "the map needs the pony's speed, as in: speed 1"),
    ] {
      expect run_command("-", input: map)
        == CommandResult { exit_code: 1, stderr: "pony: {message}\n" }
    }

    write_file("binary", [u8(0xff)])
    expect run_command("binary")
      == CommandResult { exit_code: 1, stderr: "pony: the map isn't UTF-8 text\n" }
    expect run_command("x")
      == CommandResult { exit_code: 2, stderr: "pony: \"x\": no such file or folder\n" }
    for arguments in ["", "ring --memory lots", "ring --memory 8000P"] {
      expect run_command(arguments).exit_code == 2
    }
  })
}

fn expect_refusal(map: Str, message: Str) {
  expect run_command("-", input: map) == CommandResult { exit_code: 1, stderr: "pony: {message}\n" }
}

test "a lookout's name that's on no trail is printed as it's typed" with scenarios {
  with_tool(() => {
    for name in ["Elm", `the  "Rock"`, `Up\Down`, "Long".repeat(300)] {
      expect_refusal("{ring}lookout Gate: {name}", "line 3: no trail leads to \"{name}\"")
    }
  })
}

test "a misspelled name is refused if the map lists its clearings" with scenarios {
  with_tool(() => {
    expect_refusal(
      "speed 1\nclearings Old Oak, Pond, Gate\ntrail Old Oak, Pond, Gate, Old Oka\n",
      `line 3: "Old Oka" isn't in the list of clearings`,
    )
  })
}

test "a list is held against the trails, and the message has the name as it's typed"
    with scenarios {
  sites = List.filled_by(64, i => "Site {i + 1}").join(", ")
  with_tool(() => {
    expect_refusal(
      "speed 1\ntrail Gate, Pond, Ridge\nclearings Gate, Pond, Ridge, Meadow\n",
      `line 3: "Meadow" is listed, but it's on no trail`,
    )

    expect_refusal(
      "speed 1\ntrail {sites}\ntrail Site 64, Stie 1\nclearings {sites}\n",
      `line 3: "Stie 1" isn't in the list of clearings`,
    )

    expect_refusal(
      "speed 1\nlookout Gate: the \"ROK\"\ntrail Gate, The \"Rok\"\nclearings Gate, The \"Rock\"",
      `line 2: "the "ROK"" isn't in the list of clearings`,
    )
  })
}

test "the sheet's spelling and order come from the trails, and not the list" with scenarios {
  map = "clearings gate, POND\nspeed 1\ntrail Old Oak, Pond, Gate, Old Oak\nClearings old  oak, Gate  # the rest\n"
  expected = """
    Fewest rangers: 2
    Turns: 1

    Start
      Ranger 1 starts at Old Oak
      Ranger 2 starts at Pond
      Shaded: Gate

    Turn 1
      Ranger 1 stays at Old Oak
      Ranger 2 walks from Pond to Gate
      Nothing is shaded. The pony is caught.

    """
  with_tool(() => {
    expect run_command("-", input: map) == CommandResult { stdout: expected }
  })
}

test "a curly apostrophe doesn't make a second clearing" with scenarios {
  map = "speed 1\ntrail Miller's Pond, Gate, Ridge, Miller’s Pond\n"
  expected = """
    Fewest rangers: 2
    Turns: 1

    Start
      Ranger 1 starts at Miller's Pond
      Ranger 2 starts at Gate
      Shaded: Ridge

    Turn 1
      Ranger 1 stays at Miller's Pond
      Ranger 2 walks from Gate to Ridge
      Nothing is shaded. The pony is caught.

    """
  with_tool(() => {
    expect run_command("-", input: map) == CommandResult { stdout: expected }
  })
}

test "a name's dashes and quotation marks are printed as a trail first had them" with scenarios {
  map = """
    speed 1
    trail Half–Mile, “The Rock”, Gate
    trail Gate, Half-Mile
    lookout "The Rock": Half—Mile

    """
  expected = """
    Fewest rangers: 2
    Turns: 0

    Start
      Ranger 1 starts at “The Rock”
      Ranger 2 starts at Gate
      Nothing is shaded. The pony is caught.

    """
  with_tool(() => {
    expect run_command("-", input: map) == CommandResult { stdout: expected }
  })
}

test "a numbered site isn't taken for a comment" with scenarios {
  with_tool(() => {
    expect_refusal(
      "speed 1\ntrail Gate, Pond, Site # 1, Site # 2, Gate\n",
      "line 2: a # before a number could be part of a name or begin a comment. Write a name without the #, as in \"Site 1\", and begin a comment with a word, as in \"# about 2 miles\"",
    )
  })
}

test "other comments can have numbers" with scenarios {
  map = "# 2027 season\nspeed 1  # 1 trail in a turn\ntrail Gate, Pond, Ridge  # about 2 miles\n"
  expected = """
    Fewest rangers: 1
    Turns: 2

    Start
      Ranger 1 starts at Gate
      Shaded: Pond, Ridge

    Turn 1
      Ranger 1 walks from Gate to Pond
      Shaded: Ridge

    Turn 2
      Ranger 1 walks from Pond to Ridge
      Nothing is shaded. The pony is caught.

    """
  with_tool(() => {
    expect run_command("-", input: map) == CommandResult { stdout: expected }
  })
}

// Reads a line such as "Ranger 1 walks from 3 to 4", in which the clearings' names are numbers.
fn read_move(line: Str) -> (Int, Int) {
  numbers = line.words().filter_map(word => word.to_int())
  (numbers[1], numbers[numbers.size - 1])
}

test "the model can follow a printed plan, and agrees with its shading" (seed: u32) with scenarios {
  var rng = random.new(seed)
  world = World.random(edit rng, 9)
  with_tool(() => {
    sections =
      run_command("-", input: world.map_text()).stdout.split_text("\n\n").map(part => copy part)
    var rangers = List<Int>(), ponies = world.hiding_places([])
    for turn, section in sections[1..] {
      lines = section.lines()
      moves = lines[1..lines.size - 1].map(read_move)
      if turn > 0 {
        expect moves.map(move => move.0) == rangers
        expect moves.all(((from, to)) => world.choices(from).has(to))
      }

      rangers = moves.map(move => move.1)
      ponies = if turn == 0 { world.hiding_places(rangers) } else { world.survivors(ponies, moves) }
      expect lines[lines.size - 1]
        == if ponies.is_empty() {
          "  Nothing is shaded. The pony is caught."
        } else {
          "  Shaded: {ponies.map(pony => "{pony}").join(", ")}"
        }
    }

    expect ponies.is_empty()
    expect sections[0].starts_with("Fewest rangers: {rangers.size}\nTurns: {sections.size - 2}")
  })
}
