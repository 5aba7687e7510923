// The plan that's printed for a map.
import random
import server/scenarios { CommandResult, run_command }
import ../main { read_move, solve_map, with_tool }
import ../model { World }

test "it prints the rangers, their moves and the shading" with scenarios {
  expected = """
    Fewest rangers: 1
    Turns: 2

    Start
      Ranger 1 starts at Gate
      Shaded: Old Oak, Pond

    Turn 1
      Ranger 1 walks from Gate to Old Oak
      Shaded: Pond

    Turn 2
      Ranger 1 walks from Old Oak to Pond
      Nothing is shaded. The pony is caught.

    """
  with_tool(() => {
    expect solve_map("speed 1\ntrail Gate, Old Oak, Pond") == CommandResult { stdout: expected }
  })
}

test "the model can follow a printed plan, and agrees with its shading" (seed: u32) with scenarios {
  var rng = random.new(seed)
  world = World.random(edit rng, 9)
  with_tool(() => {
    sections = solve_map(world.map_text()).stdout.split_text("\n\n").map(part => copy part)
    var rangers = List<Int>(), ponies = world.hiding_places([])
    for turn, section in sections[1..] {
      lines = section.lines()
      moves = lines[1..lines.size - 1].map(read_move)
      if turn > 0 {
        expect moves.map(move => move.0) == rangers
        expect moves.all(((from, to)) => world.choices(from).has(to))
      }

      rangers = moves.map(move => move.1)
      ponies = if turn == 0 { world.hiding_places(rangers) } else { world.survivors(ponies, moves) }
      expect lines[lines.size - 1]
        == if ponies.is_empty() {
          "  Nothing is shaded. The pony is caught."
        } else {
          "  Shaded: {ponies.map(pony => "{pony}").join(", ")}"
        }
    }

    expect ponies.is_empty()
    expect sections[0].starts_with("Fewest rangers: {rangers.size}\nTurns: {sections.size - 2}")
  })
}

test "running out of memory gives no number of rangers" with scenarios {
  with_tool(() => {
    expect run_command("ring --memory 0") == CommandResult {
      exit_code: 3,
      stderr: "pony: memory ran out, so it's unknown whether a team of 1 is enough. No smaller team is. Try a larger --memory.\n",
    }

    expect run_command("- --memory 0", input: "speed 1\ntrail Gate, Pond, Ridge, Gate\n")
      == run_command("ring --memory 0")
    expect run_command("ring --memory 1M").stdout.starts_with("Fewest rangers: 2\n")
  })
}
