// The help, the options, and the order in which the command line and its files are checked.
import server/scenarios { CommandResult, run_command, write_file }
import ../main { expect_refusal, three_in_line, with_tool }

test "the help describes marking" with scenarios {
  with_tool(() => {
    help = run_command("--help").stdout
    expect help.contains("--check ANSWER") and help.contains("ranger Gate, Gate, Pond")
  })
}

test "the help describes the star" with scenarios {
  with_tool(() => {
    help = run_command("--help").stdout
    expect help.contains("--star") and help.contains("gold star")
  })
}

test "the help only offers - for input" with scenarios {
  with_tool(() => {
    help = run_command(each("--help", "-h"))
    expect help is CommandResult { exit_code: 0, stderr: "", .. }
    expect help.stdout.contains("ANSWER is a file, or - for standard input\n")
    expect not help.stdout.contains("output")
  })
}

test "a missing map or a bad size of memory is refused" with scenarios {
  with_tool(() => {
    expect_refusal(run_command("x"), "\"x\": no such file or folder", exit_code: 2)
    for arguments in ["", "ring --memory lots", "ring --memory 8000P"] {
      expect run_command(arguments).exit_code == 2
    }
  })
}

test "--star without --check is refused, before the map is read" with scenarios {
  with_tool(() => {
    for map in [three_in_line, "speed 1"] {
      refused = run_command("- --star", input: map)
      expect refused is CommandResult { exit_code: 2, stdout: "", .. }
      expect refused.stderr.contains("--star needs an answer to mark, so give --check ANSWER")
    }
  })
}

test "the map and the answer can't both be -" with scenarios {
  with_tool(() => {
    expect_refusal(
      run_command("- --check -", input: "speed 1\ntrail Gate, Pond, Ridge, Gate\n"),
      "the map and the answer can't both come from standard input (see --help)",
      exit_code: 2,
    )
  })
}

test "a bad size of memory is refused, even if there's no search for it to limit" with scenarios {
  with_tool(() => {
    write_file("answer.txt", "ranger Gate\n")
    expect_refusal(
      run_command("- --check answer.txt --memory lots", input: "trail Gate, Pond\n"),
      "--memory needs a size, such as 500M or 2G (see --help)",
      exit_code: 2,
    )
  })
}

test "a lookout's mistake is reported before the answer is found to be missing" with scenarios {
  map = "speed 1\ntrail Gate, Pond, Ridge, Gate\nlookout Gate: Old Elm\n"
  with_tool(() => {
    expect_refusal(
      run_command("- --check missing.txt", input: map),
      `line 3: no trail leads to "Old Elm"`,
    )
  })
}

test "the command line is checked first, then the map, then the answer's file" with scenarios {
  with_tool(() => {
    for arguments in ["- --check -", "- --check", "- --check x --memory lots"] {
      expect run_command(arguments, input: "speed 1")
        is CommandResult { exit_code: 2, stdout: "", .. }
    }

    expect_refusal(run_command("- --check x", input: "speed 1"), "the map has no trails")
    expect_refusal(run_command("ring --check x"), "\"x\": no such file or folder", exit_code: 2)
    write_file("binary", [u8(0xff)])
    expect_refusal(run_command("ring --check binary"), "the answer isn't UTF-8 text")
  })
}

fn expect_given_twice(arguments: Str, option: Str) {
  expect_refusal(run_command(arguments), "{option} was given twice (see --help)", exit_code: 2)
}

test "a second --check is refused, and doesn't replace the first" with scenarios {
  with_tool(() => {
    write_file("map.txt", three_in_line)
    write_file("a.txt", "ranger Gate\n")
    write_file("b.txt", "ranger Gate, Pond, Ridge\n")
    expect_given_twice("map.txt --check a.txt --check b.txt", "--check")
  })
}

test "each option in the help is refused if it's given twice, however it's written" with scenarios {
  with_tool(() => {
    write_file("0", "ranger Gate\n")  // This name is a size too, so it suits either option.
    help = run_command("--help").stdout
    options = help.lines().filter(line => line.starts_with("  -"))
    expect options.size == 4
    for line in options {
      words = line.trim().cut_text("  ").0.replace(",", "").words().map(word => copy word)
      names = words.filter(word => word.starts_with("-"))
      name = names[names.size - 1]
      forms: List<Text> = if words == names { names } else { ["{name} 0", "{name}=0"] }
      others = if name == "--check" { "ring" } else { "ring --check 0" }
      for first in forms {
        expect run_command("{first} {others}").exit_code != 2
        for second in forms {
          expect_given_twice("{first} {others} {second}", name)
          expect_given_twice("{others} {first} {second}", name)
        }
      }
    }
  })
}

test "after --, a map's name isn't taken for a second option" with scenarios {
  with_tool(() => {
    write_file("--check", three_in_line)
    expect run_command("--check - -- --check", input: "ranger Gate, Pond, Ridge").exit_code == 0
  })
}
