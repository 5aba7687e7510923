import cli
import io
import settings
import unix { Machine }
import ./map_file
import ./park { Park }
import ./report
import ./solver

const exit_bad_map = 1
const exit_cannot_start = 2
const exit_undecided = 3

// Prints the fewest rangers that are sure to catch the pony on a trail map, and their moves.
data Options {
  // a file of clearings, trail, lookout and speed lines, or - for standard input
  map: cli.FileOrDash,
  // the most that the search may use, such as 500M. The default is 3/4 of what's free
  memory: Text?,
}

Options is cli.Cli { map as "MAP", memory as "--memory SIZE" }

fn main() -> u8 {
  // The map that was read is the one that's solved, and it's solved once.
  claim before solver.solve(solved, _) {
    any map_file.parse(_) returned read { read == solved }
  }

  claim solver.solve.calls.size <= 1

  // The checked plan is all that's printed. If memory ran out, nothing is.
  claim every solver.solve(_, _) returned answer {
    match answer {
      :fewest(plan) =>
        result == 0 and io.printed() == report.describe(plan).trim_end().bytes + ['\n']
      :undecided(_) => result == 3 and io.printed() == []
    }
  }

  // The message names the team whose search ran out.
  claim before report_undecided(named) {
    any solver.solve(_, _) returned :undecided(count) { count == named }
  }

  // Apart from --help, there's no other way to print anything or to exit with 0.
  claim if result == 0 { solver.solve returned :fewest(_) or cli.report returned 0 }
  claim before Console.print(_) { solver.solve returned :fewest(_) or cli.report called }
  claim never uses Stdout except [Console.print, cli.read, cli.report]

  options = cli.read<Options>("pony") catch e { return cli.report(e) }
  memory_bytes = memory_limit(options.memory) catch e { return cli.report(e) }
  park = read_park(options.map) catch e {
    return match e {
      map_file.MapError(error) => io.report(exit_bad_map, "pony: {error}")
      io.Error(error) => io.report(exit_cannot_start, "pony: {error}")
    }
  }

  match solver.solve(park, memory_bytes) {
    :fewest(plan) => {
      Console.print(report.describe(plan).trim_end())
      0
    }
    :undecided(count) => report_undecided(count)
  }
}

fn report_undecided(count: Int) -> u8 {
  io.report(
    exit_undecided,
    "pony: memory ran out, so it's unknown whether a team of {count} is enough. No smaller team is. Try a larger --memory.",
  )
}

fn read_park(file: cli.FileOrDash) -> Park {
  bytes = io.reader_or_stdin(file.path()).read_all()
  text = bytes.utf8() else fail map_file.MapError.not_utf8
  map_file.parse(text)
}

fn memory_limit(option: Text?) -> Size {
  if option is some(text) {
    if settings.SizeBase.binary.parse_size(text) is some(bytes) and Size.of(bytes) is some(size) {
      return size
    }

    fail cli.invalid("pony", "--memory needs a size, such as 500M or 2G")
  }

  :ok(memory) = Machine.memory()
    else fail cli.invalid("pony", "can't tell how much memory is free, so give --memory")
  memory.available / 4 * 3
}
