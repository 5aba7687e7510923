import cli
import io
import settings
import system
import unix { Machine }
import ./answer { Answer }
import ./answer_file
import ./map_file
import ./marking { Marking }
import ./park { Park }
import ./report
import ./solver
import ./star

const exit_mistake = 1
const exit_cannot_start = 2
const exit_undecided = 3
const exit_escaped = 4
const exit_output_lost = 101
const exit_reader_stopped = 141  // This is what a shell shows for SIGPIPE.

// The help that cli generates would offer - as ANSWER "for standard input or output".
const help = """
  usage: pony [options] MAP
  Prints the fewest rangers that are sure to catch the pony on a trail map, and their moves.
    MAP             a file of clearings, trail, lookout and speed lines, or - for standard input
    --check ANSWER  mark a camper's answer instead, and exit with 0 if it catches the pony, or show how the pony
                    escapes and exit with 4. Each line is one ranger's start, then their place after each turn, as
                    in "ranger Gate, Gate, Pond". ANSWER is a file, or - for standard input
    --star          with --check, say whether a right answer earns a gold star for the smallest team, or else how
                    few rangers are enough. If memory runs out first, the star is unknown and the exit code is 3
    --memory SIZE   the most that the search may use, such as 500M. The default is 3/4 of what's free
    -h, --help
  """

data Options { map: cli.FileOrDash, check: cli.FileOrDash?, star: Bool, memory: Text? }
  where not star or check is not none, "--star needs an answer to mark, so give --check ANSWER"

Options is cli.Cli {
  map as "MAP", check as "--check ANSWER", memory as "--memory SIZE"
}

fn main() -> u8 {
  // No exit code vouches for output that wasn't written. The only other endings are 101, and 141
  // for a reader that stopped early.
  claim result is 101 | 141 or after Console.print(_) returned _ { Stdout.flush returned :done }

  // The command's own exit code stands just if its output was written.
  claim run.calls.size == 1
  claim any run() returned code {
    if Stdout.flush returned :done {
      result == code
    } else {
      result == (if Stdout.flush returned :failed(:closed) { 141 } else { 101 })
    }
  }

  claim never uses Stdout except [run, Stdout.flush]

  code = run()

  // Stet's runtime only reports lost output if the exit code would have been 0.
  match Stdout.flush() {
    :done => code
    :failed(:closed) => exit_reader_stopped
    :failed(_) => io.report(exit_output_lost, "The program couldn't write its standard output.")
  }
}

fn run() -> u8 {
  // The map that was read is the one that's solved, and it's solved once.
  claim before solver.solve(solved, _) {
    any map_file.parse(_) returned read { read == solved }
  }

  claim solver.solve.calls.size <= 1

  // The checked plan is all that's printed. If memory ran out, nothing is.
  claim every solver.solve(_, _) returned answer {
    match answer {
      :fewest(plan) =>
        result == 0 and io.printed() == report.describe(plan).trim_end().bytes + ['\n']
      :undecided(_) => result == 3 and io.printed() == []
    }
  }

  // The message names the team whose search ran out.
  claim before report_undecided(named) {
    (any solver.solve(_, _) returned :undecided(count) { count == named })
      or any star.judge(_, _) returned :undecided(count) { count == named }
  }

  // The answer that was read is the one that's marked, on the map that was read.
  claim before marking.mark(park, answer) {
    (any map_file.parse(_) returned read { read == park })
      and any answer_file.parse(on, _) returned read { on == park and read == answer }
  }

  // Marking only searches to judge a star.
  claim if marking.mark called { solver.solve never called }
  claim solver.solve_up_to never called or solver.solve called or star.judge called

  // A star is only judged if it's asked for, and for the answer that was marked, if that's right.
  claim before star.judge(judged, limit) {
    (any cli.read<Options>(_) returned given { given.star })
      and (any marking.mark(_, _) returned marked { marked == judged and marked.is_caught() })
      and any memory_limit(_) returned bytes { bytes == limit }
  }

  // Every such answer is judged, unless there's no telling how much memory the search may use.
  claim star.judge called
    or memory_limit failed _
    or (every cli.read<Options>(_) returned given { not given.star })
    or every marking.mark(_, _) returned marked { not marked.is_caught() }

  // Unless a star needs a search, the marking is all that's printed, and the exit code agrees.
  claim star.judge called or memory_limit failed _ or every marking.mark(_, _) returned marked {
    result == (if marked.is_caught() { 0 } else { 4 })
      and io.printed() == report.describe_marking(marked, none).trim_end().bytes + ['\n']
  }

  // A star's line is printed in the marking that was judged. Missing the star still exits with 0.
  claim every star.judge(marked, _) returned judged {
    result == (if judged is :undecided(_) { 3 } else { 0 })
      and io.printed() == report.describe_marking(marked, judged).trim_end().bytes + ['\n']
  }

  // Apart from --help, there's no other way to print anything or to exit with 0.
  claim if result == 0 {
    solver.solve returned :fewest(_)
      or marking.mark returned _
      or is_help_wanted()
      or cli.report returned 0
  }

  claim before Console.print(_) {
    solver.solve returned :fewest(_)
      or marking.mark returned _
      or is_help_wanted()
      or cli.report called
  }

  claim never uses Stdout except [Console.print, cli.read, cli.report]

  options = read_options() catch e { return answer_command_line(e) }
  {
    if options.check is some(file) { print_marking(options, file) } else { print_plan(options) }
  } catch e {
    match e {
      cli.Error(error) => cli.report(error)
      map_file.MapError(error) => io.report(exit_mistake, "pony: {error}")
      answer_file.AnswerError(error) => io.report(exit_mistake, "pony: {error}")
      io.Error(error) => io.report(exit_cannot_start, "pony: {error}")
    }
  }
}

spec fn is_help_wanted() -> Bool {
  any cli.read<Options>(_) failed error { error.reason is :help }
}

fn read_options() -> Options {
  // cli.read's own reject_repeats lets a flag such as --star be given twice.
  var given = Set<Text>()
  for argument in Env.args() {
    if argument == "--" { break }
    name = if argument == "-h" { "--help" } else { argument.cut('=').0 }
    if name.starts_with("--") and not given.add(name) {
      fail cli.invalid("pony", "{system.unquoted_line(name)} was given twice")
    }
  }

  cli.read<Options>("pony", prints_help: false)
}

// Prints the help if that's what was asked for, or else says what's wrong.
fn answer_command_line(error: cli.Error) -> u8 {
  if error.reason is not :help { return cli.report(error) }
  Console.print(help)
  0
}

fn print_marking(options: Options, file: cli.FileOrDash) -> u8 {
  if options.map.file() is none and file.file() is none {
    fail cli.invalid("pony", "the map and the answer can't both come from standard input")
  }

  // A wrong command line is refused first, whether or not there turns out to be a search.
  if options.memory is some(text) { _ = parse_memory(text) }
  park = read_park(options.map)
  marked = marking.mark(park, read_answer(park, file))
  if options.star and marked.is_caught() {
    return print_with_star(marked, memory_limit(options.memory))
  }

  Console.print(report.describe_marking(marked, none).trim_end())
  if marked.is_caught() { 0 } else { exit_escaped }
}

fn print_with_star(marked: Marking, memory_bytes: Size) -> u8 {
  claim every star.judge(given, _) returned judged {
    result == (if judged is :undecided(_) { 3 } else { 0 })
      and io.printed() == report.describe_marking(given, judged).trim_end().bytes + ['\n']
  }

  judged = star.judge(marked, memory_bytes)
  Console.print(report.describe_marking(marked, judged).trim_end())
  if judged is :undecided(count) { report_undecided(count) } else { 0 }
}

fn print_plan(options: Options) -> u8 {
  memory_bytes = memory_limit(options.memory)
  match solver.solve(read_park(options.map), memory_bytes) {
    :fewest(plan) => {
      Console.print(report.describe(plan).trim_end())
      0
    }
    :undecided(count) => report_undecided(count)
  }
}

fn report_undecided(count: Int) -> u8 {
  claim result == 3 and io.printed() == []

  io.report(
    exit_undecided,
    "pony: memory ran out, so it's unknown whether a team of {count} is enough. No smaller team is. Try a larger --memory.",
  )
}

fn read_park(file: cli.FileOrDash) -> Park {
  bytes = io.reader_or_stdin(file.path()).read_all()
  text = bytes.utf8() else fail map_file.MapError.not_utf8
  map_file.parse(text)
}

fn read_answer(park: Park, file: cli.FileOrDash) -> Answer {
  bytes = io.reader_or_stdin(file.path()).read_all()
  text = bytes.utf8() else fail answer_file.AnswerError.not_utf8
  answer_file.parse(park, text)
}

fn parse_memory(text: Str) -> Size {
  if settings.SizeBase.binary.parse_size(text) is some(bytes) and Size.of(bytes) is some(size) {
    return size
  }

  fail cli.invalid("pony", "--memory needs a size, such as 500M or 2G")
}

fn memory_limit(option: Text?) -> Size {
  if option is some(text) { return parse_memory(text) }
  :ok(memory) = Machine.memory()
    else fail cli.invalid("pony", "can't tell how much memory is free, so give --memory")
  memory.available / 4 * 3
}
