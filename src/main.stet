import cli
import io
import ./answer { Answer }
import ./answer_file
import ./command_line { is_help_wanted, is_star_wanted, memory_limit }
import ./map_file
import ./marking
import ./park { Park }
import ./report
import ./solver
import ./star { Star }

const exit_mistake = 1
const exit_cannot_start = 2
const exit_undecided = 3
const exit_escaped = 4
const exit_output_lost = 101
const exit_reader_stopped = 141  // This is what a shell shows for SIGPIPE.

fn main() -> u8 {
  // No exit code vouches for output that wasn't written. The only other endings are 101, and 141
  // for a reader that stopped early.
  claim result is 101 | 141 or after Console.print(_) returned _ { Stdout.flush returned :done }

  // The command's own exit code stands just if its output was written.
  claim run.calls.size == 1
  claim any run() returned code {
    if Stdout.flush returned :done {
      result == code
    } else {
      result == (if Stdout.flush returned :failed(:closed) { 141 } else { 101 })
    }
  }

  claim never uses Stdout except [run, Stdout.flush]

  code = run()

  // Stet's runtime only reports lost output if the exit code would have been 0.
  match Stdout.flush() {
    :done => code
    :failed(:closed) => exit_reader_stopped
    :failed(_) => io.report(exit_output_lost, "The program couldn't write its standard output.")
  }
}

fn run() -> u8 {
  // The map that was read is the one that's solved, and it's solved once.
  claim before solver.solve(solved, _) {
    any map_file.parse(_) returned read { read == solved }
  }

  claim solver.solve.calls.size <= 1

  // The checked plan is all that's printed. If memory ran out, nothing is.
  claim every solver.solve(_, _) returned answer {
    match answer {
      :fewest(plan) =>
        result == 0 and io.printed() == report.describe(plan).trim_end().bytes + ['\n']
      :undecided(_) => result == 3 and io.printed() == []
    }
  }

  // The message names the team whose search ran out.
  claim before report_undecided(named) {
    (any solver.solve(_, _) returned :undecided(count) { count == named })
      or any star.judge(_, _) returned :undecided(count) { count == named }
  }

  // The answer that was read is the one that's marked, on the map that was read.
  claim before marking.mark(park, answer) {
    (any map_file.parse(_) returned read { read == park })
      and any answer_file.parse(on, _) returned read { on == park and read == answer }
  }

  // Marking only searches to judge a star.
  claim if marking.mark called { solver.solve never called }
  claim solver.solve_up_to never called or solver.solve called or star.judge called

  // A star is only judged if it's asked for, and for the answer that was marked, if that's right.
  claim before star.judge(judged, limit) {
    is_star_wanted()
      and (any marking.mark(_, _) returned marked { marked == judged and marked.is_caught() })
      and any memory_limit(_) returned bytes { bytes == limit }
  }

  // Every such answer is judged, unless there's no telling how much memory the search may use.
  claim star.judge called
    or memory_limit failed _
    or not is_star_wanted()
    or every marking.mark(_, _) returned marked { not marked.is_caught() }

  // Unless a star needs a search, the marking is all that's printed, and the exit code agrees.
  claim star.judge called or memory_limit failed _ or every marking.mark(_, _) returned marked {
    result == (if marked.is_caught() { 0 } else { 4 })
      and io.printed() == report.describe_marking(marked, none).trim_end().bytes + ['\n']
  }

  // A star's line is printed in the marking that was judged. Missing the star still exits with 0.
  claim every star.judge(marked, _) returned judged {
    result == (if judged is :undecided(_) { 3 } else { 0 })
      and io.printed() == report.describe_marking(marked, judged).trim_end().bytes + ['\n']
  }

  // Apart from --help, there's no other way to print anything or to exit with 0.
  claim if result == 0 {
    solver.solve returned :fewest(_)
      or marking.mark returned _
      or is_help_wanted()
      or cli.report returned 0
  }

  claim before Console.print(_) {
    solver.solve returned :fewest(_)
      or marking.mark returned _
      or is_help_wanted()
      or cli.report called
  }

  claim never uses Stdout except [Console.print, cli.read, cli.report]

  {
    match command_line.read() {
      :help => print_help()
      :solve(map, memory) => print_plan(map, memory)
      :mark(map, answer, wants_star, memory) => print_marking(map, answer, wants_star, memory)
    }
  } catch e {
    match e {
      cli.Error(error) => cli.report(error)
      map_file.MapError(error) => io.report(exit_mistake, "pony: {error}")
      answer_file.AnswerError(error) => io.report(exit_mistake, "pony: {error}")
      io.Error(error) => io.report(exit_cannot_start, "pony: {error}")
    }
  }
}

fn print_help() -> u8 {
  Console.print(command_line.help)
  0
}

fn print_plan(map: cli.FileOrDash, memory: Size?) -> u8 {
  memory_bytes = memory_limit(memory)
  match solver.solve(read_park(map), memory_bytes) {
    :fewest(plan) => {
      Console.print(report.describe(plan).trim_end())
      0
    }
    :undecided(count) => report_undecided(count)
  }
}

fn print_marking(
  map: cli.FileOrDash,
  answer: cli.FileOrDash,
  wants_star: Bool,
  memory: Size?,
) -> u8 {
  park = read_park(map)
  marked = marking.mark(park, read_answer(park, answer))
  judged: Star? = if wants_star and marked.is_caught() {
    star.judge(marked, memory_limit(memory))
  } else {
    none
  }

  Console.print(report.describe_marking(marked, judged).trim_end())
  if judged is some(:undecided(count)) { return report_undecided(count) }
  if marked.is_caught() { 0 } else { exit_escaped }
}

fn report_undecided(count: Int) -> u8 {
  claim result == 3 and io.printed() == []

  io.report(
    exit_undecided,
    "pony: memory ran out, so it's unknown whether a team of {count} is enough. No smaller team is. Try a larger --memory.",
  )
}

fn read_park(file: cli.FileOrDash) -> Park {
  bytes = io.reader_or_stdin(file.path()).read_all()
  text = bytes.utf8() else fail map_file.MapError.not_utf8
  map_file.parse(text)
}

fn read_answer(park: Park, file: cli.FileOrDash) -> Answer {
  bytes = io.reader_or_stdin(file.path()).read_all()
  text = bytes.utf8() else fail answer_file.AnswerError.not_utf8
  answer_file.parse(park, text)
}
