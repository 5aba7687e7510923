// The command line's help and all of its rules. They're checked before any file is opened.
import cli
import settings
import system
import unix { Machine }

// `memory` is the size in --memory, if that's given.
pub type Command =
  | help
  | solve(map: cli.FileOrDash, memory: Size?)
  | mark(map: cli.FileOrDash, answer: cli.FileOrDash, wants_star: Bool, memory: Size?)

// The help that cli generates would offer - as ANSWER "for standard input or output". So this
// one is written out, and a new option has to be added to it by hand.
pub const help = """
  usage: pony [options] MAP
  Prints the fewest rangers that are sure to catch the pony on a trail map, and their moves.
    MAP             a file of clearings, trail, lookout and speed lines, or - for standard input
    --check ANSWER  mark a camper's answer instead, and exit with 0 if it catches the pony, or show how the pony
                    escapes and exit with 4. Each line is one ranger's start, then their place after each turn, as
                    in "ranger Gate, Gate, Pond". ANSWER is a file, or - for standard input
    --star          with --check, say whether a right answer earns a gold star for the smallest team, or else how
                    few rangers are enough. If memory runs out first, the star is unknown and the exit code is 3
    --memory SIZE   the most that the search may use, such as 500M. The default is 3/4 of what's free
    -h, --help
  """

data Options { map: cli.FileOrDash, check: cli.FileOrDash?, star: Bool, memory: Text? }
  where not star or check is not none, "--star needs an answer to mark, so give --check ANSWER"

Options is cli.Cli {
  map as "MAP", check as "--check ANSWER", memory as "--memory SIZE"
}

// These let main's claims speak of what was typed, so that they cover `read` too.
pub spec fn is_help_wanted() -> Bool {
  any cli.read<Options>(_) failed error { error.reason is :help }
}

pub spec fn is_star_wanted() -> Bool {
  any cli.read<Options>(_) returned given { given.star }
}

pub fn read() -> Command {
  refuse_repeats()
  options = cli.read<Options>("pony", prints_help: false) catch error {
    if error.reason is :help { return :help }
    fail error
  }

  if options.check is some(answer) and answer.file() is none and options.map.file() is none {
    fail cli.invalid("pony", "the map and the answer can't both come from standard input")
  }

  memory: Size? = if options.memory is some(text) { parse_memory(text) } else { none }
  match options.check {
    none => :solve(options.map, memory)
    some(answer) => :mark(options.map, answer, options.star, memory)
  }
}

// cli.read's own reject_repeats lets a flag such as --star be given twice.
fn refuse_repeats() {
  var given = Set<Text>()
  for argument in Env.args() {
    if argument == "--" { break }
    name = if argument == "-h" { "--help" } else { argument.cut('=').0 }
    if name.starts_with("--") and not given.add(name) {
      fail cli.invalid("pony", "{system.unquoted_line(name)} was given twice")
    }
  }
}

fn parse_memory(text: Str) -> Size {
  if settings.SizeBase.binary.parse_size(text) is some(bytes) and Size.of(bytes) is some(size) {
    return size
  }

  fail cli.invalid("pony", "--memory needs a size, such as 500M or 2G")
}

// This is apart from `read` so that only a search asks the machine. A marking that needs none then
// works even where the free memory can't be told.
pub fn memory_limit(given: Size?) -> Size {
  if given is some(bytes) { return bytes }
  :ok(memory) = Machine.memory()
    else fail cli.invalid("pony", "can't tell how much memory is free, so give --memory")
  memory.available / 4 * 3
}
