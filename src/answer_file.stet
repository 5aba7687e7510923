// Reads a camper's answer, whose lines are written like a map's trail lines:
//
//     ranger Gate, Gate, Old Oak  # This one waits for a turn.
//     ranger Meadow, Pond
import ./answer { Answer, Stops, can_step }
import ./lines { CommentProblem, check_comment, split_keyword, split_lines }
import ./names { NameProblem, as_typed, key_of, parse_name }
import ./park { Clearing, Park }

pub type Mistake =
  | unknown_keyword
  | bad_name(NameProblem)
  | bad_comment(CommentProblem)
  | unknown_name(Text)
  | no_trail(ranger: Int, turn: Int, from: Text, to: Text)

pub type AnswerError = bad_line(number: Int, Mistake) | no_rangers | not_utf8

pub AnswerError is Shown {
  fn text(self) -> LogLine {
    match self {
      :bad_line(number, mistake) => "in the answer, line {number}: {mistake.message()}"
      :no_rangers => "the answer needs a ranger, as in: ranger Gate, Pond"
      :not_utf8 => "the answer isn't UTF-8 text"
    }
  }
}

fn Mistake.message(self) -> LogLine {
  match self {
    :unknown_keyword => "expected a line that begins with ranger"
    :bad_name(problem) => problem.message()
    :bad_comment(problem) => problem.message()
    :unknown_name(name) => "{as_typed(name)} isn't on the map"
    :no_trail(ranger, turn, from, to) => "ranger {ranger} can't walk from {as_typed(from)} to {as_typed(to)} in turn {turn}, since no trail joins them"
  }
}

pub fn parse(park: Park, text: Str) -> Answer {
  var by_key = Map<Text, Clearing>(), rangers = List<Stops>()
  for clearing, name in park.names { by_key[key_of(name)] = clearing }
  for index, line in split_lines(text) {
    (keyword, list) = split_keyword(line) else continue
    {
      if keyword != "ranger" { fail Mistake.unknown_keyword }
      rangers.push(parse_stops(park, by_key, line, list, ranger: rangers.size + 1))
    } catch e {
      fail AnswerError.bad_line(index + 1, match e {
        NameProblem(problem) => :bad_name(problem)
        CommentProblem(problem) => :bad_comment(problem)
        Mistake(mistake) => mistake
      })
    }
  }

  if rangers.is_empty() { fail AnswerError.no_rangers }
  Answer { rangers }
}

// Reads a line's list of names, and fails with its leftmost mistake.
fn parse_stops(
  park: Park,
  by_key: Map<Text, Clearing>,
  line: Str,
  list: Str,
  ranger: Int,
) -> Stops {
  var stops = List<Clearing>()
  entries = list.split(',').list()
  for turn, entry in entries {
    // A # may have cut the last name short, so it's checked before that name is.
    if turn == entries.size - 1 { check_comment(line, has_names: true) }
    name = parse_name(entry)
    to = by_key.get(key_of(name)) else fail Mistake.unknown_name(name)
    if stops.last() is some(from) and not can_step(park, from, to) {
      fail Mistake.no_trail(ranger, turn, park.names[from], park.names[to])
    }

    stops.push(to)
  }

  stops
}
