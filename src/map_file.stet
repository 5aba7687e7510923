// Reads the text in which staff describe a park:
//
//     speed 2
//     clearings Gate, Old Oak, Pond
//     trail Gate, Old Oak, Pond  # Two trails, which meet at Old Oak.
//     lookout Gate: Pond
import unicode
import ./lines { CommentProblem, check_comment, split_keyword, split_lines }
import ./names { NameProblem, as_typed, key_of, parse_name }
import ./park { Clearing, Clearings, Park, Speed, max_clearings, only }

pub type Problem =
  | unknown_keyword
  | bad_name(NameProblem)
  | bad_comment(CommentProblem)
  | short_trail
  | looped_trail
  | too_many_clearings
  | bad_lookout
  | bad_speed
  | second_speed

fn Problem.message(self) -> LogLine {
  match self {
    :unknown_keyword => "expected a line that begins with clearings, trail, lookout or speed"
    :bad_name(problem) => problem.message()
    :bad_comment(problem) => problem.message()
    :short_trail => "a trail needs two or more clearings, as in: trail Gate, Pond"
    :looped_trail => "a trail can't lead from a clearing straight back to it"
    :too_many_clearings => "a map can have at most 64 clearings"
    :bad_lookout => "expected a lookout and what it sees, as in: lookout Tower: Gate, Pond"
    :bad_speed => "the speed has to be a whole number, from 0 to 2^63 - 1"
    :second_speed => "the speed was already given"
  }
}

pub type MapError =
  | bad_line(number: Int, Problem)
  | lookout_name_off_trail(line_number: Int, name: Text)
  | unlisted_name(line_number: Int, name: Text)
  | listed_off_trail(line_number: Int, name: Text)
  | no_trails
  | no_speed
  | not_utf8

pub MapError is Shown {
  fn text(self) -> LogLine {
    match self {
      :bad_line(number, problem) => "line {number}: {problem.message()}"
      :lookout_name_off_trail(number, name) => "line {number}: no trail leads to {as_typed(name)}"
      :unlisted_name(number, name) =>
        "line {number}: {as_typed(name)} isn't in the list of clearings"
      :listed_off_trail(number, name) =>
        "line {number}: {as_typed(name)} is listed, but it's on no trail"
      :no_trails => "the map has no trails"
      :no_speed => "the map needs the pony's speed, as in: speed 1"
      :not_utf8 => "the map isn't UTF-8 text"
    }
  }
}

type Listing { line_number: Int, name: Text }
type SightLine { line_number: Int, from: Text, to: Text }

// A sight line can come before the trails that name its ends, so it's kept by name until the end.
type Draft {
  listed: Map<Text, Listing> = Map(),  // by key, and empty if the map has no list
  names: List<Text> = [],
  by_key: Map<Text, Clearing> = Map(),
  trails: [Clearings; max_clearings] = [0; max_clearings],
  sight_lines: List<SightLine> = [],
  speed: Speed? = none,
}

pub fn parse(text: Str) -> Park {
  var draft = Draft {}
  lines = split_lines(text)

  // The list can come anywhere, so it's read before the lines that it checks.
  for index, line in lines {
    if is_list(line) { draft.add_line(line, index + 1) }
  }

  for index, line in lines {
    if not is_list(line) { draft.add_line(line, index + 1) }
  }

  for key, listing in draft.listed {
    if not draft.by_key.has(key) {
      fail MapError.listed_off_trail(listing.line_number, listing.name)
    }
  }

  if draft.names.is_empty() { fail MapError.no_trails }
  speed = draft.speed else fail MapError.no_speed
  var sights = [u64(0); max_clearings]
  for sight in draft.sight_lines {
    from = draft.find(sight.from, sight.line_number)
    sights[from] |= only(draft.find(sight.to, sight.line_number))
  }

  Park { names: draft.names, trails: draft.trails, sights, speed }
}

fn is_list(line: Str) -> Bool { split_keyword(line) is some(("clearings", _)) }

fn Draft.add_line(edit self, line: Str, line_number: Int) {
  (keyword, rest) = split_keyword(line) else return
  {
    check_comment(line, has_names: keyword is "clearings" | "trail" | "lookout")
    match keyword {
      "clearings" => @add_listings(rest, line_number)
      "trail" => @add_trails(rest, line_number)
      "lookout" => @add_lookout(rest, line_number)
      "speed" => @set_speed(rest)
      else => fail Problem.unknown_keyword
    }
  } catch e {
    fail match e {
      Problem(problem) => MapError.bad_line(line_number, problem)
      NameProblem(problem) => MapError.bad_line(line_number, :bad_name(problem))
      CommentProblem(problem) => MapError.bad_line(line_number, :bad_comment(problem))
      MapError(error) => error
    }
  }
}

fn Draft.add_listings(edit self, list: Str, line_number: Int) {
  for text in list.split(',') {
    name = parse_name(text)
    key = key_of(name)
    if not @listed.has(key) { @listed[key] = Listing { line_number, name } }
  }
}

fn Draft.add_trails(edit self, list: Str, line_number: Int) {
  var stops = List<Clearing>()
  for name in list.split(',') { stops.push(@find_or_add(@checked_name(name, line_number))) }
  if stops.size < 2 { fail Problem.short_trail }
  for i in 1..stops.size {
    (a, b) = (stops[i - 1], stops[i])
    if a == b { fail Problem.looped_trail }
    @trails[a] |= only(b)
    @trails[b] |= only(a)
  }
}

fn Draft.add_lookout(edit self, text: Str, line_number: Int) {
  (lookout, some(list)) = text.cut(':') else fail Problem.bad_lookout
  from = @checked_name(lookout, line_number)
  for to in list.split(',') {
    @sight_lines.push(SightLine { line_number, from, to: @checked_name(to, line_number) })
  }
}

fn Draft.set_speed(edit self, text: Str) {
  if @speed is not none { fail Problem.second_speed }
  number = unicode.trim(text).to_int() else fail Problem.bad_speed
  speed = Speed.of(number) else fail Problem.bad_speed
  @speed = speed
}

fn Draft.find_or_add(edit self, name: Str) -> Clearing {
  key = key_of(name)
  if @by_key.get(key) is some(known) { return known }
  clearing = Clearing.of(@names.size) else fail Problem.too_many_clearings
  @names.push(name)
  @by_key[key] = clearing
  clearing
}

fn Draft.find(self, name: Str, line_number: Int) -> Clearing {
  @by_key.get(key_of(name)) else fail MapError.lookout_name_off_trail(line_number, name)
}

// Reads a name on a trail or lookout line, which has to be listed if the map has a list.
fn Draft.checked_name(self, text: Str, line_number: Int) -> Text {
  name = parse_name(text)
  if not @listed.is_empty() and not @listed.has(key_of(name)) {
    fail MapError.unlisted_name(line_number, name)
  }

  name
}
