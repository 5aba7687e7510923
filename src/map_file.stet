// Reads the text in which staff describe a park:
//
//     speed 2
//     clearings Gate, Old Oak, Pond
//     trail Gate, Old Oak, Pond  # Two trails, which meet at Old Oak.
//     lookout Gate: Pond
import system
import unicode
import ./park { Clearing, Clearings, Park, Speed, max_clearings, only }

pub type Problem =
  | unknown_keyword
  | bad_name
  | control_character(Char)
  | unclosed_quote
  | stray_hash
  | numbered_comment
  | short_trail
  | looped_trail
  | too_many_clearings
  | bad_lookout
  | bad_speed
  | second_speed

pub fn Problem.message(self) -> LogLine {
  match self {
    :unknown_keyword => "expected a line that begins with clearings, trail, lookout or speed"
    :bad_name => "a clearing's name can't be empty, or hold a comma, a colon or a control character"
    :control_character(c) => "a clearing's name can't hold a control character, and one here has U+{Int(c).hex(4).upper_ascii()}"
    :unclosed_quote => "a clearing's name can't hold a comma, even in quotation marks. A name here opens a quotation mark and doesn't close it"
    :stray_hash =>
      "a clearing's name can't hold a #, and a comment needs a space on each side of its #"
    :numbered_comment => "a # before a number could be part of a name or begin a comment. Write a name without the #, as in \"Site 1\", and begin a comment with a word, as in \"# about 2 miles\""
    :short_trail => "a trail needs two or more clearings, as in: trail Gate, Pond"
    :looped_trail => "a trail can't lead from a clearing straight back to it"
    :too_many_clearings => "a map can have at most 64 clearings"
    :bad_lookout => "expected a lookout and what it sees, as in: lookout Tower: Gate, Pond"
    :bad_speed => "the speed has to be a whole number, from 0 to 2^63 - 1"
    :second_speed => "the speed was already given"
  }
}

pub type MapError =
  | bad_line(number: Int, Problem)
  | unknown_clearing(line_number: Int, name: Text)
  | unlisted_name(line_number: Int, name: Text)
  | listed_off_trail(line_number: Int, name: Text)
  | no_trails
  | no_speed
  | not_utf8

pub MapError is Shown {
  fn text(self) -> LogLine {
    match self {
      :bad_line(number, problem) => "line {number}: {problem.message()}"
      :unknown_clearing(number, name) => "line {number}: no trail leads to {as_typed(name)}"
      :unlisted_name(number, name) =>
        "line {number}: {as_typed(name)} isn't in the list of clearings"
      :listed_off_trail(number, name) =>
        "line {number}: {as_typed(name)} is listed, but it's on no trail"
      :no_trails => "the map has no trails"
      :no_speed => "the map needs the pony's speed, as in: speed 1"
      :not_utf8 => "the map isn't UTF-8 text"
    }
  }
}

// A LogLine's own quoting would escape a name's quotation marks, and cut a long name short.
pub fn as_typed(name: Str) -> LogLine { system.unquoted_line("\"{name}\"") }

type Listing { line_number: Int, name: Text }
type SightLine { line_number: Int, from: Text, to: Text }

// A sight line can come before the trails that name its ends, so it's kept by name until the end.
type Draft {
  listed: Map<Text, Listing> = Map(),  // by key, and empty if the map has no list
  names: List<Text> = [],
  by_key: Map<Text, Clearing> = Map(),
  trails: [Clearings; max_clearings] = [0; max_clearings],
  sight_lines: List<SightLine> = [],
  speed: Speed? = none,
}

pub fn parse(text: Str) -> Park {
  var draft = Draft {}
  lines = split_lines(text)

  // The list can come anywhere, so it's read before the lines that it checks.
  for index, line in lines {
    if is_list(line) { draft.add_line(line, index + 1) }
  }

  for index, line in lines {
    if not is_list(line) { draft.add_line(line, index + 1) }
  }

  for key, listing in draft.listed {
    if not draft.by_key.has(key) {
      fail MapError.listed_off_trail(listing.line_number, listing.name)
    }
  }

  if draft.names.is_empty() { fail MapError.no_trails }
  speed = draft.speed else fail MapError.no_speed
  var sights = [u64(0); max_clearings]
  for sight in draft.sight_lines {
    from = draft.find(sight.from, sight.line_number)
    sights[from] |= only(draft.find(sight.to, sight.line_number))
  }

  Park { names: draft.names, trails: draft.trails, sights, speed }
}

// Any line may begin with a byte order mark, since it may have been the first line of another file.
pub fn split_lines(text: Str) -> List<Str> {
  lines = text.lines().flat_map(line => unicode.split_where(line, is_line_break))
  lines.map(line => unicode.split_prefix_where(line, c => c == '\u{feff}').1)
}

// Besides LF and CR LF, an old Mac or a word processor may end a line, and its comment, with these.
fn is_line_break(c: Char) -> Bool {
  c is '\r' | '\u{b}' | '\u{c}' | '\u{85}' | '\u{2028}' | '\u{2029}'
}

// Returns a line's keyword in lower case, and the rest of it up to any comment. A line that's blank
// or only a comment has neither.
pub fn split_keyword(line: Str) -> (Text, Str)? {
  content = unicode.trim(line.cut('#').0)
  if content.is_empty() { return none }
  (keyword, rest) = unicode.split_prefix_where(content, c => not c.is_space())
  (keyword.lower_ascii(), rest)
}

fn is_list(line: Str) -> Bool { split_keyword(line) is some(("clearings", _)) }

fn Draft.add_line(edit self, line: Str, line_number: Int) {
  (keyword, rest) = split_keyword(line) else return
  {
    check_comment(line, has_names: keyword is "clearings" | "trail" | "lookout")
    match keyword {
      "clearings" => @add_listings(rest, line_number)
      "trail" => @add_trails(rest, line_number)
      "lookout" => @add_lookout(rest, line_number)
      "speed" => @set_speed(rest)
      else => fail Problem.unknown_keyword
    }
  } catch Problem(problem) {
    fail MapError.bad_line(line_number, problem)
  }
}

// A # that touches a word or comes before a number may be part of a name, as in "Site #4" or
// "Site # 4". To take it for a comment would drop the rest of the line without a warning.
pub fn check_comment(line: Str, has_names: Bool) {
  marker = unicode.words(line).first_where(word => word.has('#')) else return
  if not marker.bytes.all(byte => byte == '#') { fail Problem.stray_hash }

  // A key has no leading spaces or invisible characters for a digit to hide behind.
  if has_names and line.cut('#').1 is some(comment) and key_of(comment).get(0) is some('0'..='9') {
    fail Problem.numbered_comment
  }
}

fn Draft.add_listings(edit self, list: Str, line_number: Int) {
  for text in list.split(',') {
    name = parse_name(text)
    key = key_of(name)
    if not @listed.has(key) { @listed[key] = Listing { line_number, name } }
  }
}

fn Draft.add_trails(edit self, list: Str, line_number: Int) {
  var stops = List<Clearing>()
  for name in list.split(',') { stops.push(@find_or_add(@checked_name(name, line_number))) }
  if stops.size < 2 { fail Problem.short_trail }
  for i in 1..stops.size {
    (a, b) = (stops[i - 1], stops[i])
    if a == b { fail Problem.looped_trail }
    @trails[a] |= only(b)
    @trails[b] |= only(a)
  }
}

fn Draft.add_lookout(edit self, text: Str, line_number: Int) {
  (lookout, some(list)) = text.cut(':') else fail Problem.bad_lookout
  from = @checked_name(lookout, line_number)
  for to in list.split(',') {
    @sight_lines.push(SightLine { line_number, from, to: @checked_name(to, line_number) })
  }
}

fn Draft.set_speed(edit self, text: Str) {
  if @speed is not none { fail Problem.second_speed }
  number = unicode.trim(text).to_int() else fail Problem.bad_speed
  speed = Speed.of(number) else fail Problem.bad_speed
  @speed = speed
}

fn Draft.find_or_add(edit self, name: Str) -> Clearing {
  key = key_of(name)
  if @by_key.get(key) is some(known) { return known }
  clearing = Clearing.of(@names.size) else fail Problem.too_many_clearings
  @names.push(name)
  @by_key[key] = clearing
  clearing
}

fn Draft.find(self, name: Str, line_number: Int) -> Clearing {
  @by_key.get(key_of(name)) else fail MapError.unknown_clearing(line_number, name)
}

// Reads a name on a trail or lookout line, which has to be listed if the map has a list.
fn Draft.checked_name(self, text: Str, line_number: Int) -> Text {
  name = parse_name(text)
  if not @listed.is_empty() and not @listed.has(key_of(name)) {
    fail MapError.unlisted_name(line_number, name)
  }

  name
}

pub fn parse_name(text: Str) -> Str {
  name = unicode.trim(text)
  for c in name.chars {
    if c.is_unsafe_to_print() { fail Problem.control_character(c) }
  }

  key = key_of(name)

  // This is what's left of a name such as "Pond, North" once its line is split at the commas.
  if key.starts_with("\"") and key.count("\"") == 1 { fail Problem.unclosed_quote }
  if key.is_empty() or name.has(',') or name.has(':') { fail Problem.bad_name }
  name
}

// Names are the same if they only differ in case, in spacing, in characters that can't be seen or
// in signs that get swapped unasked.
pub fn key_of(name: Str) -> Text {
  var visible = ""
  for c in name.chars {
    spells_a_flag = c is '\u{e0020}'..='\u{e007f}'
    if spells_a_flag or not unicode.is_default_ignorable(c) { visible.push_char(plain_sign(c)) }
  }

  key = unicode.name_key(unicode.words(visible).join(" "))
  if key.is_ascii() { key } else { with_plain_i(key) }
}

// Turkish pairs I with ı and İ with i, so all four count as i. In lower case, İ is an i with a dot
// among its accents.
fn with_plain_i(lower_case: Str) -> Text {
  var plain = "", is_on_i = false
  for c in unicode.nfd(lower_case).chars {
    if is_on_i and c == '\u{307}' { continue }
    if unicode.category(c) is not :nonspacing_mark { is_on_i = c is 'i' | 'ı' }
    plain.push_char(if c == 'ı' { 'i' } else { c })
  }

  plain
}

// Undoes what word processors and phones do to an apostrophe, a quotation mark or a dash.
table plain_sign(c: Char) -> Char {
  '‘' or '’' => '\''
  '“' or '”' => '"'
  '–' or '—' => '-'
  else       => c
}
