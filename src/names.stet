// Reads a clearing's name, in a map or an answer, and decides when two names are the same.
import system
import unicode

pub type NameProblem = blank_or_separator | control_character(Char) | unclosed_quote

pub fn NameProblem.message(self) -> LogLine {
  match self {
    :blank_or_separator =>
      "a clearing's name can't be empty, or hold a comma, a colon or a control character"
    :control_character(c) => "a clearing's name can't hold a control character, and one here has U+{Int(c).hex(4).upper_ascii()}"
    :unclosed_quote => "a clearing's name can't hold a comma, even in quotation marks. A name here opens a quotation mark and doesn't close it"
  }
}

// A LogLine's own quoting would escape a name's quotation marks, and cut a long name short.
pub fn as_typed(name: Str) -> LogLine { system.unquoted_line("\"{name}\"") }

pub fn parse_name(text: Str) -> Str {
  name = unicode.trim(text)
  for c in name.chars {
    if c.is_unsafe_to_print() { fail NameProblem.control_character(c) }
  }

  key = key_of(name)

  // This is what's left of a name such as "Pond, North" once its line is split at the commas.
  if key.starts_with("\"") and key.count("\"") == 1 { fail NameProblem.unclosed_quote }
  if key.is_empty() or name.has(',') or name.has(':') { fail NameProblem.blank_or_separator }
  name
}

// Names are the same if they only differ in case, in spacing, in characters that can't be seen or
// in signs that get swapped unasked.
pub fn key_of(name: Str) -> Text {
  var visible = ""
  for c in name.chars {
    spells_a_flag = c is '\u{e0020}'..='\u{e007f}'
    if spells_a_flag or not unicode.is_default_ignorable(c) { visible.push_char(plain_sign(c)) }
  }

  key = unicode.name_key(unicode.words(visible).join(" "))
  if key.is_ascii() { key } else { with_plain_i(key) }
}

// Turkish pairs I with ı and İ with i, so all four count as i. In lower case, İ is an i with a dot
// among its accents.
fn with_plain_i(lower_case: Str) -> Text {
  var plain = "", is_on_i = false
  for c in unicode.nfd(lower_case).chars {
    if is_on_i and c == '\u{307}' { continue }
    if unicode.category(c) is not :nonspacing_mark { is_on_i = c is 'i' | 'ı' }
    plain.push_char(if c == 'ı' { 'i' } else { c })
  }

  plain
}

// Undoes what word processors and phones do to an apostrophe, a quotation mark or a dash.
table plain_sign(c: Char) -> Char {
  '‘' or '’' => '\''
  '“' or '”' => '"'
  '–' or '—' => '-'
  else       => c
}
