// Splits a map or an answer into lines, each of which has a keyword and may end in a comment.
import unicode
import ./names { key_of }

pub type CommentProblem = stray_hash | numbered_comment

pub fn CommentProblem.message(self) -> LogLine {
  match self {
    :stray_hash =>
      "a clearing's name can't hold a #, and a comment needs a space on each side of its #"
    :numbered_comment => "a # before a number could be part of a name or begin a comment. Write a name without the #, as in \"Site 1\", and begin a comment with a word, as in \"# about 2 miles\""
  }
}

// Any line may begin with a byte order mark, since it may have been the first line of another file.
pub fn split_lines(text: Str) -> List<Str> {
  lines = text.lines().flat_map(line => unicode.split_where(line, is_line_break))
  lines.map(line => unicode.split_prefix_where(line, c => c == '\u{feff}').1)
}

// Besides LF and CR LF, an old Mac or a word processor may end a line, and its comment, with these.
fn is_line_break(c: Char) -> Bool {
  c is '\r' | '\u{b}' | '\u{c}' | '\u{85}' | '\u{2028}' | '\u{2029}'
}

// Returns a line's keyword in lower case, and the rest of it up to any comment. A line that's blank
// or only a comment has neither.
pub fn split_keyword(line: Str) -> (Text, Str)? {
  content = unicode.trim(line.cut('#').0)
  if content.is_empty() { return none }
  (keyword, rest) = unicode.split_prefix_where(content, c => not c.is_space())
  (keyword.lower_ascii(), rest)
}

// A # that touches a word or comes before a number may be part of a name, as in "Site #4" or
// "Site # 4". To take it for a comment would drop the rest of the line without a warning.
pub fn check_comment(line: Str, has_names: Bool) {
  marker = unicode.words(line).first_where(word => word.has('#')) else return
  if not marker.bytes.all(byte => byte == '#') { fail CommentProblem.stray_hash }

  // A key has no leading spaces or invisible characters for a digit to hide behind.
  if has_names and line.cut('#').1 is some(comment) and key_of(comment).get(0) is some('0'..='9') {
    fail CommentProblem.numbered_comment
  }
}
