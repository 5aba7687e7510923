// The odd characters that tests type into maps and answers.
import random
import unicode

// These are all of the line breaks that Unicode makes mandatory (UAX #14).
pub const line_breaks: List<Text> = [
  "\n",
  "\r\n",
  "\r",
  "\u{b}",
  "\u{c}",
  "\u{85}",
  "\u{2028}",
  "\u{2029}",
]

// Every character that has a property and may be in a name. The ranges include both of their ends.
pub fn allowed_with(property: Str) -> List<Char> {
  ranges = unicode.property_ranges(property) else panic("Unicode has that property")
  var found = List<Char>()
  for range in ranges.chunks(2) {
    for code in range[0]..=range[1] {
      if Char.of(u32(code)) is some(c) and not c.is_unsafe_to_print() { found.push(c) }
    }
  }

  found
}

// From U+E0000 on, they're nearly all unassigned, or the tags that spell out a flag.
pub fn invisible_characters() -> List<Char> {
  allowed_with("Default_Ignorable_Code_Point").filter(c => c < '\u{e0000}')
}

// Types a name's words with any kind and amount of space, and with invisible characters anywhere.
pub fn retype(edit rng: random.Rng, name: Str, spaces: [Char], invisibles: [Char]) -> Text {
  var typed = ""
  for c in " {name} ".chars {
    if c == ' ' {
      for _ in 0..=rng.below(2) { typed.push_char(spaces[rng.below(spaces.size)]) }
    } else {
      typed.push_char(c)
    }

    if rng.below(4) == 0 { typed.push_char(invisibles[rng.below(invisibles.size)]) }
  }

  typed
}
