import random
import ./answer_file
import ./map_file { expect_world, parse, refusal, site_names, with_list }
import ./model { World }
import ./typing { allowed_with, invisible_characters, line_breaks, retype }

test "names that look the same are one clearing" {
  ring = "speed 1\ntrail Old Oak, Gate, Pond, "
  for again in ["Old\u{a0}Oak", "Old  Oak", "Old Oak\u{200b}"] {
    expect parse(ring + again) == parse(ring + "Old Oak")
  }
}

test "flags that only differ in their invisible tags are different names" {
  scotland = "\u{1f3f4}\u{e0067}\u{e0062}\u{e0073}\u{e0063}\u{e0074}\u{e007f}"
  wales = "\u{1f3f4}\u{e0067}\u{e0062}\u{e0077}\u{e006c}\u{e0073}\u{e007f}"
  expect parse("speed 1\ntrail {scotland}, Gate, {wales}").names.size == 3
}

test "only what can be seen of a name says which clearing it is" (seed: u32) {
  var rng = random.new(seed)
  names = ["Old Oak", "OldOak", "Ol d Oak", "Étang 1", "Etang 1", "Étang 11", "Étang 1 1", "X"]
  world = World.random(edit rng, names.size)
  spaces = allowed_with("White_Space")
  invisibles = invisible_characters()
  lines = world.map_lines(i => retype(edit rng, names[i], spaces, invisibles))
  expect_world(parse(lines.join("\n")), world)

  blank = retype(edit rng, "", spaces, invisibles)
  expect parse("speed 1\ntrail A,{blank}") fails :bad_line(2, :bad_name(:blank_or_separator))
}

// Types a clearing's name afresh each time that the map mentions it. Returns the map's lines, and
// each name as it was first typed.
fn type_map(world: World, type_name: fn(Int) -> Text) -> (List<Text>, List<Text>) {
  var first_typed = Map<Int, Text>()
  lines = world.map_lines(i => {
    typed = type_name(i)
    if not first_typed.has(i) { first_typed[i] = typed }
    typed
  })

  (lines, first_typed.values())
}

// Types each apostrophe, quotation mark and dash as any of its kinds.
fn swap_signs(edit rng: random.Rng, name: Str) -> Text {
  var typed = ""
  for c in name.chars {
    family = ["'‘’", "\"“”", "-–—"].first_where(signs => signs.char_list().has(c))
    kinds = family?.char_list() else [c]
    typed.push_char(kinds[rng.below(kinds.size)])
  }

  typed
}

test "no kind of apostrophe, quotation mark or dash changes the map that's read" (seed: u32) {
  var rng = random.new(seed)
  names = ["A'B", "A\"B", "A-B", "AB", "A B", "A''B", "A--B", "'A' - \"B\"", "-", "'"]
  world = World.random(edit rng, names.size)
  var (lines, first_typed) = type_map(world, i => swap_signs(edit rng, names[i]))
  if each(false, true) {
    listed = names[..world.size].map(name => swap_signs(edit rng, name))
    lines = with_list(edit rng, lines, listed)
  }

  park = parse(lines.join("\n"))
  expect_world(park, world)
  expect park.names == first_typed
}

test "every letter in Unicode is the same in each of its cases, and however it's composed" {
  for c in allowed_with("Cased") {
    name = "{c}"
    for other in [unicode.upper(name), unicode.lower(name), "{unicode.title_char(c)}"] {
      for typed in [other, unicode.nfc(other), unicode.nfd(other)] {
        expect key_of(typed) == key_of(name)
      }
    }
  }
}

// Types each letter in either case, each i as any of its kinds, and accents joined or apart.
fn swap_cases(edit rng: random.Rng, name: Str) -> Text {
  var typed = ""
  for c in name.chars {
    kinds: List<Text> = if c == 'i' {
      ["i", "I", "ı", "İ", unicode.lower("İ")]
    } else {
      ["{c}", unicode.upper("{c}")]
    }

    typed.add(kinds[rng.below(kinds.size)])
  }

  forms = [unicode.nfc(typed), unicode.nfd(typed), typed]
  forms[rng.below(forms.size)]
}

test "the case of a name's letters never changes the map or the answer that's read" (seed: u32) {
  var rng = random.new(seed)

  // Accents still tell names apart, whether they're on an i or are a dot on another letter.
  var names = [
    "işik",
    "isik",
    "i",
    "ii",
    "i\u{301}",
    "i\u{323}",
    "i\u{328}\u{301}",
    "iż",
    "iz",
    "iß",
  ]
  rng.shuffle(edit names)
  world = World.random(edit rng, names.size)
  var (lines, first_typed) = type_map(world, i => swap_cases(edit rng, names[i]))
  retyped = names[..world.size].map(name => swap_cases(edit rng, name))
  if each(false, true) { lines = with_list(edit rng, lines, retyped) }
  park = parse(lines.join("\n"))
  expect_world(park, world)
  expect park.names == first_typed

  answer = answer_file.parse(park, retyped.map(name => "ranger {name}\n").join(""))
  expect answer.rangers.map(stops => Int(stops[0])) == List.filled_by(world.size, i => i)
}

// A comma is left out, since it's what goes between names.
test "whatever sign a name has, it's read in full or the map is refused" (seed: u32) {
  var rng = random.new(seed)
  world = World.random(edit rng, 6)
  odd = rng.below(world.size)
  for sign in "!\"#$%&'()*+-./:;<=>?@[\\]^_`\{|}~".chars {
    for name in [
      "Site {sign}1",
      "Site{sign} 1",
      "Site{sign}1",
      "Site {sign} 1",
      "Site 1{sign}",
      "{sign}1",
      "{sign} 1",
    ] {
      names = List.filled_by(world.size, i => if i == odd { name } else { "Site {i}" })
      opens_quote = name.starts_with("\"")
      park = parse(world.map_lines(i => names[i]).join("\n")) catch _ {
        expect sign is '#' | ':' or opens_quote
        continue
      }

      expect not opens_quote
      expect park.names == names
      expect_world(park, world)
    }
  }
}

test "the first control character in a name is given by its code, whatever else is wrong" {
  for code in 0..=0x10ffff {
    c = Char.of(u32(code)) else continue
    if not c.is_unsafe_to_print() or line_breaks.has("{c}") { continue }
    var names: List<Text> = ["A{c}B", "A{c}\u{1}B", "\"A{c}B"]
    if not c.is_space() { names.extend(["{c}", "{c}A", "A{c}"]) }
    var lines: List<Text> = ["trail A, B:{c}C"]
    for name in names {
      lines.extend([
        "trail A, {name}",
        "clearings {name}",
        "lookout {name}: A",
        "lookout A: {name}",
      ])
    }

    for line in lines {
      message = refusal([line]) else "accepted"
      expect message.starts_with("line 1: ") and message.ends_with(" U+{code.hex(4).upper_ascii()}")
    }
  }
}

test "a quoted name is read in full, or refused on its line if it has a comma" (seed: u32) {
  var rng = random.new(seed)
  world = World.random(edit rng, 6)
  spaces = allowed_with("White_Space")
  invisibles = invisible_characters()
  quoted = each(`"Pond"`, `"Pond" North`, `"Pond, North"`, `",Pond"`, `"Pond,"`, `"A, B, C" Pond`)
  var names = site_names(world.size)
  names[rng.below(world.size)] = retype(edit rng, swap_signs(edit rng, quoted), spaces, invisibles)
  var lines = world.map_lines(i => names[i])
  if each(false, true) { lines = with_list(edit rng, lines, names) }
  if not quoted.has(',') {
    expect_world(parse(lines.join("\n")), world)
    return
  }

  // Each kind of line has to refuse it by itself.
  for index, line in lines {
    if line.has('P') {
      message = refusal(lines[..index].map(_ => "") + [line]) else "accepted"
      expect message.starts_with("line {index + 1}: a clearing's name can't")
      expect message.contains("hold a comma")
    }
  }

  expect refusal(lines) is some(message) and message.contains("hold a comma")
}
