import random
import ./answer_file
import ./model { World }
import ./typing { allowed_with, invisible_characters, line_breaks, retype }

// The park has just the world's clearings, trails, sight lines and speed.
pub fn expect_world(park: Park, world: World) {
  var trails = [u64(0); max_clearings], sights = [u64(0); max_clearings]
  for (a, b) in world.trails + world.trails.map(((a, b)) => (b, a)) { trails[a] |= u64(1) << b }
  for (a, b) in world.sights { sights[a] |= u64(1) << b }
  expect park.names.size == world.size and park.speed == world.speed
  expect park.trails == trails and park.sights == sights
}

// The message that a map is refused with, if it is.
pub fn refusal(lines: [Text]) -> Text? {
  _ = parse(lines.join("\n")) catch error { return "{error}" }
  none
}

pub fn site_names(count: Int) -> List<Text> { List.filled_by(count, i => "Site {i}") }

// Lists the names in any order, with repeats, on one line or several, anywhere in the map.
pub fn with_list(edit rng: random.Rng, take lines: List<Text>, names: [Text]) -> List<Text> {
  var entries = copy names
  for _ in 0..rng.below(3) { entries.push(names[rng.below(names.size)]) }
  rng.shuffle(edit entries)
  for part in entries.chunks(1 + rng.below(entries.size)) {
    lines.insert(rng.below(lines.size + 1), "clearings {part.join(", ")}")
  }

  lines
}

test "a map is read with just the trails, sight lines and speed that it gives" (seed: u32) {
  var rng = random.new(seed)
  world = World.random(edit rng, each(6, 64))
  park = parse(world.map_text())
  expect park.names == List.filled_by(world.size, i => "{i}")
  expect_world(park, world)
}

// A comma is left out, since it's what goes between names.
test "whatever sign a name has, it's read in full or the map is refused" (seed: u32) {
  var rng = random.new(seed)
  world = World.random(edit rng, 6)
  odd = rng.below(world.size)
  for sign in "!\"#$%&'()*+-./:;<=>?@[\\]^_`\{|}~".chars {
    for name in [
      "Site {sign}1",
      "Site{sign} 1",
      "Site{sign}1",
      "Site {sign} 1",
      "Site 1{sign}",
      "{sign}1",
      "{sign} 1",
    ] {
      names = List.filled_by(world.size, i => if i == odd { name } else { "Site {i}" })
      opens_quote = name.starts_with("\"")
      park = parse(world.map_lines(i => names[i]).join("\n")) catch _ {
        expect sign is '#' | ':' or opens_quote
        continue
      }

      expect not opens_quote
      expect park.names == names
      expect_world(park, world)
    }
  }
}

test "only what can be seen of a name says which clearing it is" (seed: u32) {
  var rng = random.new(seed)
  names = ["Old Oak", "OldOak", "Ol d Oak", "Étang 1", "Etang 1", "Étang 11", "Étang 1 1", "X"]
  world = World.random(edit rng, names.size)
  spaces = allowed_with("White_Space")
  invisibles = invisible_characters()
  lines = world.map_lines(i => retype(edit rng, names[i], spaces, invisibles))
  expect_world(parse(lines.join("\n")), world)

  blank = retype(edit rng, "", spaces, invisibles)
  expect parse("speed 1\ntrail A,{blank}") fails :bad_line(2, :bad_name(:blank_or_separator))
}

test "a correct list changes nothing in the map that's read" (seed: u32) {
  var rng = random.new(seed)
  world = World.random(edit rng, each(6, 64))
  names = site_names(world.size)
  lines = world.map_lines(i => names[i])
  listed = with_list(edit rng, lines, names.map(name => name.upper_ascii().replace(" ", "  ")))
  expect parse(listed.join("\n")) == parse(lines.join("\n"))
}

// Each slip is different, so that they often take a large map past 64 clearings.
test "the first name that isn't listed is refused, wherever it's typed" (seed: u32) {
  var rng = random.new(seed)
  world = World.random(edit rng, each(6, 64))
  mention_count = 2 * (world.trails.size + world.sights.size)
  slips = List.filled_by(1 + rng.below(mention_count), _ => rng.below(mention_count))
  var mention = -1
  typed = world.map_lines(i => {
    mention += 1
    if slips.has(mention) { "Stie  {mention}" } else { "Site {i}" }
  })

  // The list may also have a clearing that's on no trail, which has to wait its turn.
  lines = with_list(edit rng, typed, site_names(world.size + rng.below(2)))
  index = lines.find_where(line => line.contains("Stie")) else panic("there's a slip")
  first = slips.min() else panic("there's a slip")
  expect refusal(lines) == "line {index + 1}: \"Stie  {first}\" isn't in the list of clearings"
}

test "a listed clearing that's on no trail is refused, even if a lookout names it" (seed: u32) {
  var rng = random.new(seed)
  world = World.random(edit rng, each(6, 64))
  names = site_names(world.size)
  var typed = world.map_lines(i => names[i])
  typed.push(each("", "lookout Site 0: meadow", "lookout meadow: Site 0"))
  lines = with_list(edit rng, typed, names + ["Meadow"])
  index = lines.find_where(line => line.contains("Meadow")) else panic("it's listed")
  expect refusal(lines) == "line {index + 1}: \"Meadow\" is listed, but it's on no trail"
}

// Types a clearing's name afresh each time that the map mentions it. Returns the map's lines, and
// each name as it was first typed.
fn type_map(world: World, type_name: fn(Int) -> Text) -> (List<Text>, List<Text>) {
  var first_typed = Map<Int, Text>()
  lines = world.map_lines(i => {
    typed = type_name(i)
    if not first_typed.has(i) { first_typed[i] = typed }
    typed
  })

  (lines, first_typed.values())
}

// Types each apostrophe, quotation mark and dash as any of its kinds.
fn swap_signs(edit rng: random.Rng, name: Str) -> Text {
  var typed = ""
  for c in name.chars {
    family = ["'‘’", "\"“”", "-–—"].first_where(signs => signs.char_list().has(c))
    kinds = family?.char_list() else [c]
    typed.push_char(kinds[rng.below(kinds.size)])
  }

  typed
}

test "no kind of apostrophe, quotation mark or dash changes the map that's read" (seed: u32) {
  var rng = random.new(seed)
  names = ["A'B", "A\"B", "A-B", "AB", "A B", "A''B", "A--B", "'A' - \"B\"", "-", "'"]
  world = World.random(edit rng, names.size)
  var (lines, first_typed) = type_map(world, i => swap_signs(edit rng, names[i]))
  if each(false, true) {
    listed = names[..world.size].map(name => swap_signs(edit rng, name))
    lines = with_list(edit rng, lines, listed)
  }

  park = parse(lines.join("\n"))
  expect_world(park, world)
  expect park.names == first_typed
}

test "every letter in Unicode is the same in each of its cases, and however it's composed" {
  for c in allowed_with("Cased") {
    name = "{c}"
    for other in [unicode.upper(name), unicode.lower(name), "{unicode.title_char(c)}"] {
      for typed in [other, unicode.nfc(other), unicode.nfd(other)] {
        expect key_of(typed) == key_of(name)
      }
    }
  }
}

// Types each letter in either case, each i as any of its kinds, and accents joined or apart.
fn swap_cases(edit rng: random.Rng, name: Str) -> Text {
  var typed = ""
  for c in name.chars {
    kinds: List<Text> = if c == 'i' {
      ["i", "I", "ı", "İ", unicode.lower("İ")]
    } else {
      ["{c}", unicode.upper("{c}")]
    }

    typed.add(kinds[rng.below(kinds.size)])
  }

  forms = [unicode.nfc(typed), unicode.nfd(typed), typed]
  forms[rng.below(forms.size)]
}

test "the case of a name's letters never changes the map or the answer that's read" (seed: u32) {
  var rng = random.new(seed)

  // Accents still tell names apart, whether they're on an i or are a dot on another letter.
  var names = [
    "işik",
    "isik",
    "i",
    "ii",
    "i\u{301}",
    "i\u{323}",
    "i\u{328}\u{301}",
    "iż",
    "iz",
    "iß",
  ]
  rng.shuffle(edit names)
  world = World.random(edit rng, names.size)
  var (lines, first_typed) = type_map(world, i => swap_cases(edit rng, names[i]))
  retyped = names[..world.size].map(name => swap_cases(edit rng, name))
  if each(false, true) { lines = with_list(edit rng, lines, retyped) }
  park = parse(lines.join("\n"))
  expect_world(park, world)
  expect park.names == first_typed

  answer = answer_file.parse(park, retyped.map(name => "ranger {name}\n").join(""))
  expect answer.rangers.map(stops => Int(stops[0])) == List.filled_by(world.size, i => i)
}

test "the first control character in a name is given by its code, whatever else is wrong" {
  for code in 0..=0x10ffff {
    c = Char.of(u32(code)) else continue
    if not c.is_unsafe_to_print() or line_breaks.has("{c}") { continue }
    var names: List<Text> = ["A{c}B", "A{c}\u{1}B", "\"A{c}B"]
    if not c.is_space() { names.extend(["{c}", "{c}A", "A{c}"]) }
    var lines: List<Text> = ["trail A, B:{c}C"]
    for name in names {
      lines.extend([
        "trail A, {name}",
        "clearings {name}",
        "lookout {name}: A",
        "lookout A: {name}",
      ])
    }

    for line in lines {
      message = refusal([line]) else "accepted"
      expect message.starts_with("line 1: ") and message.ends_with(" U+{code.hex(4).upper_ascii()}")
    }
  }
}

test "a quoted name is read in full, or refused on its line if it has a comma" (seed: u32) {
  var rng = random.new(seed)
  world = World.random(edit rng, 6)
  spaces = allowed_with("White_Space")
  invisibles = invisible_characters()
  quoted = each(`"Pond"`, `"Pond" North`, `"Pond, North"`, `",Pond"`, `"Pond,"`, `"A, B, C" Pond`)
  var names = site_names(world.size)
  names[rng.below(world.size)] = retype(edit rng, swap_signs(edit rng, quoted), spaces, invisibles)
  var lines = world.map_lines(i => names[i])
  if each(false, true) { lines = with_list(edit rng, lines, names) }
  if not quoted.has(',') {
    expect_world(parse(lines.join("\n")), world)
    return
  }

  // Each kind of line has to refuse it by itself.
  for index, line in lines {
    if line.has('P') {
      message = refusal(lines[..index].map(_ => "") + [line]) else "accepted"
      expect message.starts_with("line {index + 1}: a clearing's name can't")
      expect message.contains("hold a comma")
    }
  }

  expect refusal(lines) is some(message) and message.contains("hold a comma")
}

test "trails lead both ways, and sight lines only one" {
  park = parse("speed 2\ntrail Gate, Old Oak, Pond\nlookout Gate: Pond")
  expect park.names == ["Gate", "Old Oak", "Pond"] and park.speed == 2
  expect park.trails[..4] == [0b010, 0b101, 0b010, 0]
  expect park.sights[..4] == [0b100, 0, 0, 0]
}

test "order, case, spacing, comments and repeats make no difference" {
  untidy =
    "\u{feff}# A map\r\nLookout ÉTANG :b\r\n\r\n trail\tÉtang ,B # x\ntrail b, étang\nSPEED  0"
  expect parse(untidy) == parse("speed 0\ntrail Étang, B\nlookout Étang: B")
}

test "names that look the same are one clearing" {
  ring = "speed 1\ntrail Old Oak, Gate, Pond, "
  for again in ["Old\u{a0}Oak", "Old  Oak", "Old Oak\u{200b}"] {
    expect parse(ring + again) == parse(ring + "Old Oak")
  }
}

test "flags that only differ in their invisible tags are different names" {
  scotland = "\u{1f3f4}\u{e0067}\u{e0062}\u{e0073}\u{e0063}\u{e0074}\u{e007f}"
  wales = "\u{1f3f4}\u{e0067}\u{e0062}\u{e0077}\u{e006c}\u{e0073}\u{e007f}"
  expect parse("speed 1\ntrail {scotland}, Gate, {wales}").names.size == 3
}

test "a bad line is refused, with its number" {
  expect parse("\npath A, B") fails :bad_line(2, :unknown_keyword)
  expect parse("trail A B") fails :bad_line(1, :short_trail)
  expect parse("trail A, a") fails :bad_line(1, :looped_trail)
  expect parse("lookout A, B") fails :bad_line(1, :bad_lookout)
  expect parse("trail A, B\u{1b}C") fails :bad_line(1, :bad_name(:control_character('\u{1b}')))
  expect parse("speed 1\nspeed 1") fails :bad_line(2, :second_speed)
  for line in ["trail", "trail A,", "trail A, B:C", "lookout A, B: C"] {
    expect parse(line) fails :bad_line(1, :bad_name(:blank_or_separator))
  }

  for speed in ["", "-1", "1.5", "fast", "9223372036854775808"] {
    expect parse("speed {speed}") fails :bad_line(1, :bad_speed)
  }
}

test "a map that leaves something out is refused" {
  expect parse("speed 1") fails :no_trails
  expect parse("trail A, B") fails :no_speed
  expect parse("speed 1\nlookout A: C\ntrail A, B") fails :lookout_name_off_trail(2, "C")
  expect parse("speed 1\ntrail A, B\nlookout C: A") fails :lookout_name_off_trail(3, "C")
}

test "a bad clearings line is refused before the names that it was meant to list" {
  for list in ["", " B,", " B: C"] {
    expect parse("clearings A\ntrail A, B\nclearings{list}") fails :bad_line(
      3,
      :bad_name(:blank_or_separator),
    )
  }

  expect parse("clearings A\ntrail A, B\nclearings B\u{1b}") fails :bad_line(
    3,
    :bad_name(:control_character('\u{1b}')),
  )
  expect parse("trail A, B\nclearings A, Site #1, B") fails :bad_line(2, :bad_comment(:stray_hash))
}

test "of the listed clearings that are on no trail, the first is refused" {
  expect parse("speed 1\nclearings A, z, Y\ntrail A, B\nclearings Z, B") fails :listed_off_trail(
    2,
    "z",
  )
  expect parse("speed 1\nclearings A") fails :listed_off_trail(2, "A")
}

test "a map can have as many clearings as a word has bits" {
  full = "speed 1\ntrail " + List.filled_by(64, i => "c{i}").join(", ")
  expect parse(full).everywhere() == u64.max_value()
  expect parse(full + ", another") fails :bad_line(2, :too_many_clearings)

  list = "\nclearings another, " + List.filled_by(64, i => "c{i}").join(", ")
  expect parse(full + ", another" + list) fails :bad_line(2, :too_many_clearings)
  expect parse(full + list) fails :listed_off_trail(3, "another")
}

test "a damaged map is read or refused, without a panic" (position: u8, inserted: Text) {
  text = "speed 2\ntrail A, B, C # note\nlookout A: C, B\n" + each("", "clearings A, B, C\n")
  at = Int(position) % text.size
  park = parse("{text[..at]}{inserted}{text[at + 1..]}") catch _ { return }
  expect park.trails.all(ends => ends & ~park.everywhere() == 0)
}
