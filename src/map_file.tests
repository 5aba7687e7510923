import random
import ./model { World }

// The park has just the world's clearings, trails, sight lines and speed.
pub fn expect_world(park: Park, world: World) {
  var trails = [u64(0); max_clearings], sights = [u64(0); max_clearings]
  for (a, b) in world.trails + world.trails.map(((a, b)) => (b, a)) { trails[a] |= u64(1) << b }
  for (a, b) in world.sights { sights[a] |= u64(1) << b }
  expect park.names.size == world.size and park.speed == world.speed
  expect park.trails == trails and park.sights == sights
}

// The message that a map is refused with, if it is.
pub fn refusal(lines: [Text]) -> Text? {
  _ = parse(lines.join("\n")) catch error { return "{error}" }
  none
}

pub fn site_names(count: Int) -> List<Text> { List.filled_by(count, i => "Site {i}") }

// Lists the names in any order, with repeats, on one line or several, anywhere in the map.
pub fn with_list(edit rng: random.Rng, take lines: List<Text>, names: [Text]) -> List<Text> {
  var entries = copy names
  for _ in 0..rng.below(3) { entries.push(names[rng.below(names.size)]) }
  rng.shuffle(edit entries)
  for part in entries.chunks(1 + rng.below(entries.size)) {
    lines.insert(rng.below(lines.size + 1), "clearings {part.join(", ")}")
  }

  lines
}

test "a map is read with just the trails, sight lines and speed that it gives" (seed: u32) {
  var rng = random.new(seed)
  world = World.random(edit rng, each(6, 64))
  park = parse(world.map_text())
  expect park.names == List.filled_by(world.size, i => "{i}")
  expect_world(park, world)
}

test "a correct list changes nothing in the map that's read" (seed: u32) {
  var rng = random.new(seed)
  world = World.random(edit rng, each(6, 64))
  names = site_names(world.size)
  lines = world.map_lines(i => names[i])
  listed = with_list(edit rng, lines, names.map(name => name.upper_ascii().replace(" ", "  ")))
  expect parse(listed.join("\n")) == parse(lines.join("\n"))
}

// Each slip is different, so that they often take a large map past 64 clearings.
test "the first name that isn't listed is refused, wherever it's typed" (seed: u32) {
  var rng = random.new(seed)
  world = World.random(edit rng, each(6, 64))
  mention_count = 2 * (world.trails.size + world.sights.size)
  slips = List.filled_by(1 + rng.below(mention_count), _ => rng.below(mention_count))
  var mention = -1
  typed = world.map_lines(i => {
    mention += 1
    if slips.has(mention) { "Stie  {mention}" } else { "Site {i}" }
  })

  // The list may also have a clearing that's on no trail, which has to wait its turn.
  lines = with_list(edit rng, typed, site_names(world.size + rng.below(2)))
  index = lines.find_where(line => line.contains("Stie")) else panic("there's a slip")
  first = slips.min() else panic("there's a slip")
  expect refusal(lines) == "line {index + 1}: \"Stie  {first}\" isn't in the list of clearings"
}

test "a listed clearing that's on no trail is refused, even if a lookout names it" (seed: u32) {
  var rng = random.new(seed)
  world = World.random(edit rng, each(6, 64))
  names = site_names(world.size)
  var typed = world.map_lines(i => names[i])
  typed.push(each("", "lookout Site 0: meadow", "lookout meadow: Site 0"))
  lines = with_list(edit rng, typed, names + ["Meadow"])
  index = lines.find_where(line => line.contains("Meadow")) else panic("it's listed")
  expect refusal(lines) == "line {index + 1}: \"Meadow\" is listed, but it's on no trail"
}

test "trails lead both ways, and sight lines only one" {
  park = parse("speed 2\ntrail Gate, Old Oak, Pond\nlookout Gate: Pond")
  expect park.names == ["Gate", "Old Oak", "Pond"] and park.speed == 2
  expect park.trails[..4] == [0b010, 0b101, 0b010, 0]
  expect park.sights[..4] == [0b100, 0, 0, 0]
}

test "order, case, spacing, comments and repeats make no difference" {
  untidy =
    "\u{feff}# A map\r\nLookout ÉTANG :b\r\n\r\n trail\tÉtang ,B # x\ntrail b, étang\nSPEED  0"
  expect parse(untidy) == parse("speed 0\ntrail Étang, B\nlookout Étang: B")
}

test "a bad line is refused, with its number" {
  expect parse("\npath A, B") fails :bad_line(2, :unknown_keyword)
  expect parse("trail A B") fails :bad_line(1, :short_trail)
  expect parse("trail A, a") fails :bad_line(1, :looped_trail)
  expect parse("lookout A, B") fails :bad_line(1, :bad_lookout)
  expect parse("trail A, B\u{1b}C") fails :bad_line(1, :bad_name(:control_character('\u{1b}')))
  expect parse("speed 1\nspeed 1") fails :bad_line(2, :second_speed)
  for line in ["trail", "trail A,", "trail A, B:C", "lookout A, B: C"] {
    expect parse(line) fails :bad_line(1, :bad_name(:blank_or_separator))
  }

  for speed in ["", "-1", "1.5", "fast", "9223372036854775808"] {
    expect parse("speed {speed}") fails :bad_line(1, :bad_speed)
  }
}

test "a map that leaves something out is refused" {
  expect parse("speed 1") fails :no_trails
  expect parse("trail A, B") fails :no_speed
  expect parse("speed 1\nlookout A: C\ntrail A, B") fails :lookout_name_off_trail(2, "C")
  expect parse("speed 1\ntrail A, B\nlookout C: A") fails :lookout_name_off_trail(3, "C")
}

test "a bad clearings line is refused before the names that it was meant to list" {
  for list in ["", " B,", " B: C"] {
    expect parse("clearings A\ntrail A, B\nclearings{list}") fails :bad_line(
      3,
      :bad_name(:blank_or_separator),
    )
  }

  expect parse("clearings A\ntrail A, B\nclearings B\u{1b}") fails :bad_line(
    3,
    :bad_name(:control_character('\u{1b}')),
  )
  expect parse("trail A, B\nclearings A, Site #1, B") fails :bad_line(2, :bad_comment(:stray_hash))
}

test "of the listed clearings that are on no trail, the first is refused" {
  expect parse("speed 1\nclearings A, z, Y\ntrail A, B\nclearings Z, B") fails :listed_off_trail(
    2,
    "z",
  )
  expect parse("speed 1\nclearings A") fails :listed_off_trail(2, "A")
}

test "a map can have as many clearings as a word has bits" {
  full = "speed 1\ntrail " + List.filled_by(64, i => "c{i}").join(", ")
  expect parse(full).everywhere() == u64.max_value()
  expect parse(full + ", another") fails :bad_line(2, :too_many_clearings)

  list = "\nclearings another, " + List.filled_by(64, i => "c{i}").join(", ")
  expect parse(full + ", another" + list) fails :bad_line(2, :too_many_clearings)
  expect parse(full + list) fails :listed_off_trail(3, "another")
}

test "a damaged map is read or refused, without a panic" (position: u8, inserted: Text) {
  text = "speed 2\ntrail A, B, C # note\nlookout A: C, B\n" + each("", "clearings A, B, C\n")
  at = Int(position) % text.size
  park = parse("{text[..at]}{inserted}{text[at + 1..]}") catch _ { return }
  expect park.trails.all(ends => ends & ~park.everywhere() == 0)
}
