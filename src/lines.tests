import random
import ./answer_file
import ./map_file { expect_world, parse, refusal, site_names, with_list }
import ./model { World }
import ./typing { allowed_with, invisible_characters, line_breaks, retype }

test "every line is read and counted, whatever ends it and whatever its comment" (seed: u32) {
  var rng = random.new(seed)
  world = World.random(edit rng, 6)
  var text = "", line_count = 0
  for line in world.map_lines(i => "{i}") {
    forms: List<List<Text>> = [[line], ["{line} # trail 0, X"], ["# speed 9", line], [line, " "]]
    for written in forms[rng.below(forms.size)] {
      text.add(written + line_breaks[rng.below(line_breaks.size)])
      line_count += 1
    }
  }

  expect_world(parse(text), world)
  expect parse(text + "path") fails :bad_line(line_count + 1, :unknown_keyword)
}

// Types any kind of space after each line's keyword, and begins some lines as a file may begin.
fn respace(edit rng: random.Rng, lines: [Text], spaces: [Char]) -> Text {
  var typed = ""
  for line in lines {
    (keyword, some(rest)) = line.cut(' ') else panic("a space follows the keyword")
    typed.add("\u{feff}".repeat(rng.below(3)) + keyword)
    for _ in 0..=rng.below(2) { typed.push_char(spaces[rng.below(spaces.size)]) }
    typed.add(rest + line_breaks[rng.below(line_breaks.size)])
  }

  typed
}

test "no space after a keyword or byte order mark changes a map or an answer" (seed: u32) {
  var rng = random.new(seed)
  world = World.random(edit rng, 6)
  spaces = allowed_with("White_Space") + ['\t']
  names = site_names(world.size)
  lines = with_list(edit rng, world.map_lines(i => names[i]) + ["# a comment", " "], names)
  park = parse(lines.join("\n"))
  expect parse(respace(edit rng, lines, spaces)) == park

  rangers = names.map(name => "ranger {name}") + ["# a comment", " "]
  expect answer_file.parse(park, respace(edit rng, rangers, spaces))
    == answer_file.parse(park, rangers.join("\n"))
}

test "a comment is a whole line, or follows a # that stands apart" {
  plain = "speed 1\ntrail A, B"
  for comment in ["\n#note", "\n  #1, C", " # Site #1, C", "\t#\tnote", " ## note", " #"] {
    expect parse(plain + comment) == parse(plain)
  }

  for unclear in [" #note", "# note", "#"] {
    expect parse(plain + unclear) fails :bad_line(2, :bad_comment(:stray_hash))
  }
}

test "a comment doesn't swallow the next line" {
  ring = parse("speed 1\ntrail A, B, C, A")
  expect parse("speed 1\ntrail A, B, C # north side\u{2028}trail C, A\n") == ring
  expect parse("# A ring\rspeed 1\rtrail A, B, C, A\r") == ring
}

test "a name with a # is refused, and isn't cut short" {
  expect parse("speed 1\ntrail Gate, Pond, Site #1, Site #2, Gate") fails :bad_line(
    2,
    :bad_comment(:stray_hash),
  )
  expect parse("speed 2\ntrail Gate, Site #1\ntrail Gate, Site #2") fails :bad_line(
    2,
    :bad_comment(:stray_hash),
  )
}

test "a comment is refused just if it begins with a digit and follows a name" (seed: u32) {
  var rng = random.new(seed)
  world = World.random(edit rng, 6)
  names = site_names(world.size)
  lines = with_list(edit rng, world.map_lines(i => names[i]) + [""], names)
  spaces = allowed_with("White_Space") + ['\t']
  invisibles = invisible_characters()
  for index, line in lines {
    has_names = not line.is_empty() and not line.starts_with("speed")
    for first in "0123456789/:Aa-(#½٣".chars {
      var commented = copy lines
      commented[index] += " # " + retype(edit rng, "{first}1, Site 0", spaces, invisibles)
      if has_names and first is '0'..='9' {
        message = refusal(commented) else "accepted"
        expect message.starts_with("line {index + 1}: a # before a number")
      } else {
        expect_world(parse(commented.join("\n")), world)
      }
    }
  }
}
