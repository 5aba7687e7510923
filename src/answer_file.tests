import random
import ./map_file
import ./model { World }

const sample =
  map_file.parse("speed 1\ntrail Gate, Miller's Pond, Ridge, Site\nlookout Gate: Ridge")

fn read_answer(text: Str) -> Answer { parse(sample, text) }

fn numbers(read: Answer) -> List<List<Int>> {
  read.rangers.map(stops => stops.map(stop => Int(stop)))
}

test "an answer is read just if each of its walks is along a trail" (seed: u32) {
  var rng = random.new(seed)
  world = World.random(edit rng, each(6, 64))
  park = map_file.parse(world.map_text())
  var rangers = world.random_answer(edit rng, max_rangers: 4, max_turns: 8)
  expect numbers(parse(park, model.answer_text(rangers))) == rangers

  index = rng.below(rangers.size)
  turn = rangers[index].size
  (from, to) = (rangers[index][turn - 1], rng.below(world.size))
  rangers[index].push(to)
  text = "# Ann's\n" + model.answer_text(rangers)
  longer = parse(park, text) catch error {
    expect not world.choices(from).has(to)
    expect error == :bad_line(index + 2, :no_trail(index + 1, turn, "{from}", "{to}"))
    return
  }

  expect world.choices(from).has(to) and numbers(longer) == rangers
}

test "the keyword, names, comments and line breaks are read as on a map" {
  end = each("\n", "\r\n", "\r", "\u{b}", "\u{c}", "\u{85}", "\u{2028}", "\u{2029}")
  text =
    "\u{feff}#1st{end} RANGER\tgate ,miller’s\u{a0} po\u{200b}nd # a, b{end} {end}ranger Site{end}"
  expect read_answer(text) == read_answer("ranger Gate, Miller's Pond\nranger Site")
  expect read_answer(text + "speed 1") fails :bad_line(5, :unknown_keyword)
}

test "an answer needs a ranger" {
  expect read_answer(each("", " \n\n", "# ranger Gate")) fails :no_rangers
}

test "a badly written line is refused" {
  expect read_answer(each("Gate, Gate", "rangers Gate", "ranger: Gate")) fails :bad_line(
    1,
    :unknown_keyword,
  )
  for list in ["", " Gate,", " Gate,, Gate", " 1: Gate", " # Gate"] {
    expect read_answer("ranger{list}") fails :bad_line(1, :bad_name(:blank_or_separator))
  }

  expect read_answer("ranger Gate\u{1b}") fails :bad_line(
    1,
    :bad_name(:control_character('\u{1b}')),
  )
  expect read_answer("ranger Site #1, Gate") fails :bad_line(1, :bad_comment(:stray_hash))
  expect read_answer("ranger Site # 1, Gate") fails :bad_line(1, :bad_comment(:numbered_comment))
}

test "the first mistake in reading order is reported, whatever its kind" {
  later = each(", Elm", ",", ", Gate, Site", ", Site #1", ", Site # 1", "\nranger Elm", "\nwalk")
  expect read_answer("ranger Gate, ridge{later}") fails :bad_line(
    1,
    :no_trail(1, 1, "Gate", "Ridge"),
  )
  expect read_answer("ranger old  OAK{later}") fails :bad_line(1, :unknown_name("old  OAK"))
  expect read_answer("ranger A:B{later}") fails :bad_line(1, :bad_name(:blank_or_separator))
  expect read_answer("trail Gate{later}") fails :bad_line(1, :unknown_keyword)
}

test "a name that a # cuts short isn't called unknown" {
  expect read_answer("ranger Gate, Loop #1") fails :bad_line(1, :bad_comment(:stray_hash))
}
