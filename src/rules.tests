import random
import ./map_file
import ./model { World }

// The clearings in these maps are 0, 1, 2 and so on, so clearing 0 is a mask's last digit.
fn after_move(map: Str, from: Clearing, to: Clearing, shaded: Clearings) -> Clearings {
  shaded_after(map_file.parse(map), [Move { from, to }], shaded)
}

test "the pony can't swap places with a ranger along a trail" {
  expect after_move("speed {each(1, 9)}\ntrail 0, 1", 0, 1, 0b10) == 0
}

test "the pony can slip in behind a ranger by another trail" {
  ring = "trail 0, 1, 2, 0"
  expect after_move("speed 1\n{ring}", 0, 1, 0b010) == 0b100
  expect after_move("speed 2\n{ring}", 0, 1, 0b010) == 0b101
}

test "the pony runs as far as its speed allows, or less" {
  line = "trail 0, 1, 2, 3, 4"
  expect after_move("speed 0\n{line}", 4, 4, 0b1) == 0b1
  expect after_move("speed 2\n{line}", 4, 4, 0b1) == 0b111
  expect after_move("speed {Int.max_value()}\n{line}", 4, 4, 0b1) == 0b1111
}

test "only a lookout who stays sees the pony run through" {
  map = "speed 2\ntrail 0, 1, 2, 3, 4\nlookout 4: 1"
  expect after_move(map, 4, 4, 0b1) == 0b001
  expect after_move(map, 3, 4, 0b1) == 0b101
}

test "a turn agrees with the model" (seed: u32) {
  var rng = random.new(seed)
  world = World.random(edit rng, each(6, 64))
  ponies = List.filled_by(1 + rng.below(4), _ => rng.below(world.size))
  var moves = List<Move>(), shaded = u64(0), expected = u64(0)
  for _ in 0..=rng.below(4) {
    from = rng.below(world.size)
    choices = world.choices(from)
    moves.push(Move { from, to: choices[rng.below(choices.size)] })
  }

  for pony in ponies { shaded |= only(pony) }
  for pony in world.survivors(ponies, moves.map(move => (Int(move.from), Int(move.to)))) {
    expected |= only(pony)
  }

  expect shaded_after(map_file.parse(world.map_text()), moves, shaded) == expected
}
