const plenty = Budget { bytes_left: 1 << 20 }

// Returns false if the mask is discarded.
fn Visited.offer(edit self, team: Team, shaded: Clearings, edit budget: Budget) -> Bool {
  if @covers(team, shaded) { return false }
  @make_room(1, edit budget)
  @add(team, shaded, replaces: true)
  true
}

test "a mask is discarded exactly when it contains an earlier one of its team" (
  states: List<(u8, u8)>,
) {
  var budget = plenty, earlier = List<(Team, Clearings)>()
  var visited = Visited.new(edit budget)
  for (pick, byte) in states {
    team = 1 + u64(pick % 6)
    mask = u64(byte).rotate_right(4)
    is_covered = earlier.any(((other, smaller)) => other == team and smaller | mask == mask)
    expect visited.covers(team, no_mask) == earlier.any(((other, _)) => other == team)
    expect visited.offer(team, mask, edit budget) == not is_covered
    earlier.push((team, mask))
  }
}

test "a smaller mask replaces those that contain it" {
  var budget = plenty
  var visited = Visited.new(edit budget)
  masks: List<Clearings> = [0b0111, 0b1100, 0b1011, 0b0011]
  for mask in masks { expect visited.offer(3, mask, edit budget) }
  expect masks.filter(mask => visited.has(3, mask)) == [0b1100, 0b0011]
}

test "a mask can be added beside those that contain it" {
  var budget = plenty
  var visited = Visited.new(edit budget)
  expect visited.offer(3, 0b11, edit budget)
  visited.add(3, 0b01, replaces: false)
  expect visited.has(3, 0b11) and visited.has(3, 0b01)
}

test "growing loses no mask, and every byte is paid for" {
  var budget = plenty
  var visited = Visited.new(edit budget)
  teams = List.filled_by(300, i => u64(i + 1))
  masks = List.filled_by(20, bit => u64(1) << bit)
  for mask in masks {
    for team in teams { expect visited.offer(team, mask, edit budget) }
  }

  expect teams.all(team => masks.all(mask => visited.has(team, mask)))
  expect visited.blocks.size <= visited.capacity
  expect plenty.bytes_left - budget.bytes_left == 4 * visited.chains.size + 64 * visited.capacity
}

test "a mask that there's no room for is a failure, and isn't discarded" {
  var budget = Budget { bytes_left: 100 }
  var visited = Visited.new(edit budget)
  expect visited.offer(3, 0b10, edit budget) fails OutOfMemory {}
}
