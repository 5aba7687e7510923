test "a mask is discarded exactly when it contains an earlier one of its team" (
  states: List<(u8, u8)>,
) {
  var budget = Budget { bytes_left: 1 << 20 }, earlier = List<(Team, Clearings)>()
  var visited = Visited.new(edit budget)
  for (pick, byte) in states {
    team = Team { occupied: 1 + u64(pick % 2), sharing: u64(pick % 3) }
    mask = u64(byte).rotate_right(4)
    is_covered = earlier.any(((other, smaller)) => other == team and smaller | mask == mask)
    expect visited.add(team, mask, edit budget) == not is_covered
    earlier.push((team, mask))
  }
}

test "a smaller mask replaces those that contain it" {
  var budget = Budget { bytes_left: 1 << 20 }
  var visited = Visited.new(edit budget)
  team = Team.of([3])
  for mask in [0b0111, 0b1100, 0b1011, 0b0011] { expect visited.add(team, u64(mask), edit budget) }
  expect visited.masks_of(team) == [0b1100, 0b0011]
}

test "growing loses no mask, and every byte is paid for" {
  var budget = Budget { bytes_left: 1 << 20 }
  var visited = Visited.new(edit budget)
  teams = List.filled_by(300, i => Team { occupied: u64(i + 1), sharing: 0 })
  masks = List.filled_by(20, bit => u64(1) << bit)
  for mask in masks {
    for team in teams { expect visited.add(team, mask, edit budget) }
  }

  expect teams.all(team => visited.masks_of(team) == masks)
  expect visited.masks.size <= visited.masks_capacity
  expect (1 << 20) - budget.bytes_left == 32 * visited.slots.size + 8 * visited.masks_capacity
}

test "a mask that there's no room for is a failure, and isn't discarded" {
  var budget = Budget { bytes_left: 32 * initial_slots }
  var visited = Visited.new(edit budget)
  expect visited.add(Team.of([0]), 0b10, edit budget) fails OutOfMemory {}
}
