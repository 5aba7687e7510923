import ./map_file

fn rangers_needed(map: Str) -> Int? {
  :fewest(plan) = solve(map_file.parse(map), 1 << 28) else return none
  plan.ranger_count()
}

test "a line takes one ranger, and a ring takes two" {
  speed = each(1, 2, 100)
  expect rangers_needed("speed {speed}\ntrail A, B, C, D, E") == 1
  expect rangers_needed("speed {speed}\ntrail A, B, C, D, E, A") == 2
}

test "a faster pony can take more rangers" {
  fork = "trail A, Hub, B\ntrail Hub, C"
  expect rangers_needed("speed 0\n{fork}") == 1
  expect rangers_needed("speed 2\n{fork}") == 2
}

test "a lookout can save a ranger" {
  expect rangers_needed("speed 1\ntrail A, B, C, A\nlookout C: A, B") == 1
}

test "each separate piece of a map needs its own rangers" {
  expect rangers_needed("speed 1\ntrail A, B\ntrail C, D, E, C\ntrail F, G") == 4
}

test "with a trail between every two clearings, only one can be left empty" {
  expect rangers_needed("speed 1\ntrail A, B, C, D, E, A, C, E, B, D, A") == 4
}

test "however little memory there is, it never asks for too many rangers" {
  park = map_file.parse("speed 9\ntrail A, B, C, F, E, D, G, H, I, F\ntrail A, D\ntrail B, E, H")
  var undecided_counts = Set<Int>(), fewest_counts = Set<Int>()
  for bytes in 0..20_000 by 40 {
    match solve(park, bytes) {
      :fewest(plan) => fewest_counts.add(plan.ranger_count())
      :undecided(count) => undecided_counts.add(count)
    }
  }

  expect undecided_counts == Set.of([1, 2, 3]) and fewest_counts == Set.of([3])
}

test "a team that's over the limit isn't tried" {
  park = map_file.parse("speed 1\ntrail A, B, C, D, E, A")
  expect solve_up_to(park, 0, memory_bytes: 0) is none
  expect solve_up_to(park, 1, memory_bytes: 0) is some(:undecided(1))
  expect solve_up_to(park, 1, 1 << 28) is none
  expect solve_up_to(park, each(2, 3, 100), 1 << 28) is some(:fewest(plan))
    and plan.ranger_count() == 2
}
