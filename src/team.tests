fn round_trip(rangers: [Clearing]) -> List<Clearing> {
  var unpacked: List<Clearing> = List.filled(rangers.size, 0)
  Team.of(rangers).unpack(edit unpacked)
  unpacked
}

test "a team keeps the rangers' clearings, and forgets their order" (picks: List<u8>) {
  var rangers = List<Clearing>()
  for pick in picks.first_items(64) { rangers.push(Int(pick) % 8 * 9) }
  expect round_trip(rangers) == rangers.sorted()
  expect Team.of(rangers) == Team.of(rangers.sorted())
}

test "the largest teams fit" {
  together: List<Clearing> = List.filled(64, 63)
  var apart = List<Clearing>()
  for clearing in 0..64 { apart.push(clearing) }
  expect round_trip(together) == together and round_trip(apart) == apart
}

test "each placement comes up once" {
  var rangers: List<Clearing> = [0, 0, 0]
  var teams = Set.of([Team.of(rangers)])
  while next_placement(edit rangers, 6) { expect teams.add(Team.of(rangers)) }
  expect teams.size == 56 and rangers == [5, 5, 5]
}
