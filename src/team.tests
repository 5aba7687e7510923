fn round_trip(numbering: Numbering, rangers: [Clearing]) -> List<Clearing> {
  var unpacked: List<Clearing> = List.filled(rangers.size, 0)
  numbering.unpack(numbering.team_of(rangers), 0, edit unpacked)
  unpacked
}

test "a team keeps the rangers' clearings, and forgets their order" (picks: List<u8>) {
  var rangers = List<Clearing>()
  for pick in picks.first_items(each(7, 20)) { rangers.push(Int(pick) % 8 * 9) }
  numbering = Numbering.new(64, rangers.size)
  expect round_trip(numbering, rangers) == rangers.sorted()
  expect numbering.team_of(rangers) == numbering.team_of(rangers.sorted())
}

test "the largest teams fit" {
  (clearing_count, ranger_count) = each((64, 7), (64, 8), (64, 20), (32, 32))
  numbering = Numbering.new(clearing_count, ranger_count)
  expect numbering.is_by_primes == (ranger_count == 7)

  together: List<Clearing> = List.filled(ranger_count, clearing_count - 1)
  var apart = List<Clearing>()
  for clearing in clearing_count - ranger_count..clearing_count { apart.push(clearing) }
  expect round_trip(numbering, together) == together and round_trip(numbering, apart) == apart
}

test "each placement comes up once" {
  (ranger_count, team_count) = each((3, 56), (16, 20_349))
  numbering = Numbering.new(6, ranger_count)
  var rangers: List<Clearing> = List.filled(ranger_count, 0)
  var teams = Set.of([numbering.team_of(rangers)])
  while next_placement(edit rangers, 6) { expect teams.add(numbering.team_of(rangers)) }
  expect teams.size == team_count and rangers.all(clearing => clearing == 5)
}
