test "the shortest way out is joined to a way back that has no shading in common with it" {
  var states = States.new(), budget = Budget { bytes_left: 1 << 20 }
  for state in [
    State { team: 3, shaded: 0b1110 },
    State { team: 5, shaded: 0b1100, parent: 0 },
    State { team: 7, shaded: 0b0111 },
    State { team: 9, shaded: 0b0111, parent: 2 },
    State { team: 5, shaded: 0b0001, parent: 3 },
    State { team: 5, shaded: 0b0011, parent: 2 },
  ] {
    _ = states.add(state, edit budget)
  }

  expect states.shortest_itinerary([9]) is none
  expect states.shortest_itinerary([9, 5]) == [
    Waypoint { team: 7, shaded: 0b0111 },
    Waypoint { team: 5, shaded: 0b0011 },
    Waypoint { team: 3, shaded: ~u64(0b1110) },
  ]
}
