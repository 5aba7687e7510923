// Where the rangers stand. They're interchangeable, so a Team doesn't say who is where.
import ./park { Clearing, Clearings, each_clearing, only }

// With the rangers lined up in order of their clearings, bit i of `sharing` says that ranger i is
// in the same clearing as the next one. So two words are enough for any team of up to 64.
pub data Team { occupied: Clearings, sharing: u64 }

pub inline fn Team.of(rangers: [Clearing]) -> Team {
  var occupied = u64(0), crowded = u64(0), sharing = u64(0)
  for clearing in rangers {
    crowded |= occupied & only(clearing)
    occupied |= only(clearing)
  }

  each_clearing(crowded, clearing => {
    first = rangers.count(other => other < clearing)
    last = rangers.count(other => other <= clearing) - 1
    sharing |= (u64(1) << last) - (u64(1) << first)
  })

  Team { occupied, sharing }
}

// Writes each ranger's clearing, in rising order.
pub fn Team.unpack(self, edit rangers: [Clearing]) {
  var left = @occupied
  for i in 0..rangers.size {
    rangers[i] = left.trailing_zeros()
    if (@sharing >> i) & 1 == 0 { left &= left - 1 }
  }
}

// Steps through every way to place the rangers, beginning with all of them in clearing 0. Returns
// false after the last.
pub fn next_placement(edit rangers: [Clearing], clearing_count: Int) -> Bool {
  ranger = rangers.find_last_where(clearing => clearing + 1 < clearing_count) else return false
  next = rangers[ranger] + 1
  rangers[ranger..].fill(next)
  true
}
