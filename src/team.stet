// Where the rangers stand. They're interchangeable, so a Team doesn't say who is where.
import ./park { Clearing, Clearings, each_clearing, max_clearings }

// Each clearing has a prime, and a team is the product of its rangers' primes. So it can be built
// up a ranger at a time, in any order. If the products could overflow, which takes at least eight
// rangers, teams are counted off from 1 instead.
pub type Team = u64

// `key *% inverse` is key / value if that's a whole number, and otherwise above `max_quotient`.
type Prime { value: u64, inverse: u64, max_quotient: u64 }

const primes: List<Prime> = odd_primes(max_clearings)

pub type Numbering {
  pub readonly ranger_count: Size,
  pub readonly is_by_primes: Bool,
  // If not by primes, `teams_below[i][c]` counts the teams of i + 1 that fit below clearing c.
  teams_below: List<List<u64>>,
}

pub fn Numbering.new(
  clearing_count: Size,
  ranger_count: Size,
  may_use_primes: Bool = true,
) -> Numbering {
  require 1 <= clearing_count <= max_clearings

  if may_use_primes and primes[clearing_count - 1].value.checked_pow(ranger_count) is not none {
    return Numbering { ranger_count, is_by_primes: true, teams_below: [] }
  }

  var teams_below = List<List<u64>>(), row = List.filled(clearing_count, u64(1))
  row[0] = 0
  for _ in 0..ranger_count {
    for clearing in 1..clearing_count { row[clearing] += row[clearing - 1] }
    teams_below.push(row)
  }

  Numbering { ranger_count, is_by_primes: false, teams_below }
}

pub inline fn prime_of(clearing: Clearing) -> u64 { primes[clearing].value }

pub inline fn Numbering.team_of(self, rangers: [Clearing]) -> Team {
  @team_at(rangers, here => here)
}

pub inline fn Numbering.team_at<T: Plain>(self, rangers: [T], place: fn(T) -> Clearing) -> Team {
  if not @is_by_primes { return @count_off(rangers.map(place)) }
  var team = u64(1)
  for ranger in rangers { team *= prime_of(place(ranger)) }
  team
}

// Writes each ranger's clearing, in rising order. None of them may be shaded.
pub fn Numbering.unpack(self, team: Team, shaded: Clearings, edit rangers: [Clearing]) {
  if not @is_by_primes { return @unpack_counted(team, edit rangers) }
  var left = team, candidates = ~shaded
  for edit ranger in rangers {
    loop {
      ranger = candidates.trailing_zeros()
      quotient = left *% primes[ranger].inverse
      if quotient <= primes[ranger].max_quotient {
        left = quotient
        break
      }

      candidates &= candidates - 1
    }
  }
}

fn Numbering.count_off(self, rangers: [Clearing]) -> Team {
  var team = u64(1)
  for i, clearing in rangers.sorted() { team += @teams_below[i][clearing] }
  team
}

fn Numbering.unpack_counted(self, team: Team, edit rangers: [Clearing]) {
  var left = team - 1
  for i, row in reverse @teams_below {
    rangers[i] = row.partition_point(below => below <= left) - 1
    left -= row[rangers[i]]
  }
}

fn odd_primes(count: Size) -> List<Prime> {
  var found = List<Prime>(), value = u64(1)
  while found.size < count {
    value += 2
    if found.any(smaller => value % smaller.value == 0) { continue }

    // Each of Newton's steps doubles the number of correct bits, from three.
    var inverse = value
    for _ in 0..5 { inverse = inverse *% (2 -% value *% inverse) }
    found.push(Prime { value, inverse, max_quotient: u64.max_value() / value })
  }

  found
}

// Steps through every way to place the rangers, beginning with all of them in clearing 0. Returns
// false after the last.
pub fn next_placement(edit rangers: [Clearing], clearing_count: Int) -> Bool {
  ranger = rangers.find_last_where(clearing => clearing + 1 < clearing_count) else return false
  next = rangers[ranger] + 1
  rangers[ranger..].fill(next)
  true
}
