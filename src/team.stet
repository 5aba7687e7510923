// Where the rangers stand. They're interchangeable, so a Team doesn't say who is where.
import ./chase { Places }
import ./park { Clearing, Clearings, max_clearings }
import ./proofs/ordering { in_order, is_rising }

part proofs/team

// Each clearing has a prime, and a team is the product of its rangers' primes. So it can be built
// up a ranger at a time, in any order. If the products could overflow, which takes at least eight
// rangers, teams are counted off from 1 instead.
pub type Team = u64

// This is 2^64 divided by the golden ratio, as in Fibonacci hashing.
const hash_multiplier: u64 = 0x9e37_79b9_7f4a_7c15

// Only the high bits are well mixed, since each bit of a product depends on just the bits up to it.
// `shard_of` takes the very highest, and `chain_of` takes others from the high half.
pub inline fn hash_of(team: Team) -> u64 { team *% hash_multiplier }

// `key *% inverse` is key / value if that's a whole number, and otherwise above `max_quotient`.
type Prime { value: u64, inverse: u64, max_quotient: u64 }

const primes: List<Prime> = odd_primes(max_clearings)

pub type Numbering {
  pub readonly clearing_count: Size,
  pub readonly ranger_count: Size,
  pub readonly is_by_primes: Bool,
  // If not by primes, `teams_below[i][c]` counts the teams of i + 1 that fit below clearing c.
  teams_below: List<List<u64>>,
}
  claim @is_by_primes or is_count_table(@teams_below, @clearing_count, @ranger_count)

// The team that these rangers make.
pub spec fn Numbering.number(self, rangers: [Clearing]) -> Int {
  if @is_by_primes { product(rangers) } else { 1 + offset(in_order(rangers)) }
}

pub spec fn Numbering.fits(self, rangers: [Clearing]) -> Bool {
  rangers.size == @ranger_count and every here in rangers { here < @clearing_count }
}

pub fn Numbering.new(
  clearing_count: Size,
  ranger_count: Size,
  may_use_primes: Bool = true,
) -> Numbering {
  require 1 <= clearing_count <= max_clearings
  claim result.clearing_count == clearing_count and result.ranger_count == ranger_count

  is_by_primes =
    may_use_primes and primes[clearing_count - 1].value.checked_pow(ranger_count) is not none
  teams_below = if is_by_primes {
    List<List<u64>>()
  } else {
    count_table(clearing_count, ranger_count)
  }

  Numbering { clearing_count, ranger_count, is_by_primes, teams_below }
}

fn count_table(clearing_count: Size, ranger_count: Size) -> List<List<u64>> {
  require clearing_count > 0
  claim is_count_table(result, clearing_count, ranger_count)

  var table = List<List<u64>>(), row = List.filled(clearing_count, u64(1))
  row[0] = 0
  for i in 0..ranger_count {
    for clearing in 1..clearing_count {
      invariant row.size == clearing_count and every c in 0..clearing_count {
        row[c] == teams_below(if c < clearing { i } else { i - 1 }, c)
      }

      row[clearing] += row[clearing - 1]
    }

    table.push(row)
  }

  table
}

pub inline fn prime_of(clearing: Clearing) -> u64 {
  claim result == prime(clearing)

  primes[clearing].value
}

pub inline fn Numbering.team_of(self, rangers: [Clearing]) -> Team {
  claim result == @number(rangers)

  @team_at(rangers, here => here)
}

pub inline fn Numbering.team_at<T: Plain>(self, rangers: [T], place: fn(T) -> Clearing) -> Team {
  claim result == @number(rangers.map(place))

  if not @is_by_primes { return @count_off(rangers.map(place)) }
  var team = u64(1)
  for ranger in rangers { team *= prime_of(place(ranger)) }

  team
}

// These are the team's rangers. So no two placements share a team.
pub spec fn Numbering.is_unpacked(self, team: Team, rangers: [Clearing]) -> Bool {
  opaque

  every placed: Places {
    if @fits(placed.rangers) and @number(placed.rangers) == team {
      is_rising(rangers) and is_permutation(placed.rangers, rangers)
    }
  }
}

// Writes each ranger's clearing, in rising order. None of them may be shaded.
pub fn Numbering.unpack(self, team: Team, shaded: Clearings, edit rangers: [Clearing]) {
  require rangers.size == @ranger_count
  claim @is_unpacked(team, rangers)

  if @is_by_primes {
    unpack_primes(team, shaded, edit rangers)
  } else {
    @unpack_counted(team, edit rangers)
  }
}

inline fn unpack_primes(team: Team, shaded: Clearings, edit rangers: [Clearing]) {
  claim is_rising(rangers)
  claim every placed: Places {
    if placed.rangers.size == rangers.size and product(placed.rangers) == team {
      is_permutation(placed.rangers, rangers)
    }
  }

  var left = team, candidates = ~shaded
  for i in 0..rangers.size {
    invariant product(rangers[..i]) * left == team and is_rising(rangers[..i])
    invariant every j in 0..i { rangers[j] <= candidates.trailing_zeros() }

    rangers[i] = take_factor(edit left, edit candidates)
  }

  prove every placed: Places {
    if placed.rangers.size == rangers.size and product(placed.rangers) == team {
      is_permutation(placed.rangers, rangers)
    }
  } by {
    factors_are_unique(placed.rangers, rangers, left)
  }
}

// Divides by the prime of the first candidate that goes evenly, and drops the candidates before it.
inline fn take_factor(edit left: u64, edit candidates: Clearings) -> Clearing {
  claim left * prime(result) == old left
  claim result == candidates.trailing_zeros() and result >= (old candidates).trailing_zeros()

  loop {
    clearing: Clearing = candidates.trailing_zeros()
    quotient = left *% primes[clearing].inverse
    if quotient <= primes[clearing].max_quotient {
      proof inverse_divides(left, clearing)
      left = quotient
      return clearing
    }

    candidates &= candidates - 1
  }
}

fn Numbering.count_off(self, rangers: [Clearing]) -> Team {
  require not @is_by_primes
  claim result == @number(rangers)

  var team = u64(1)
  sorted = rangers.sorted()
  proof ordering.only_one_order(sorted, in_order(rangers))
  for i, clearing in sorted {
    invariant team == 1 + offset(sorted[..i])

    team += @teams_below[i][clearing]
  }

  team
}

fn Numbering.unpack_counted(self, team: Team, edit rangers: [Clearing]) {
  require not @is_by_primes
  claim every placed: Places {
    if rangers.size == @ranger_count and @fits(placed.rangers) and @number(placed.rangers) == team {
      rangers == in_order(placed.rangers)
    }
  }

  var left = team - 1
  for i in reverse 0..@ranger_count {
    invariant every placed: Places {
      if rangers.size == @ranger_count
          and @fits(placed.rangers)
          and @number(placed.rangers) == team {
        left == offset(in_order(placed.rangers)[..i])
          and every j in i..rangers.size { rangers[j] == in_order(placed.rangers)[j] }
      }
    }

    row = @teams_below[i]
    found = row.partition_point(below => below <= left) - 1
    prove every placed: Places {
      if @fits(placed.rangers) and left == offset(in_order(placed.rangers)[..i + 1]) {
        found == in_order(placed.rangers)[i]
          and left - row[found] == offset(in_order(placed.rangers)[..i])
      }
    } by {
      last_ranger_is_found(in_order(placed.rangers), i, row, found)
    }

    rangers[i] = found
    left -= row[found]
  }
}

fn odd_primes(count: Size) -> List<Prime> {
  var found = List<Prime>(), value = u64(1)
  while found.size < count {
    value += 2
    if found.any(smaller => value % smaller.value == 0) { continue }

    // Each of Newton's steps doubles the number of correct bits, from three.
    var inverse = value
    for _ in 0..5 { inverse = inverse *% (2 -% value *% inverse) }
    found.push(Prime { value, inverse, max_quotient: u64.max_value() / value })
  }

  found
}

// Steps through every way to place the rangers, beginning with all of them in clearing 0. Returns
// false after the last.
pub fn next_placement(edit rangers: [Clearing], clearing_count: Int) -> Bool {
  claim every placed: Places {
    if is_to_come(old rangers, placed.rangers, clearing_count) and placed.rangers != old rangers {
      result and is_to_come(rangers, placed.rangers, clearing_count)
    }
  }

  claim if every here in old rangers { here < clearing_count } {
    every here in rangers { here < clearing_count }
  }

  ranger = rangers.find_last_where(clearing => clearing + 1 < clearing_count) else {
    prove every placed: Places {
      if is_to_come(rangers, placed.rangers, clearing_count) { placed.rangers == rangers }
    } by {
      higher_clearing_comes_first(rangers, placed.rangers, clearing_count, rangers.size)
    }

    return false
  }

  next = rangers[ranger] + 1
  rangers[ranger..].fill(next)

  true
}

// The placement is in rising order, and isn't before `current` in the dictionary's order.
pub spec fn is_to_come(current: [Clearing], placement: [Clearing], clearing_count: Int) -> Bool {
  placement.size == current.size and is_rising(placement) and every i in 0..current.size {
    placement[i] < clearing_count
      and if agree_before(current, placement, i) { placement[i] >= current[i] }
  }
}
