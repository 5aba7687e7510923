// Why a team's number tells just where its rangers are.
part of team

pub spec fn prime(clearing: Clearing) -> Int {
  opaque

  claim result > 1

  proof primes_are_sound()

  primes[clearing].value
}

pub spec fn product(rangers: [Clearing]) -> Int {
  claim result >= 1
  decreases rangers.size

  last = rangers.last() else return 1
  product(rangers[..rangers.size - 1]) * prime(last)
}

// The build checks the table. Each prime has an inverse modulo every other, so it doesn't divide a
// product of them.
const has_sound_primes: Bool = primes.size == max_clearings and primes.all(is_sound)
const reciprocals: List<List<Int>> = primes.map(p => primes.map(q => reciprocal(q.value, p.value)))
const has_coprime_primes: Bool = are_coprime()

fn is_sound(p: Prime) -> Bool {
  p.value > 1 and p.value *% p.inverse == 1 and p.max_quotient == u64.max_value() / p.value
}

fn reciprocal(value: u64, modulus: u64) -> Int {
  for found in 1..Int(modulus) {
    if found * Int(value) % Int(modulus) == 1 { return found }
  }

  0
}

fn are_coprime() -> Bool {
  every a in 0..max_clearings {
    every b in 0..max_clearings {
      a == b or reciprocals[a][b] * Int(primes[b].value) % Int(primes[a].value) == 1
    }
  }
}

proof fn primes_are_sound() {
  claim primes.size == max_clearings and every c in 0..max_clearings { is_sound(primes[c]) }

  prove has_sound_primes
}

proof fn inverse_divides(value: u64, clearing: Clearing) {
  claim primes.size == max_clearings
  claim if value *% primes[clearing].inverse <= primes[clearing].max_quotient {
    (value *% primes[clearing].inverse) * prime(clearing) == value
  }

  primes_are_sound()
  exact_quotient(value, primes[clearing].value, primes[clearing].inverse)
}

proof fn exact_quotient(value: u64, divisor: u64, inverse: u64) {
  require divisor > 0, divisor *% inverse == 1
  claim if value *% inverse <= u64.max_value() / divisor { (value *% inverse) * divisor == value }
}

proof fn other_prime_is_no_help(a: Clearing, b: Clearing, rest: Int) {
  require a != b, rest > 0, (rest * prime(b)) % prime(a) == 0
  claim rest % prime(a) == 0

  euclid(prime(a), prime(b), reciprocal_of(a, b), rest)
}

spec fn reciprocal_of(a: Clearing, b: Clearing) -> Int {
  opaque

  claim a == b or (result * prime(b)) % prime(a) == 1

  proof primes_are_sound()
  prove has_coprime_primes
  proof unfold prime(a)
  proof unfold prime(b)

  reciprocals[a][b]
}

proof fn euclid(p: Int, q: Int, inverse: Int, rest: Int) {
  require p > 1, q > 0, rest > 0, (inverse * q) % p == 1, (rest * q) % p == 0
  claim rest % p == 0
}

proof fn factor_is_a_ranger(rangers: [Clearing], clearing: Clearing) {
  require product(rangers) % prime(clearing) == 0
  claim rangers.has(clearing)
  decreases rangers.size

  if rangers.last() is some(last) and last != clearing {
    other_prime_is_no_help(clearing, last, product(rangers[..rangers.size - 1]))
    factor_is_a_ranger(rangers[..rangers.size - 1], clearing)
  }
}

pub proof fn product_of_join(a: [Clearing], b: [Clearing]) {
  claim product(a + b) == product(a) * product(b)
  decreases b.size

  if b.size > 0 { product_of_join(a, b[..b.size - 1]) }
}

pub proof fn product_without(rangers: [Clearing], at: Int) {
  require 0 <= at < rangers.size
  claim product(rangers) == product(rangers.without(at)) * prime(rangers[at])
  claim is_permutation(rangers, rangers.without(at) + [rangers[at]])

  prove rangers == rangers[..at] + [rangers[at]] + rangers[at + 1..]

  product_of_join(rangers[..at] + [rangers[at]], rangers[at + 1..])
  product_of_join(rangers[..at], [rangers[at]])
  product_of_join(rangers[..at], rangers[at + 1..])
}

proof fn factors_are_unique(rangers: [Clearing], found: [Clearing], left: Int) {
  require rangers.size == found.size, product(found) * left == product(rangers)
  claim is_permutation(rangers, found)
  decreases found.size

  if found.size == 0 { return }
  (earlier, last) = (found[..found.size - 1], found[found.size - 1])
  prove product(rangers) == (product(earlier) * left) * prime(last)
  factor_is_a_ranger(rangers, last)
  at = rangers.find_where(here => here == last) else 0
  product_without(rangers, at)
  factors_are_unique(rangers.without(at), earlier, left)
}

proof fn product_ignores_order(a: [Clearing], b: [Clearing]) {
  require is_permutation(a, b)
  claim product(a) == product(b)
  decreases b.size

  if b.size == 0 { return }
  (earlier, last) = (b[..b.size - 1], b[b.size - 1])
  at = a.find_where(here => here == last) else 0
  product_without(a, at)
  product_ignores_order(a.without(at), earlier)
}

pub proof fn order_is_ignored(numbering: Numbering, a: [Clearing], b: [Clearing]) {
  require is_permutation(a, b)
  claim numbering.number(a) == numbering.number(b) and numbering.fits(a) == numbering.fits(b)

  product_ignores_order(a, b)
  ordering.only_one_order(in_order(a), in_order(b))
}

// The number of teams of `ranger + 1` that fit below a clearing.
spec fn teams_below(ranger: Int, clearing: Int) -> Int {
  claim result >= 0
  decreases (ranger + 1, clearing)

  if clearing <= 0 { return 0 }
  if ranger < 0 {
    1
  } else {
    teams_below(ranger, clearing - 1) + teams_below(ranger - 1, clearing)
  }
}

// How many teams come before this one, whose rangers are in rising order.
spec fn offset(rangers: [Clearing]) -> Int {
  claim result >= 0
  decreases rangers.size

  last = rangers.last() else return 0
  offset(rangers[..rangers.size - 1]) + teams_below(rangers.size - 1, last)
}

spec fn is_count_row(row: [u64], clearing_count: Int, ranger: Int) -> Bool {
  row.size == clearing_count and every c in 0..clearing_count { row[c] == teams_below(ranger, c) }
}

spec fn is_count_table(table: [List<u64>], clearing_count: Int, ranger_count: Int) -> Bool {
  table.size == ranger_count and every i, row in table { is_count_row(row, clearing_count, i) }
}

proof fn more_teams_fit_higher(ranger: Int, low: Int, high: Int) {
  require low <= high
  claim teams_below(ranger, low) <= teams_below(ranger, high)
  decreases high - low

  if low < high { more_teams_fit_higher(ranger, low, high - 1) }
}

proof fn offset_is_below(rangers: [Clearing], limit: Int) {
  require is_rising(rangers), limit > 0, every here in rangers { here < limit }
  claim offset(rangers) < teams_below(rangers.size - 1, limit)
  decreases rangers.size

  if rangers.last() is some(last) {
    offset_is_below(rangers[..rangers.size - 1], last + 1)
    more_teams_fit_higher(rangers.size - 1, last + 1, limit)
  }
}

proof fn last_ranger_is_found(rangers: [Clearing], i: Int, row: [u64], found: Int) {
  require is_rising(rangers),
    0 <= i < rangers.size,
    rangers[i] < row.size,
    is_count_row(row, row.size, i)
  require -1 <= found < row.size
  require found < 0 or row[found] <= offset(rangers[..i + 1])
  require found + 1 == row.size or row[found + 1] > offset(rangers[..i + 1])
  claim found == rangers[i] and offset(rangers[..i + 1]) - row[found] == offset(rangers[..i])

  offset_is_below(rangers[..i + 1], rangers[i] + 1)
  if found > rangers[i] { more_teams_fit_higher(i, rangers[i] + 1, found) }
  if found < rangers[i] { more_teams_fit_higher(i, found + 1, rangers[i]) }
}

spec fn agree_before(a: [Clearing], b: [Clearing], end: Int) -> Bool {
  end <= min(a.size, b.size) and every i in 0..end { a[i] == b[i] }
}

proof fn higher_clearing_comes_first(
  current: [Clearing],
  placement: [Clearing],
  clearing_count: Int,
  end: Int,
) {
  require is_to_come(current, placement, clearing_count), 0 <= end <= current.size
  claim agree_before(current, placement, end) or any i in 0..end {
    placement[i] > current[i] and current[i] + 1 < clearing_count
  }

  decreases end

  if end > 0 {
    higher_clearing_comes_first(current, placement, clearing_count, end - 1)
  }
}
