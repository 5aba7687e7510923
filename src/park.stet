// A park's trail map, with each set of clearings held in one word.

pub const max_clearings = 64

pub type Clearing = Int where 0 <= it < max_clearings

// A set of clearings, in which clearing c is bit c.
pub type Clearings = u64

pub type Speed = Int where it >= 0

pub data Park {
  names: List<Text>,
  trails: [Clearings; max_clearings],  // where the trails from each clearing lead
  sights: [Clearings; max_clearings],  // where the sight lines from each clearing lead
  speed: Speed,                        // the most trails that the pony can run in a turn
} where names.size <= max_clearings

pub inline fn only(clearing: Clearing) -> Clearings {
  claim every c in 0..max_clearings { has_bit(result, c) == (c == clearing) } by bits

  u64(1) << clearing
}

pub inline fn has(clearings: Clearings, clearing: Clearing) -> Bool {
  claim result == has_bit(clearings, clearing)

  (clearings >> clearing) & 1 == 1
}

pub inline fn union(a: Clearings, b: Clearings) -> Clearings {
  claim every c in 0..max_clearings {
    has_bit(result, c) == (has_bit(a, c) or has_bit(b, c))
  } by bits

  a | b
}

pub inline fn without(a: Clearings, b: Clearings) -> Clearings {
  claim every c in 0..max_clearings {
    has_bit(result, c) == (has_bit(a, c) and not has_bit(b, c))
  } by bits

  a & ~b
}

// Visits the clearings in rising order.
pub inline fn each_clearing(clearings: Clearings, visit: fn(Clearing)) {
  var left = clearings
  while left != 0 {
    visit(left.trailing_zeros())
    left &= left - 1
  }
}

pub fn Park.everywhere(self) -> Clearings {
  claim every c in 0..max_clearings { has_bit(result, c) == (c < @names.size) }

  lowest_bits(@names.size)
}

// What a ranger can see from a clearing, which includes the clearing itself.
pub inline fn Park.view(self, from: Clearing) -> Clearings {
  claim every c in 0..max_clearings {
    has_bit(result, c) == (c == from or has_bit(@sights[from], c))
  }

  union(only(from), @sights[from])
}

fn lowest_bits(count: Int) -> u64 {
  require 0 <= count <= 64
  claim every bit in 0..64 { has_bit(result, bit) == (bit < count) } by bits

  if count == 64 { u64.max_value() } else { (u64(1) << count) - 1 }
}
