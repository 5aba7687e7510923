// Sorting, for proofs about lists whose order doesn't matter.
import ../park { Clearing }

pub spec fn is_rising(rangers: [Clearing]) -> Bool {
  every j in 0..rangers.size {
    every i in 0..j { rangers[i] <= rangers[j] }
  }
}

pub spec fn is_rising_by<T: Exact>(items: [T], key: fn(T) -> Int) -> Bool {
  every j in 0..items.size {
    every i in 0..j { key(items[i]) <= key(items[j]) }
  }
}

pub spec fn in_order_by<T: Exact>(items: [T], key: fn(T) -> Int) -> [T] {
  opaque

  claim is_permutation(result, items) and result.size == items.size
  claim is_rising_by(result, key)
  decreases items.size

  last = items.last() else return []
  earlier = in_order_by(items[..items.size - 1], key)
  at = earlier.find_where(item => key(item) > key(last)) else earlier.size
  prove items == items[..items.size - 1] + [last]
  proof inserting_is_appending(earlier, at, last)
  earlier[..at] + [last] + earlier[at..]
}

proof fn inserting_is_appending<T: Exact>(items: [T], at: Int, item: T) {
  require 0 <= at <= items.size
  claim is_permutation(items[..at] + [item] + items[at..], items + [item])
}

pub spec fn in_order(rangers: [Clearing]) -> [Clearing] {
  opaque

  claim is_permutation(result, rangers) and result.size == rangers.size and is_rising(result)

  in_order_by(rangers, here => here)
}

pub proof fn only_one_order(a: [Clearing], b: [Clearing]) {
  require is_permutation(a, b), is_rising(a), is_rising(b)
  claim a == b

  permutation_sorted(a, b, (x, y) => x < y)
}
