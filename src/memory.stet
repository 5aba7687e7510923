// The search pays for its tables before it allocates them, so that it can say what it has and
// hasn't shown when memory runs out.

pub data OutOfMemory {}

pub data Budget { bytes_left: Int } where bytes_left >= 0

pub fn Budget.spend(edit self, bytes: Size) {
  claim fails == (bytes > old @bytes_left)
  claim if succeeds { @bytes_left == old @bytes_left - bytes }

  if bytes > @bytes_left { fail OutOfMemory {} }
  @bytes_left -= bytes
}

pub fn Budget.refund(edit self, bytes: Size) { @bytes_left += bytes }

// Makes sure that a list has room for `more` items. `capacity` is how many have been paid for.
pub inline fn Budget.make_room<T: Plain>(
  edit self,
  edit items: List<T>,
  edit capacity: Size,
  more: Size,
  item_bytes: Size,
) {
  needed = items.size + more
  if needed <= capacity { return }
  larger = needed + needed / 2

  // The old block and the new one may both be held while the items move.
  @spend(larger * item_bytes)
  items.reserve_exact(larger - items.size)
  @refund(capacity * item_bytes)
  capacity = larger
}
