test "tickets leave by priority, and then in the order that they came" (steps: List<u8?>) {
  var queue = Queue.new(), budget = Budget { bytes_left: 1 << 20 }, waiting = List<(Int, Int)>()
  for time, step in steps {
    if step is some(priority) {
      queue.push(Ticket { id: StateId(time), is_first_visit: true }, priority, edit budget)
      waiting.push((priority, time))
    } else {
      waiting = waiting.sorted().reversed()
      expect queue.pop().map(((ticket, priority)) => (Int(priority), Int(ticket.id)))
        == waiting.pop()
    }
  }
}
