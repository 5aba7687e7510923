test "states leave by priority, and then in the order that they came" (steps: List<Priority?>) {
  var states = States.new(), budget = Budget { bytes_left: 1 << 20 }, waiting = List<(Int, Int)>()
  for time, step in steps {
    if step is some(priority) {
      states.enqueue(State { team: 1, shaded: u64(time) }, priority, edit budget)
      waiting.push((priority, time))
    } else {
      waiting = waiting.sorted().reversed()
      expect states.dequeue().map(origin => Int(origin.shaded)) == waiting.pop().map(next => next.1)
    }
  }
}
