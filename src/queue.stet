// The states that the search has yet to explore.
import ./memory { Budget }
import ./priority { Priority }
import ./states { StateId }

// On its first visit, a state may only have some of its turns tried.
pub data Ticket { id: StateId, is_first_visit: Bool }

// A Deque doubles when it's full, and for a moment holds both blocks.
const ticket_bytes = 3 * 8

pub type Queue { lines: List<Deque<Ticket>> = [], lowest: Priority = 0 }
  claim every priority, line in @lines { priority >= @lowest or line.items().size == 0 }

pub spec fn Queue.has(self, ticket: Ticket) -> Bool {
  opaque

  any line in @lines { line.items().has(ticket) }
}

pub fn Queue.new() -> Queue { Queue {} }

pub inline fn Queue.push(edit self, ticket: Ticket, priority: Priority, edit budget: Budget) {
  claim if succeeds {
    @has(ticket) and every other: Ticket {
      if (old self).has(other) { @has(other) }
    }
  }

  budget.spend(ticket_bytes)
  while @lines.size <= priority {
    invariant (old @lines).size <= @lines.size and every i, line in @lines {
      if i < (old @lines).size {
        line.items() == (old @lines)[i].items()
      } else {
        line.items().size == 0
      }
    }

    @lines.push(Deque())
  }

  @lines[priority].push_back(ticket)
  @lowest = min(@lowest, priority)
  prove @lines[priority].items().has(ticket)
  prove every i, line in old @lines { line.items().is_prefix_of(@lines[i].items()) }
}

// Takes the ticket that has waited longest, of those with the lowest priority number.
pub inline fn Queue.pop(edit self) -> (Ticket, Priority)? {
  // A ticket only leaves by being returned, and none means that the queue is empty.
  claim every other: Ticket {
    if (old self).has(other) {
      result is some((ticket, _)) and (other == ticket or @has(other))
    }
  }

  claim if result is none {
    every other: Ticket { not @has(other) }
  }

  while @lowest < @lines.size {
    invariant @lines.size == (old @lines).size and every i, line in @lines {
      line.items() == (old @lines)[i].items() and (i >= @lowest or line.items().size == 0)
    }

    if @lines[@lowest].pop_front() is some(ticket) { return (ticket, @lowest) }
    @lowest += 1
  }

  none
}
