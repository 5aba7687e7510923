// The states that the search has yet to explore.
import ./memory { Budget }
import ./priority { Priority }
import ./states { StateId }

// On its first visit, a state may only have some of its turns tried.
pub data Ticket { id: StateId, is_first_visit: Bool }

// A Deque doubles when it's full, and for a moment holds both blocks.
const ticket_bytes = 3 * 8

pub type Queue { lines: List<Deque<Ticket>> = [], lowest: Priority = 0 }

pub fn Queue.new() -> Queue { Queue {} }

pub inline fn Queue.push(edit self, ticket: Ticket, priority: Priority, edit budget: Budget) {
  budget.spend(ticket_bytes)
  while @lines.size <= priority { @lines.push(Deque()) }
  @lines[priority].push_back(ticket)
  @lowest = min(@lowest, priority)
}

// Takes the ticket that has waited longest, of those with the lowest priority number.
pub inline fn Queue.pop(edit self) -> (Ticket, Priority)? {
  while @lowest < @lines.size {
    if @lines[@lowest].pop_front() is some(ticket) { return (ticket, @lowest) }
    @lowest += 1
  }

  none
}
