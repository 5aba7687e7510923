// Decides whether a right answer has the fewest rangers, which earns a gold star.
import ./marking { Marking }
import ./solver

// `undecided` has the number of rangers whose search ran out of memory. Any fewer are too few.
pub type Star = earned | missed(fewest: Int) | undecided(ranger_count: Int)

pub fn judge(marking: Marking, memory_bytes: Size) -> Star {
  require marking.is_caught(), marking.park.names.size > 0

  // The answer shows that its own team is enough, so only the smaller ones need a search.
  match solver.solve_up_to(marking.park, marking.ranger_count() - 1, memory_bytes) {
    none => :earned
    some(:fewest(plan)) => :missed(plan.ranger_count())
    some(:undecided(count)) => :undecided(count)
  }
}
