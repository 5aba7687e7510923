// Decides whether a right answer has the fewest rangers, which earns a gold star.
import ./marking { Marking }
import ./memory { OutOfMemory }
import ./plan { catching_team_is_enough, is_fewest, is_too_few }
import ./search { find_plan, shorten }
import ./solver

// `undecided` has the number of rangers whose search ran out of memory. Any fewer are too few.
pub type Star = earned | missed(fewest: Int) | undecided(ranger_count: Int)

pub fn judge(marking: Marking, memory_bytes: Size) -> Star {
  require marking.is_caught(), marking.park.names.size > 0, marking.ranger_count() > 0

  spec team = marking.turns[0].moves.size
  claim match result {
    :earned => is_fewest(marking.park, team)
    :missed(fewest) => fewest < team and is_fewest(marking.park, fewest)
    :undecided(count) => count < team
      and every smaller in 1..count { is_too_few(marking.park, smaller) }
  }

  // The star is undecided exactly when memory ran out.
  claim (result is :undecided(_)) == (find_plan failed OutOfMemory)
  claim if result is :undecided(count) { find_plan(marking.park, count, _) failed OutOfMemory }

  // It only searches for smaller teams, within the limit, and doesn't shorten a plan.
  claim before find_plan(_, count, limit) { count < team and limit == memory_bytes }
  claim shorten never called

  // The answer shows that its own team is enough, so only the smaller ones need a search.
  proof catching_team_is_enough(marking.park, marking.turns)
  match solver.solve_up_to(marking.park, marking.ranger_count() - 1, memory_bytes) {
    none => :earned
    some(:fewest(plan)) => :missed(plan.ranger_count())
    some(:undecided(count)) => :undecided(count)
  }
}
