// Finds the fewest rangers that can catch the pony.
import ./effort { shortening_effort }
import ./memory { OutOfMemory }
import ./park { Park }
import ./plan { Plan, is_fewest, is_too_few }
import ./search { find_plan, shorten }

// `undecided` has the number of rangers whose search ran out of memory. Any fewer are too few.
pub type Finding = fewest(Plan) | undecided(ranger_count: Int)

pub fn solve(park: Park, memory_bytes: Size) -> Finding {
  require park.names.size > 0

  claim if result is :fewest(plan) { plan.park == park and is_fewest(park, plan.ranger_count()) }

  // No smaller team can be sure of catching the pony, whether or not memory ran out.
  claim every smaller in 1..fewest_possible(result) { is_too_few(park, smaller) }

  // A team is only ruled out if its search ran to its end and found no plan.
  claim every smaller in 1..fewest_possible(result) { find_plan(park, smaller, _) returned none }

  // Once memory has run out, no larger team is called the fewest.
  claim (result is :undecided(_)) == (find_plan failed OutOfMemory)
  claim if result is :undecided(count) { find_plan(park, count, _) failed OutOfMemory }

  finding = solve_up_to(park, park.names.size, memory_bytes)
    else panic("a ranger in every clearing catches the pony at the start")
  match finding {
    :fewest(plan) => :fewest(shorten(plan, memory_bytes, shortening_effort(park.speed)))
    :undecided(count) => :undecided(count)
  }
}

// Tries each team of up to `max_rangers`, smallest first, and returns none if they're all too few.
// A plan is returned as it was found, so it may be longer than it needs to be.
pub fn solve_up_to(park: Park, max_rangers: Size, memory_bytes: Size) -> Finding? {
  require park.names.size > 0

  claim match result {
    none => every count in 1..=max_rangers { is_too_few(park, count) }
    some(finding) => 1 <= fewest_possible(finding) <= max_rangers
      and every smaller in 1..fewest_possible(finding) { is_too_few(park, smaller) }
  }

  claim if result is some(:fewest(plan)) {
    plan.park == park and is_fewest(park, plan.ranger_count())
  }

  claim (result is some(:undecided(_))) == (find_plan failed OutOfMemory)

  // A ranger in every clearing is enough, so the loop never gets past that many.
  for count in 1..=max_rangers {
    found = find_plan(park, count, memory_bytes) catch OutOfMemory {} { return :undecided(count) }
    if found is some(plan) { return :fewest(plan) }
  }

  none
}

spec fn fewest_possible(finding: Finding) -> Int {
  match finding {
    :fewest(plan) => plan.ranger_count()
    :undecided(ranger_count) => ranger_count
  }
}
