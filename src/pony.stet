// What a plan means for one pony that takes one route. There's no code here, only the theorems
// that connect a plan's masks to the promises in SPEC.md.
import ./park { Clearing, Clearings, Park, max_clearings }
import ./plan { Plan, Turn, is_played, is_too_few }
import ./rules { Move, can_reach, can_run, is_seen }

// A run lists the clearings that the pony is in during one turn, beginning with where it was.
pub spec fn is_safe_run(park: Park, moves: [Move], run: [Clearing], max_trails: Int) -> Bool {
  1 <= run.size <= max_trails + 1
    and every i in 1..run.size { can_run(park, moves, run[i - 1], run[i]) }
}

spec fn end_of(run: [Clearing]) -> Int {
  if run.size == 0 { -1 } else { run[run.size - 1] }
}

// A pony that makes these runs, one for each turn so far, hasn't been caught. The first run is just
// the clearing that it starts in.
pub spec fn is_free(park: Park, turns: [Turn], runs: [List<Clearing>]) -> Bool {
  decreases runs.size

  t = runs.size - 1
  if not 0 <= t < turns.size { return false }
  if is_seen(park, turns[t].moves, end_of(runs[t])) { return false }
  if t == 0 { return runs[0].size == 1 and runs[0][0] < park.names.size }

  is_free(park, turns, runs[..t])
    and is_safe_run(park, turns[t].moves, runs[t], park.speed)
    and runs[t][0] == end_of(runs[t - 1])
}

// However the pony moves, it's caught by the end of the plan.
pub proof fn no_pony_escapes(plan: Plan, runs: [List<Clearing>]) {
  require runs.size == plan.turns.size
  claim not is_free(plan.park, plan.turns, runs)

  if is_free(plan.park, plan.turns, runs) { free_pony_is_shaded(plan.park, plan.turns, runs) }
}

// Whatever a team that's too few does, some pony is still free at the end.
pub proof fn a_pony_escapes(park: Park, turns: [Turn]) {
  require is_played(park, turns), is_too_few(park, turns[0].moves.size)

  spec last = turns.size - 1
  claim any clearing in 0..max_clearings {
    route_to(park, turns, last, clearing).size == turns.size
      and is_free(park, turns, route_to(park, turns, last, clearing))
  }

  shaded_clearing_has_a_pony(park, turns, last, turns[last].shaded.trailing_zeros())
}

// The shading leaves out no clearing that the pony could occupy.
pub proof fn free_pony_is_shaded(park: Park, turns: [Turn], runs: [List<Clearing>]) {
  require is_played(park, turns), is_free(park, turns, runs)
  claim has_bit(turns[runs.size - 1].shaded, end_of(runs[runs.size - 1]))
  decreases runs.size

  t = runs.size - 1
  if t > 0 {
    free_pony_is_shaded(park, turns, runs[..t])
    run_is_in_reach(park, turns[t].moves, turns[t - 1].shaded, runs[t], park.speed)
  }
}

// Every shaded clearing is one that some route really leaves the pony in.
pub proof fn shaded_clearing_has_a_pony(park: Park, turns: [Turn], t: Int, clearing: Clearing) {
  require is_played(park, turns), 0 <= t < turns.size, has_bit(turns[t].shaded, clearing)
  claim route_to(park, turns, t, clearing).size == t + 1
  claim end_of(route_to(park, turns, t, clearing)[t]) == clearing
  claim is_free(park, turns, route_to(park, turns, t, clearing))
  decreases t

  if t > 0 {
    (moves, shaded) = (turns[t].moves, turns[t - 1].shaded)
    reach_has_a_run(park, moves, shaded, park.speed, clearing)
    run = run_to(park, moves, shaded, park.speed, clearing)
    shaded_clearing_has_a_pony(park, turns, t - 1, run[0])
  }
}

// Traces a pony back from a clearing that's shaded in turn t to the start.
spec fn route_to(park: Park, turns: [Turn], t: Int, clearing: Clearing) -> [List<Clearing>] {
  decreases t

  if not 0 < t < turns.size { return [[clearing]] }
  run = run_to(park, turns[t].moves, turns[t - 1].shaded, park.speed, clearing)
  route_to(park, turns, t - 1, run[0]) + [run]
}

spec fn run_to(
  park: Park,
  moves: [Move],
  shaded: Clearings,
  trails: Int,
  to: Clearing,
) -> [Clearing] {
  claim result.size > 0 and end_of(result) == to
  decreases trails

  if trails <= 0 { return [to] }
  from = range_list(0, max_clearings)
      .find_where(c => leads_to(park, moves, shaded, trails - 1, c, to))
    else return run_to(park, moves, shaded, trails - 1, to)
  run_to(park, moves, shaded, trails - 1, from) + [to]
}

spec fn leads_to(
  park: Park,
  moves: [Move],
  shaded: Clearings,
  trails: Int,
  from: Int,
  to: Int,
) -> Bool {
  0 <= from < max_clearings
    and can_reach(park, moves, shaded, trails, from)
    and can_run(park, moves, from, to)
}

proof fn reach_has_a_run(park: Park, moves: [Move], shaded: Clearings, trails: Int, to: Clearing) {
  require trails >= 0, can_reach(park, moves, shaded, trails, to)
  claim is_safe_run(park, moves, run_to(park, moves, shaded, trails, to), trails)
  claim has_bit(shaded, run_to(park, moves, shaded, trails, to)[0])
  decreases trails

  if trails > 0 {
    from =
      range_list(0, max_clearings).find_where(c => leads_to(park, moves, shaded, trails - 1, c, to))
    reach_has_a_run(park, moves, shaded, trails - 1, from else to)
  }
}

proof fn run_is_in_reach(
  park: Park,
  moves: [Move],
  shaded: Clearings,
  run: [Clearing],
  trails: Int,
) {
  require is_safe_run(park, moves, run, trails), has_bit(shaded, run[0])
  claim can_reach(park, moves, shaded, trails, end_of(run))
  decreases trails

  if trails > 0 {
    run_is_in_reach(park, moves, shaded, run[..max(run.size - 1, 1)], trails - 1)
  }
}
