// Finds the route by which the pony gets away from an answer. The search proposes it, and a proved
// check makes sure that the pony can run it.
import ./park { Clearing, Clearings, Park, Speed, each_clearing, has, max_clearings, only, without }
import ./plan { Turn }
import ./pony { is_free, is_safe_run }
import ./rules { Move, safe_exits, unseen }

// The clearings that the pony is in during one turn, beginning with where it was.
pub type Run = List<Clearing>

// Returns a run for each turn, of which the first is just the clearing that the pony starts in.
pub fn find(park: Park, turns: [Turn]) -> List<Run> {
  require turns.size > 0 and turns[turns.size - 1].shaded != 0
  claim result.size == turns.size and is_free(park, turns, result)

  runs = simplest_route(park, turns)
  if not is_escape(park, turns, runs) { panic("the pony can't run the escape that was found") }
  runs
}

// Works back from the last turn, since a longer run now may save trails later.
fn simplest_route(park: Park, turns: [Turn]) -> List<Run> {
  // The fewest trails still to run from each clearing, or none if a pony there can't get away.
  var trails_left: [Int?; max_clearings] = [none; max_clearings]
  each_clearing(turns[turns.size - 1].shaded, clearing => { trails_left[clearing] = 0 })

  // Where the pony should end each turn, for each clearing that it could begin it in.
  var best_ends: List<[Clearing; max_clearings]> = List.filled(turns.size, [0; max_clearings])
  for t in reverse 1..turns.size {
    exits = all_safe_exits(park, turns[t].moves)
    trails_after = replace(edit trails_left, [none; max_clearings])
    each_clearing(turns[t - 1].shaded, from => {
      for arrival in arrivals(exits, park.speed, from) {
        later = trails_after[arrival.clearing] else continue
        total = arrival.trails + later
        if trails_left[from] is some(fewest) and fewest <= total { continue }
        trails_left[from] = total
        best_ends[t][from] = arrival.clearing
      }
    })
  }

  fewest = trails_left.filter_map(trails => trails).min()
    else panic("some route leads to each clearing that's shaded")
  var here: Clearing = trails_left.find(fewest) else panic("the fewest is one of them")
  var runs: List<Run> = [[here]]
  for t in 1..turns.size {
    end = best_ends[t][here]
    runs.push(run_to(end, arrivals(all_safe_exits(park, turns[t].moves), park.speed, here)))
    here = end
  }

  runs
}

fn all_safe_exits(park: Park, moves: [Move]) -> List<Clearings> {
  List.filled_by(park.names.size, from => safe_exits(park, moves, from))
}

// The end of a shortest run. `previous` is the index of the arrival one trail before it.
data Arrival { clearing: Clearing, trails: Int, previous: Int? }

// Lists where the pony can run in one turn. Searching breadth first, with each clearing's exits in
// rising order, puts the runs in the order that breaks ties: by length, then clearing by clearing.
fn arrivals(exits: [Clearings], speed: Speed, from: Clearing) -> List<Arrival> {
  var found: List<Arrival> = [Arrival { clearing: from, trails: 0, previous: none }]
  var reached = only(from), index = 0
  while index < found.size and found[index].trails < speed {
    trails = found[index].trails + 1
    further = without(exits[found[index].clearing], reached)
    each_clearing(further, clearing => found.push(Arrival { clearing, trails, previous: index }))
    reached |= further
    index += 1
  }

  found
}

fn run_to(end: Clearing, found: [Arrival]) -> Run {
  var run = List<Clearing>(), next = found.find_where(arrival => arrival.clearing == end)
  while next is some(index) {
    run.push(found[index].clearing)
    next = found[index].previous
  }

  run.reversed()
}

fn is_escape(park: Park, turns: [Turn], runs: [Run]) -> Bool {
  claim if result { runs.size == turns.size and is_free(park, turns, runs) }

  if runs.size != turns.size or runs.is_empty() { return false }
  for t, run in runs {
    invariant t == 0 or is_free(park, turns, runs[..t])

    end = run.last() else return false
    if not has(unseen(park, turns[t].moves, park.everywhere()), end) { return false }
    is_possible = if t == 0 {
      run.size == 1
    } else {
      runs[t - 1].last() == run[0] and can_make_run(park, turns[t].moves, run)
    }

    if not is_possible { return false }
  }

  true
}

fn can_make_run(park: Park, moves: [Move], run: [Clearing]) -> Bool {
  claim result == is_safe_run(park, moves, run, park.speed)

  if not 0 <= run.size - 1 <= park.speed { return false }
  for i in 1..run.size {
    if not has(safe_exits(park, moves, run[i - 1]), run[i]) { return false }
  }

  true
}
