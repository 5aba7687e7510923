// An itinerary is the list of waypoints that the search found for the rangers. This turns one into
// moves for each ranger.
import ./game { Game }
import ./park { Clearing, Clearings, Park, has }
import ./rules { Move }
import ./states { Waypoint }

// Returns the start and each turn's moves, up to the turn that catches the pony.
pub fn moves_along(park: Park, game: Game, waypoints: [Waypoint]) -> List<List<Move>> {
  claim result.size > 0 and result[0].size == game.numbering.ranger_count

  var turns: List<List<Move>> = [
    rangers_at(game, waypoints[0]).map(here => Move { from: here, to: here }),
  ]
  var shaded = rules.unseen(park, turns[0], park.everywhere())
  for t in 1..waypoints.size {
    if shaded == 0 { break }
    turns.push(moves_to(park, game, turns[t - 1].map(move => move.to), shaded, waypoints[t]))
    shaded = rules.shaded_after(park, turns[t], shaded)
  }

  turns
}

fn rangers_at(game: Game, waypoint: Waypoint) -> List<Clearing> {
  var rangers: List<Clearing> = List.filled(game.numbering.ranger_count, 0)
  game.numbering.unpack(waypoint.team, 0, edit rangers)
  rangers
}

fn moves_to(
  park: Park,
  game: Game,
  rangers: [Clearing],
  shaded: Clearings,
  waypoint: Waypoint,
) -> List<Move> {
  for symmetry in game.symmetries {
    destinations = rangers_at(game, waypoint).map(here => symmetry.images[here])
    goal = symmetry.of_mask(waypoint.shaded)
    if moves_between(park, rangers, shaded, destinations, goal) is some(moves) { return moves }
  }

  panic("some image of each waypoint is one turn from the last")
}

// States don't record who walked where, so this finds it again, with as few walking as possible.
// The rangers end in `destinations`, and nothing outside `goal` is left shaded.
fn moves_between(
  park: Park,
  rangers: [Clearing],
  shaded: Clearings,
  destinations: [Clearing],
  goal: Clearings,
) -> List<Move>? {
  var matching = Matching {
    moves: rangers.map(here => Move { from: here, to: here }),
    unassigned: copy destinations,
    shaded,
    goal,
  }

  for walker_count in 0..=rangers.size {
    if matching.complete(park, walker_count) { return matching.moves }
  }

  none
}

// The first `unassigned.size` rangers have yet to be given a destination.
type Matching { moves: List<Move>, unassigned: List<Clearing>, shaded: Clearings, goal: Clearings }

fn Matching.complete(edit self, park: Park, walker_count: Int) -> Bool {
  if not 0 <= walker_count <= @unassigned.size { return false }
  if @unassigned.is_empty() {
    return rules.shaded_after(park, @moves, @shaded) & ~@goal == 0
  }

  ranger = @unassigned.size - 1
  from = @moves[ranger].from
  for i in 0..@unassigned.size {
    to = @unassigned[i]
    if @unassigned[..i].has(to) or (to != from and not has(park.trails[from], to)) { continue }
    @moves[ranger].to = @unassigned.remove(i)
    if @complete(park, walker_count - Int(to != from)) { return true }
    @unassigned.insert(i, to)
  }

  false
}
