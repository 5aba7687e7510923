// A slow, plain version of the game for tests to compare with. It uses no bitmasks, and calls none
// of the program's code.
import random

pub data World { size: Int, trails: List<(Int, Int)>, sights: List<(Int, Int)>, speed: Int }

// Every clearing is on a trail, but the map may be in several pieces.
pub fn World.random(edit rng: random.Rng, max_size: Int) -> World {
  size = 2 + rng.below(max_size - 1)
  speeds = [0, 1, 1, 1, 2, 2, 3, 64]
  var world = World { size, trails: [], sights: [], speed: speeds[rng.below(speeds.size)] }
  var next = 0
  while next < size {
    starts_piece = next == 0 or (next + 1 < size and rng.below(12) == 0)
    world.trails.push(if starts_piece { (next, next + 1) } else { (rng.below(next), next) })
    next += if starts_piece { 2 } else { 1 }
  }

  for _ in 0..rng.below(1 + size * rng.below(4)) {
    (a, b) = (rng.below(size), rng.below(size))
    if a != b { world.trails.push((a, b)) }
  }

  for _ in 0..rng.below(1 + size * rng.below(2)) {
    world.sights.push((rng.below(size), rng.below(size)))
  }

  world
}

// Two copies of a map, which are joined so that each is the other's mirror image.
pub fn World.mirrored(edit rng: random.Rng, half: World) -> World {
  var world = World { ..half, size: 2 * half.size }
  for (a, b) in half.trails { world.trails.push((a + half.size, b + half.size)) }
  for (a, b) in half.sights { world.sights.push((a + half.size, b + half.size)) }
  for _ in 0..=rng.below(2) {
    (a, b) = (rng.below(half.size), rng.below(half.size))
    world.trails.extend([(a, b + half.size), (b, a + half.size)])
  }

  world
}

// A map in one piece with so many loops that it takes a large team.
pub fn World.tangled(edit rng: random.Rng, size: Int, loops: Int) -> World {
  var world = World { size, trails: [], sights: [], speed: 1 + rng.below(3) }
  for next in 1..size { world.trails.push((rng.below(next), next)) }
  for _ in 0..loops {
    a = rng.below(size)
    world.trails.push((a, (a + 1 + rng.below(size - 1)) % size))
  }

  for _ in 0..rng.below(3) { world.sights.push((rng.below(size), rng.below(size))) }

  world
}

// The trails mention the clearings in order, so the program numbers them as the model does.
pub fn World.map_lines(self, name_of: fn(Int) -> Text) -> List<Text> {
  var lines: List<Text> = ["speed {@speed}"]
  for (a, b) in @trails { lines.push("trail {name_of(a)}, {name_of(b)}") }
  for (a, b) in @sights { lines.push("lookout {name_of(a)}: {name_of(b)}") }
  lines
}

// Each clearing is named by its number.
pub fn World.map_text(self) -> Text { @map_lines(clearing => "{clearing}").join("\n") + "\n" }

// Where a ranger or the pony can be after one trail, or none.
pub fn World.choices(self, from: Int) -> List<Int> {
  var found: List<Int> = [from]
  for (a, b) in @trails {
    if a == from { found.push_unique(b) }
    if b == from { found.push_unique(a) }
  }

  found
}

fn World.sees(self, ranger: Int, pony: Int) -> Bool {
  ranger == pony or @sights.has((ranger, pony))
}

pub fn World.hiding_places(self, rangers: [Int]) -> List<Int> {
  List.filled_by(@size, c => c).filter(c => not rangers.any(ranger => @sees(ranger, c)))
}

// Whether the rangers' moves catch a pony as it runs one trail.
fn World.is_caught(self, moves: [(Int, Int)], here: Int, there: Int) -> Bool {
  moves.any(((from, to)) => {
    if from == to { return @sees(from, there) }
    (from, to) == (here, there) or (from, to) == (there, here)
  })
}

// Follows every pony through a turn in which each ranger goes from one clearing to another.
pub fn World.survivors(self, ponies: [Int], moves: [(Int, Int)]) -> List<Int> {
  var places = Set.of(ponies)
  for _ in 0..min(@speed, @size) {
    for here in places.keys() {
      for there in @choices(here) {
        if not @is_caught(moves, here, there) { places.add(there) }
      }
    }
  }

  @hiding_places(moves.map(move => move.1)).filter(c => places.has(c))
}

// Every way for the rangers to move in one turn.
pub fn World.turns(self, rangers: [Int]) -> List<List<(Int, Int)>> {
  from = rangers.last() else return [[]]
  var found = List<List<(Int, Int)>>()
  for others in @turns(rangers[..rangers.size - 1]) {
    for to in @choices(from) { found.push(others + [(from, to)]) }
  }

  found
}

// Tries every plan in order of length, and discards a state only if it's an exact repeat.
pub fn World.fewest_turns(self, ranger_count: Int) -> Int? {
  var layer = List<(List<Int>, List<Int>)>()
  for code in 0..@size.pow(ranger_count) {
    rangers = List.filled_by(ranger_count, i => code / @size.pow(i) % @size)
    if rangers.is_sorted() { layer.push((rangers, @hiding_places(rangers))) }
  }

  var seen = Set.of(layer), turn_count = 0
  while not layer.is_empty() {
    if layer.any(((_, ponies)) => ponies.is_empty()) { return turn_count }
    var next = List<(List<Int>, List<Int>)>()
    for (rangers, ponies) in layer {
      for moves in @turns(rangers) {
        state = (moves.map(move => move.1).sorted(), @survivors(ponies, moves))
        if seen.add(state) { next.push(state) }
      }
    }

    layer = next
    turn_count += 1
  }

  none
}

// Each ranger's stops on a random walk. Some rangers have more of them than others.
pub fn World.random_answer(
  self,
  edit rng: random.Rng,
  max_rangers: Int,
  max_turns: Int,
) -> List<List<Int>> {
  var rangers = List<List<Int>>()
  for _ in 0..=rng.below(max_rangers) {
    var stops: List<Int> = [rng.below(@size)]
    for turn in 0..rng.below(max_turns + 1) {
      choices = @choices(stops[turn])
      stops.push(choices[rng.below(choices.size)])
    }

    rangers.push(stops)
  }

  rangers
}

pub fn answer_text(rangers: [List<Int>]) -> Text {
  rangers.map(stops => "ranger {stops.map(stop => "{stop}").join(", ")}\n").join("")
}

// The pony's start, and then its run in each turn.
pub type Route = List<List<Int>>

// The route to print is the one for which this is least.
pub fn preference(route: Route) -> (Int, List<(Int, List<Int>)>) {
  (route.sum(run => run.size - 1), route.map(run => (Int(run.size), copy run)))
}

// Every way to go on with a run, or to stop, that isn't caught on the way and doesn't cross itself.
fn World.runs(self, moves: [(Int, Int)], run: List<Int>) -> List<List<Int>> {
  var found: List<List<Int>> = [run]
  here = run[run.size - 1]
  for there in @choices(here) {
    if run.size <= @speed and not run.has(there) and not @is_caught(moves, here, there) {
      found.append(@runs(moves, run + [there]))
    }
  }

  found
}

// For each turn up to any catch, the best route to each clearing in which the pony could be free.
pub fn World.best_routes(self, rangers: [List<Int>]) -> List<Map<Int, Route>> {
  var starts = Map<Int, Route>()
  for start in @hiding_places(rangers.map(stops => stops[0])) { starts[start] = [[start]] }
  var turns: List<Map<Int, Route>> = [starts], places = rangers.map(stops => stops[0])
  while rangers.any(stops => stops.size > turns.size) and not turns[turns.size - 1].is_empty() {
    moves =
      List.filled_by(rangers.size, i => (places[i], rangers[i].get(turns.size) else places[i]))
    places = moves.map(move => move.1)
    hidden = @hiding_places(places)
    var best = Map<Int, Route>()
    for here, route in turns[turns.size - 1] {
      for run in @runs(moves, [here]) {
        (end, longer) = (run[run.size - 1], route + [run])
        is_beaten = best.get(end) is some(other) and preference(other) < preference(longer)
        if hidden.has(end) and not is_beaten { best[end] = longer }
      }
    }

    turns.push(best)
  }

  turns
}
