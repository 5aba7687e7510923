import random
import ./answer_file
import ./map_file
import ./model { World }
import ./park { has }

pub fn mark_text(map: Str, text: Str) -> Marking {
  read = map_file.parse(map)
  mark(read, answer_file.parse(read, text))
}

fn Marking.route(self) -> List<List<Int>>? {
  @escape.map(runs => runs.map(run => run.map(c => Int(c))))
}

test "the verdict, the shading and the escape agree with the model" (seed: u32) {
  var rng = random.new(seed)
  for _ in 0..8 {
    world = if rng.below(2) == 0 {
      World.random(edit rng, 6)
    } else {
      World.tangled(edit rng, 7, loops: 4)
    }

    rangers = world.random_answer(edit rng, max_rangers: 3, max_turns: 25)
    marked = mark_text(world.map_text(), model.answer_text(rangers))
    routes = world.best_routes(rangers)
    expect marked.turns.size == routes.size
    for t, turn in marked.turns {
      for c in 0..world.size { expect has(turn.shaded, c) == routes[t].has(c) }
    }

    expect marked.route() == routes[routes.size - 1].values().min_by(model.preference)
  }
}

test "with no turns, the pony starts in the first shaded clearing" {
  expect mark_text("speed 1\ntrail 0, 1, 2", "ranger 0").route() == [[1]]
}

test "of two runs as long, the pony takes the first by its clearings, and not by its end" {
  // The ranger's first lookout leaves only 0 shaded, and the second only 3 and 4.
  map = "speed 2\ntrail 0, 1\ntrail 0, 2, 3\ntrail 1, 4\ntrail 5, 6\nlookout 5: 1, 2, 3, 4, 6\nlookout 6: 0, 1, 2"
  expect mark_text(map, "ranger 5, 6").route() == [[0], [0, 1, 4]]
}
