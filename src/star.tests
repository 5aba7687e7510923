import random
import ./marking { mark_text }
import ./model { World }

const plenty = 1 << 28

// It takes three rangers.
const grid = "speed 9\ntrail A, B, C, F, E, D, G, H, I, F\ntrail A, D\ntrail B, E, H"
const sweep = "ranger A, B, C\nranger D, E, F\nranger G, H, I\n"

test "the star goes by the fewest rangers that the model needs" (seed: u32) {
  var rng = random.new(seed)
  world = World.random(edit rng, 5)
  var fewest = 1
  while world.fewest_turns(fewest) is none { fewest += 1 }
  for _ in 0..20 {
    rangers = world.random_answer(edit rng, max_rangers: 6, max_turns: 25)
    marked = mark_text(world.map_text(), model.answer_text(rangers))
    if marked.is_caught() {
      expect judge(marked, plenty) == if rangers.size == fewest { :earned } else { :missed(fewest) }
    }
  }
}

test "every ranger counts, even with more of them than clearings" {
  expect judge(mark_text(grid, sweep), plenty) == :earned
  expect judge(mark_text(grid, sweep + "ranger A\n".repeat(each(1, 2, 100))), plenty) == :missed(3)
}

test "a lone ranger needs no search" {
  expect judge(mark_text("speed 1\ntrail A, B, C", "ranger A, B, C"), memory_bytes: 0) == :earned
}

test "running out of memory neither gives a star nor takes one away" {
  (smallest, larger) = (mark_text(grid, sweep), mark_text(grid, sweep + "ranger A"))
  var of_smallest = List<Star>(), of_larger = List<Star>()
  for bytes in 0..20_000 by 40 {
    of_smallest.push_unique(judge(smallest, bytes))
    of_larger.push_unique(judge(larger, bytes))
  }

  expect of_smallest == [:undecided(1), :undecided(2), :earned]
  expect of_larger == [:undecided(1), :undecided(2), :undecided(3), :missed(3)]
}
