// Explores states a round at a time, on every core. First the explorers try the turns from the
// round's origins, then the shards take in what they found, and then the new states are queued.
import ./explorer { Explorer }
import ./memory { Budget, OutOfMemory }
import ./park { Clearings }
import ./shard { Shard, shard_count }
import ./states { Order, Origin, State, States }
import ./team { Numbering, Team }
import ./terrain { Terrain }

const max_explorers = 8

// Any less work than this is done sooner by one thread.
const min_origins_per_explorer = 8
const min_candidates_for_threads = 256

pub type Frontier {
  budget: Budget,
  shards: List<Shard>,
  states: States,
  origins: List<Origin> = [],  // the next round's
  explorers: List<Explorer> = [],
  pub readonly explored_count: Int = 0,
  pub readonly goal: State? = none,  // the first state with nothing shaded
}

pub fn Frontier.new(order: Order, ranger_count: Size, memory_bytes: Size) -> Frontier {
  var budget = Budget { bytes_left: memory_bytes }, shards = List<Shard>()
  for _ in 0..shard_count { shards.push(Shard.new(order, ranger_count, edit budget)) }
  Frontier { budget, shards, states: States.new() }
}

pub fn Frontier.add_start(edit self, team: Team, shaded: Clearings) {
  @origins.push(Origin { team, shaded })
}

// Moves up to this many states from the queue to the next round. Returns false if there are none.
pub fn Frontier.add_queued(edit self, count: Size) -> Bool {
  while @origins.size < count and @states.dequeue() is some(origin) { @origins.push(origin) }
  not @origins.is_empty()
}

// Tries every turn from the round's origins, unless it finds the goal first.
pub fn Frontier.explore(edit self, terrain: Terrain, numbering: Numbering) {
  tested claim if succeeds { Budget.spend never failed OutOfMemory }

  count = (@origins.size / min_origins_per_explorer).clamp(1, max_explorers)
  while @explorers.size < count { @explorers.push(Explorer.new(numbering.ranger_count)) }
  for i in 0..count {
    @explorers[i].assign(@origins.size * i / count, @origins.size * (i + 1) / count)
  }

  while @goal is none and not @explorers[..count].all(explorer => explorer.is_done()) {
    shards = @shards[..]
    origins = @origins[..]
    each_on_cores(edit @explorers[..count], count > 1, (_, edit explorer) => {
      explorer.run(terrain, numbering, shards, origins)
    })

    take_in(terrain, numbering, edit @shards, @explorers[..count], edit @budget)
    @queue_discoveries()
  }

  @explored_count += @origins.size
  @origins.clear()
}

pub fn Frontier.turns_tried(self) -> Int { @explorers.sum(explorer => explorer.turns_tried) }

pub fn Frontier.path_to(self, end: State) -> List<State> { @states.path_to(end) }

fn take_in(
  terrain: Terrain,
  numbering: Numbering,
  edit shards: [Shard],
  explorers: [Explorer],
  edit budget: Budget,
) {
  var total = 0
  for i, edit shard in shards {
    count = explorers.sum(explorer => explorer.candidates_by_shard[i].size)
    shard.prepare(count, edit budget)
    total += count
  }

  each_on_cores(edit shards, total >= min_candidates_for_threads, (i, edit shard) => {
    for explorer in explorers {
      shard.consider(terrain, numbering, explorer.candidates_by_shard[i])
    }
  })
}

fn Frontier.queue_discoveries(edit self) {
  for shard in @shards {
    for discovery in shard.discoveries {
      found = discovery.candidate
      parent = @states.id_of(edit @origins[found.origin], edit @budget)
      state = State { team: found.team, shaded: found.shaded, parent }
      if found.shaded == 0 and @goal is none { @goal = state }
      @states.enqueue(state, discovery.priority, edit @budget)
    }
  }
}

inline fn each_on_cores<T: Any>(edit items: [T], is_worth_it: Bool, work: pure fn(Int, edit T)) {
  if is_worth_it { return items.parallel_each(work) }
  for i, edit item in items { work(i, edit item) }
}
