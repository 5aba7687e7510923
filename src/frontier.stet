// Explores states a round at a time, on every core. First the explorers try the turns from the
// round's origins, then the shards take in what they found, and then the new states are queued.
import ./explorer { Explorer }
import ./game { Game }
import ./memory { Budget, OutOfMemory }
import ./park { Clearings, max_clearings }
import ./shard { Shard, shard_count, shard_of }
import ./states { Order, Origin, State, States, Waypoint }
import ./team { Team }

const max_explorers = 8

// Any less work than this is done sooner by one thread.
const min_origins_per_explorer = 8
const min_candidates_for_threads = 256

pub type Frontier {
  order: Order,
  budget: Budget,
  shards: List<Shard>,
  states: States,
  origins: List<Origin> = [],  // the next round's
  explorers: List<Explorer> = [],
  pub readonly fewest_shaded: Int = max_clearings,
  pub readonly explored_count: Int = 0,
  meetings: List<Team> = [],  // teams that have two masks with nothing in common, or an empty one
}

pub fn Frontier.new(order: Order, ranger_count: Size, memory_bytes: Size) -> Frontier {
  var budget = Budget { bytes_left: memory_bytes }, shards = List<Shard>()
  for _ in 0..shard_count { shards.push(Shard.new(order, ranger_count, edit budget)) }
  Frontier { order, budget, shards, states: States.new() }
}

pub fn Frontier.add_start(edit self, team: Team, shaded: Clearings) {
  @origins.push(Origin { team, shaded })
}

// Moves up to this many states from the queue to the next round. Returns false if there are none.
pub fn Frontier.add_queued(edit self, count: Size) -> Bool {
  while @origins.size < count and @states.dequeue() is some(origin) { @origins.push(origin) }
  not @origins.is_empty()
}

// Moves all that's queued to the next round, apart from the states that are beaten by now.
pub fn Frontier.add_layer(edit self) -> Bool {
  while @states.dequeue() is some(origin) {
    if not @shards[shard_of(origin.team)].is_beaten(origin) { @origins.push(origin) }
  }

  not @origins.is_empty()
}

// Tries every turn from the round's origins. If any plan will do, it stops at a meeting. It also
// stops once the whole search has taken `max_effort`. After either, the search can't go on.
pub fn Frontier.explore(edit self, game: Game, max_effort: Int) {
  tested claim if succeeds { Budget.spend never failed OutOfMemory }

  count = (@origins.size / min_origins_per_explorer).clamp(1, max_explorers)
  while @explorers.size < count {
    @explorers.push(Explorer.new(@order, game.numbering.ranger_count))
  }

  for i in 0..count {
    @explorers[i].assign(@origins.size * i / count, @origins.size * (i + 1) / count)
  }

  while not @explorers[..count].all(explorer => explorer.is_done()) {
    shards = @shards[..]
    origins = @origins[..]
    each_on_cores(edit @explorers[..count], count > 1, (_, edit explorer) => {
      explorer.run(game, shards, origins)
    })

    take_in(game, edit @shards, @explorers[..count], edit @budget)
    @queue_discoveries()
    if @effort() >= max_effort or (@order is :least_shaded_first and @has_met()) { break }
  }

  @explored_count += @origins.size
  @origins.clear()
}

pub fn Frontier.effort(self) -> Int { @explorers.sum(explorer => explorer.effort) }

pub fn Frontier.bytes_left(self) -> Size { @budget.bytes_left }

pub fn Frontier.has_met(self) -> Bool { not @meetings.is_empty() }

pub fn Frontier.shortest_route(self) -> List<Waypoint>? { @states.shortest_route(@meetings) }

fn take_in(game: Game, edit shards: [Shard], explorers: [Explorer], edit budget: Budget) {
  var total = 0
  for i, edit shard in shards {
    count = explorers.sum(explorer => explorer.candidates_by_shard[i].size)
    shard.prepare(count, edit budget)
    total += count
  }

  each_on_cores(edit shards, total >= min_candidates_for_threads, (i, edit shard) => {
    for explorer in explorers { shard.consider(game, explorer.candidates_by_shard[i]) }
  })
}

fn Frontier.queue_discoveries(edit self) {
  for shard in @shards {
    for discovery in shard.discoveries {
      found = discovery.candidate
      parent = @states.id_of(edit @origins[found.origin], edit @budget)
      state = State { team: found.team, shaded: found.shaded, parent }
      @fewest_shaded = min(@fewest_shaded, found.shaded.count_ones())
      if discovery.is_meeting { @meetings.push(found.team) }
      id = @states.add(state, edit @budget)
      if discovery.priority is some(priority) { @states.enqueue(id, priority) }
    }
  }
}

inline fn each_on_cores<T: Any>(edit items: [T], is_worth_it: Bool, work: pure fn(Int, edit T)) {
  if is_worth_it { return items.parallel_each(work) }
  for i, edit item in items { work(i, edit item) }
}
