// Explores states a round at a time, on every core. First the explorers try the turns from the
// round's origins, then the shards take in what they found, and then the new states are queued.
import ./explorer { Explorer }
import ./game { Game }
import ./memory { Budget, OutOfMemory }
import ./park { Clearings, max_clearings }
import ./priority { Priority, of_second_visit }
import ./queue { Queue, Ticket }
import ./shard { Shard, shard_count }
import ./states { Origin, State, States, Waypoint }
import ./team { Team }

const max_explorers = 8

pub type Frontier {
  budget: Budget,
  shards: List<Shard>,
  states: States,
  queue: Queue,
  origins: List<Origin> = [],  // the next round's
  explorers: List<Explorer> = [],
  pub readonly fewest_shaded: Int = max_clearings,
  pub readonly explored_count: Int = 0,
  meetings: List<Team> = [],  // teams that have two masks with nothing in common, or an empty one
}

pub fn Frontier.new(ranger_count: Size, memory_bytes: Size) -> Frontier {
  var budget = Budget { bytes_left: memory_bytes }, shards = List<Shard>()
  for _ in 0..shard_count { shards.push(Shard.new(ranger_count, edit budget)) }
  Frontier { budget, shards, states: States.new(), queue: Queue.new() }
}

pub fn Frontier.add_start(edit self, team: Team, shaded: Clearings) {
  @origins.push(Origin { team, shaded })
}

// Moves up to this many states from the queue to the next round. Returns false if there are none.
// If `is_cautious`, a state's first visit only tries the turns that keep its ground, and it's
// queued again for the rest.
pub fn Frontier.add_queued(edit self, count: Size, is_cautious: Bool = false) -> Bool {
  var tickets = List<(Ticket, Priority)>()
  while tickets.size < count and @queue.pop() is some(next) { tickets.push(next) }
  for (Ticket { id, is_first_visit }, priority) in tickets {
    keeps_ground = is_cautious and is_first_visit
    @origins.push(Origin {
      team: @states.get(id).team,
      shaded: @states.get(id).shaded,
      id,
      keeps_ground,
    })

    if keeps_ground {
      @queue.push(Ticket { id, is_first_visit: false }, of_second_visit(priority), edit @budget)
    }
  }

  not @origins.is_empty()
}

// Tries every turn from the round's origins. If any plan will do, it stops at a meeting. It also
// stops once the whole search has taken `max_effort`. After either, the search can't go on.
pub fn Frontier.explore(edit self, game: Game, max_effort: Int) {
  claim if succeeds { Budget.spend never failed OutOfMemory }

  count = (@origins.size / game.thresholds.min_origins_per_explorer).clamp(1, max_explorers)
  while @explorers.size < count { @explorers.push(Explorer.new(game.numbering.ranger_count)) }

  var is_first_pass = true
  while is_first_pass or not @explorers[..count].all(explorer => explorer.is_done()) {
    shards = @shards[..]
    origins = @origins[..]
    each_on_cores(edit @explorers[..count], count > 1, (i, edit explorer) => {
      if is_first_pass {
        explorer.assign(
          game,
          shards,
          origins,
          origins.size * i / count,
          origins.size * (i + 1) / count,
        )
      }

      explorer.run(game, shards)
    })

    is_first_pass = false
    take_in(game, edit @shards, @explorers[..count], edit @budget)
    @queue_discoveries()
    if @effort() >= max_effort or (game.order is :least_shaded_first and @has_met()) { break }
  }

  @explored_count += @origins.size
  @origins.clear()
}

pub fn Frontier.effort(self) -> Int { @explorers.sum(explorer => explorer.effort) }

pub fn Frontier.bytes_left(self) -> Size { @budget.bytes_left }

pub fn Frontier.has_met(self) -> Bool { not @meetings.is_empty() }

pub fn Frontier.shortest_route(self) -> List<Waypoint>? { @states.shortest_route(@meetings) }

fn take_in(game: Game, edit shards: [Shard], explorers: [Explorer], edit budget: Budget) {
  var total = 0
  for i, edit shard in shards {
    count = explorers.sum(explorer => explorer.candidates_by_shard[i].size)
    shard.prepare(count, edit budget)
    total += count
  }

  each_on_cores(
    edit shards,
    total >= game.thresholds.min_candidates_for_threads,
    (i, edit shard) => {
      for explorer in explorers { shard.consider(game, explorer.candidates_by_shard[i]) }
    },
  )
}

fn Frontier.queue_discoveries(edit self) {
  for shard in @shards {
    for discovery in shard.discoveries {
      found = discovery.candidate
      parent = @states.id_of(edit @origins[found.origin], edit @budget)
      state = State { team: found.team, shaded: found.shaded, parent }
      @fewest_shaded = min(@fewest_shaded, found.shaded.count_ones())
      if discovery.is_meeting { @meetings.push(found.team) }
      id = @states.add(state, edit @budget)
      if discovery.priority is some(priority) {
        @queue.push(Ticket { id, is_first_visit: true }, priority, edit @budget)
      }
    }
  }
}

inline fn each_on_cores<T: Any>(edit items: [T], is_worth_it: Bool, work: pure fn(Int, edit T)) {
  if is_worth_it { return items.parallel_each(work) }
  for i, edit item in items { work(i, edit item) }
}
