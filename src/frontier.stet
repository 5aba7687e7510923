// Explores states a round at a time, on every processor. First the explorers try the turns from the
// round's origins, then the shards take in what they found, and then the new states are queued.
import ./agenda { has_task }
import ./chase { Places, hidden, is_hopeless }
import ./explorer { Explorer, is_listed }
import ./game { Game }
import ./memory { Budget, OutOfMemory }
import ./park { Clearing, Clearings, max_clearings }
import ./priority { Priority, of_second_visit }
import ./proofs/ordering { is_rising }
import ./queue { Queue, Ticket }
import ./rank {
  Rank, is_start_state, no_start_wins, winning_start_is_rising, some_start_wins, winner_is_a_state,
  wins,
}
import ./shard {
  Candidate, Discovery, Shard, home_of, is_discovery_of, is_kept, is_known, is_noted, shard_count,
  some_kept_state_wins,
}
import ./states { Origin, State, States, Waypoint }
import ./team { Team }

part proofs/pass, proofs/frontier

const max_explorers = 8

pub type Frontier {
  budget: Budget,
  shards: List<Shard>,
  states: States,
  queue: Queue,
  origins: List<Origin> = [],  // the next round's
  explorers: List<Explorer> = [],
  pub readonly fewest_shaded: Int = max_clearings,
  pub readonly explored_count: Int = 0,
  meetings: List<Team> = [],  // teams that have two masks with nothing in common, or an empty one
}

pub fn Frontier.new(ranger_count: Size, memory_bytes: Size) -> Frontier {
  claim if succeeds { result.is_new() }

  var budget = Budget { bytes_left: memory_bytes }, shards = List<Shard>()
  for _ in 0..shard_count { shards.push(Shard.new(ranger_count, edit budget)) }
  Frontier { budget, shards, states: States.new(), queue: Queue.new() }
}

pub fn Frontier.add_start(edit self, team: Team, shaded: Clearings) {
  claim @waits_for_all_of(old self) and (shaded == 0 or @is_waiting_start(team, shaded))

  @origins.push(Origin { team, shaded })
}

// Moves up to this many states from the queue to the next round. Returns false if there are none.
// If `is_cautious`, a state's first visit only tries the turns that keep its ground, and it's
// queued again for the rest.
pub fn Frontier.add_queued(edit self, count: Size, is_cautious: Bool = false) -> Bool {
  claim if succeeds {
    @waits_for_all_of(old self) and (result or count == 0 or @is_idle())
  }

  tickets = pop_several(edit @queue, count)
  spec popped = self
  for i, (ticket, priority) in tickets {
    invariant @states == popped.states
      and @waits_for_all_of(popped)
      and (i == 0 or @origins.size > 0)
      and (i > 0 or self == popped)
    invariant every j in 0..i { @waits_for(tickets[j].0.id) }

    @add_ticket(ticket, priority, is_cautious)
  }

  prove every team: Team {
    every shaded: Clearings {
      if (old self).is_waiting(team, shaded) { @is_waiting(team, shaded) }
    }
  }

  not @origins.is_empty()
}

// All of them are taken before any is put back, so that a round has no state twice.
inline fn pop_several(edit queue: Queue, count: Size) -> List<(Ticket, Priority)> {
  claim every ticket: Ticket {
    if (old queue).has(ticket) {
      queue.has(ticket) or any entry in result { entry.0 == ticket }
    }
  }

  claim if count > 0 and result.size == 0 {
    every ticket: Ticket { not queue.has(ticket) }
  }

  var tickets = List<(Ticket, Priority)>()
  while tickets.size < count { tickets.push(queue.pop() else break) }

  tickets
}

inline fn Frontier.add_ticket(edit self, ticket: Ticket, priority: Priority, is_cautious: Bool) {
  claim if succeeds {
    @states == old @states
      and @waits_for_all_of(old self)
      and @waits_for(ticket.id)
      and @origins.size > 0
  }

  (id, keeps_ground) = (ticket.id, is_cautious and ticket.is_first_visit)
  origin = Origin { team: @states.get(id).team, shaded: @states.get(id).shaded, id, keeps_ground }
  @origins.push(origin)
  prove @origins[@origins.size - 1] == origin
    and every i, earlier in old @origins { @origins[i] == earlier }
  if keeps_ground {
    @queue.push(Ticket { id, is_first_visit: false }, of_second_visit(priority), edit @budget)
  }
}

// Tries every turn from the round's origins. If any plan will do, it stops at a meeting. It also
// stops once the whole search has taken `max_effort`, if that's given. After either, the search
// can't go on.
pub fn Frontier.explore(edit self, game: Game, max_effort: Int? = none) {
  spec is_whole = game.order is :least_shaded_first and max_effort is none
  require @shards.size == shard_count
  claim if succeeds { Budget.spend never failed OutOfMemory }

  // Unless it's told that it may stop early, it only does so at a meeting.
  claim if succeeds and is_whole and not @has_met() { @keeps_track_of(game, old self) }

  count = (@origins.size / game.thresholds.min_origins_per_explorer).clamp(1, max_explorers)
  while @explorers.size < count { @explorers.push(Explorer.new(game.numbering.ranger_count)) }

  var is_first_pass = true
  while is_first_pass or not @explorers[..count].all(explorer => explorer.is_done()) {
    invariant @shards.size == shard_count and count <= @explorers.size
    invariant if is_first_pass {
      @has_same_states(old self)
    } else {
      not is_whole or @has_explored(game, old self, count)
    }

    spec before = self
    run_explorers(game, @shards, @origins, edit @explorers[..count], is_first_pass)
    spec offered = self
    take_in(game, edit @shards, @explorers[..count], edit @budget)
    @queue_discoveries()
    proof if is_whole and not @has_met() {
      pass_loses_nothing(game, old self, before, offered, self, count, is_first_pass)
    }

    is_first_pass = false
    if max_effort is some(limit) and @effort() >= limit { break }
    if game.order is :least_shaded_first and @has_met() { break }
  }

  spec done = self
  @explored_count += @origins.size
  @origins.clear()
  proof if is_whole and not @has_met() {
    done_explorers_owe_nothing(game, old self, done, self, count)
    round_keeps_track(game, old self, self)
  }
}

// On the first pass, each explorer is given a share of the origins. Then each runs until it pauses.
fn run_explorers(
  game: Game,
  shards: [Shard],
  origins: [Origin],
  edit explorers: [Explorer],
  is_first_pass: Bool,
) {
  require explorers.size > 0
  claim if game.order is :least_shaded_first {
    have_run(game, shards, origins, old explorers, explorers, is_first_pass)
  }

  count = explorers.size
  each_on_threads(edit explorers, count > 1, (i, edit explorer) => {
    run_share(
      game,
      shards,
      origins,
      edit explorer,
      origins.size * i / count,
      origins.size * (i + 1) / count,
      is_first_pass,
    )
  })

  proof if game.order is :least_shaded_first {
    shares_cover_all(game, shards, origins, old explorers, explorers, is_first_pass)
  }
}

fn run_share(
  game: Game,
  shards: [Shard],
  origins: [Origin],
  edit explorer: Explorer,
  first: Size,
  end: Size,
  is_first_pass: Bool,
) {
  claim if game.order is :least_shaded_first {
    has_run(game, shards, origins, old explorer, explorer, first, end, is_first_pass)
  }

  if is_first_pass { explorer.assign(game, shards, origins, first, end) }
  explorer.run(game, shards)
}

pub fn Frontier.effort(self) -> Int { @explorers.sum(explorer => explorer.effort) }

pub fn Frontier.bytes_left(self) -> Size { @budget.bytes_left }

pub fn Frontier.has_met(self) -> Bool { not @meetings.is_empty() }

pub fn Frontier.shortest_itinerary(self) -> List<Waypoint>? {
  @states.shortest_itinerary(@meetings)
}

fn take_in(game: Game, edit shards: [Shard], explorers: [Explorer], edit budget: Budget) {
  claim if succeeds and game.order is :least_shaded_first {
    every i, shard in shards { has_taken_share(game, (old shards)[i], shard, explorers, i) }
  }

  var total = 0
  for i in 0..shards.size {
    invariant every j, shard in shards { shard.holds_same_as((old shards)[j]) }

    count = explorers.sum(explorer => explorer.candidates_by_shard[i].size)
    shards[i].prepare(count, edit budget)
    total += count
  }

  spec prepared = shards[..]
  each_on_threads(
    edit shards,
    total >= game.thresholds.min_candidates_for_threads,
    (i, edit shard) => { take_in_share(game, edit shard, explorers, i) },
  )
  prove every i, shard in shards {
    if game.order is :least_shaded_first {
      has_taken_share(game, (old shards)[i], shard, explorers, i)
    }
  } by {
    preparing_changes_nothing(game, (old shards)[i], prepared[i], shard, explorers, i)
  }
}

fn take_in_share(game: Game, edit shard: Shard, explorers: [Explorer], index: Int) {
  claim if game.order is :least_shaded_first {
    shard.has_taken_in(game, old shard, share_of(explorers, index))
  }

  for i, explorer in explorers {
    invariant if game.order is :least_shaded_first {
      shard.has_taken_in(game, old shard, share_of(explorers[..i], index))
    }

    shard.consider(game, explorer.candidates_by_shard[index])
  }
}

fn Frontier.queue_discoveries(edit self) {
  claim @shards == old @shards and @explorers == old @explorers
  claim if succeeds and not @has_met() {
    @queues_all_of(old self)
      and every shard in @shards { @has_queued(shard.discoveries, shard.discoveries.size) }
  }

  for s in 0..@shards.size {
    invariant @shards == old @shards and @explorers == old @explorers
    invariant @has_met()
      or (@queues_all_of(old self) and every j in 0..s {
        @has_queued(@shards[j].discoveries, @shards[j].discoveries.size)
      })

    for d in 0..@shards[s].discoveries.size {
      invariant @shards == old @shards and @explorers == old @explorers
      invariant @has_met()
        or (@queues_all_of(old self)
          and @has_queued(@shards[s].discoveries, d)
          and every j in 0..s {
            @has_queued(@shards[j].discoveries, @shards[j].discoveries.size)
          })

      @queue_discovery(@shards[s].discoveries[d])
    }
  }
}

inline fn Frontier.queue_discovery(edit self, discovery: Discovery) {
  spec found = discovery.candidate
  claim @shards == old @shards and @explorers == old @explorers
  claim if succeeds and not @has_met() {
    not (old self).has_met()
      and @queues_all_of(old self)
      and if is_discovery_of(discovery, found.team, found.shaded) {
        is_queued(@queue, @states, found.team, found.shaded)
      }
  }

  Candidate { team, shaded, origin, .. } = discovery.candidate
  parent = @states.id_of(edit @origins[origin], edit @budget)
  @fewest_shaded = min(@fewest_shaded, shaded.count_ones())
  if discovery.is_meeting { @meetings.push(team) }
  id = @states.add(State { team, shaded, parent }, edit @budget)
  if discovery.priority is some(priority) {
    @queue.push(Ticket { id, is_first_visit: true }, priority, edit @budget)
  }
}

inline fn each_on_threads<T: Any>(edit items: [T], is_worth_it: Bool, work: pure fn(Int, edit T)) {
  if is_worth_it { return items.parallel_each(work) }
  for i, edit item in items { work(i, edit item) }
}
