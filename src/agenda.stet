// Decides which of a round's origins are worth exploring, and which of their rangers' walks are.
//
// Suppose that a ranger walks from A to B. If the tables have a state that's as good, except that
// the ranger is already at B, they can stay there while the others make the same moves. That turn
// does at least as well with one walker fewer, so the walk needn't be tried with any of the others'
// moves.
import ./effort { misses_per_effort }
import ./game { Game }
import ./park { Clearing, Clearings, each_clearing, only }
import ./shard { Shard, shard_of }
import ./states { Origin }
import ./symmetry { lowest_team }
import ./team { Team, prime_of }

// Lookups are made this many at a time, so that their cache misses overlap.
pub const lookup_batch = 64

// An origin to explore, trimmed. Only the turns that shade none of `kept` are wanted.
pub data Job { origin: u32, shaded: Clearings, savable: Clearings, kept: Clearings }

// The state that would make one walk redundant. `ranger` is an index into `Agenda.walks`.
type Probe { team: Team, shaded: Clearings, ranger: u32, to: u8 }

pub type Agenda {
  rangers: List<Clearing>,  // scratch space
  probes: List<Probe> = [],
  pub readonly jobs: List<Job> = [],
  // For each job in turn, where each ranger is and where they might walk to.
  places: List<Clearing> = [],
  walks: List<Clearings> = [],
}

pub fn Agenda.new(ranger_count: Size) -> Agenda { Agenda { rangers: List.filled(ranger_count, 0) } }

pub inline fn Agenda.places_of(self, job: Size) -> [Clearing] { @places.chunk(job, @rangers.size) }

pub inline fn Agenda.walks_of(self, job: Size) -> [Clearings] { @walks.chunk(job, @rangers.size) }

// Makes the jobs for `origins[first..end]`. In order of age, this has to be done before the tables
// get the next layer's states, which take a turn longer to reach.
pub simd fn Agenda.fill(
  edit self,
  game: Game,
  shards: [Shard],
  origins: [Origin],
  first: Size,
  end: Size,
  edit effort: Int,
) {
  @jobs.clear()
  @places.clear()
  @walks.clear()
  for i in first..end {
    if origins.get(i + 8) is some(later) {
      shards[shard_of(later.team)].visited.prefetch(later.team)
    }

    origin = origins[i]

    // The starts take many rounds, so by now the tables may have states that are a turn further on.
    can_give_way = game.order is :least_shaded_first or origin.id is not none
    if can_give_way and shards[shard_of(origin.team)].is_beaten(origin) { continue }
    @add_job(game, origin, u32(i), can_give_way)
    if @probes.size >= lookup_batch { @drop_redundant_walks(shards, edit effort) }
  }

  @drop_redundant_walks(shards, edit effort)
  effort += end - first
}

inline fn Agenda.add_job(edit self, game: Game, origin: Origin, index: u32, can_give_way: Bool) {
  Game { terrain, numbering, symmetries, .. } = game
  numbering.unpack(origin.team, origin.shaded, edit @rangers)
  if symmetries.size > 1 and lowest_team(symmetries, numbering, @rangers) < origin.team { return }
  var shaded = origin.shaded, savable = terrain.savable(@rangers, shaded)
  if savable == 0 { return }

  // The other order keeps its states trimmed.
  if game.order is :oldest_first {
    shaded = terrain.trim(@rangers, shaded, savable)
    savable &= ~shaded
  }

  kept = if origin.keeps_ground { terrain.held_ground(@rangers, shaded) } else { 0 }
  @jobs.push(Job { origin: index, shaded, savable, kept })
  @places.extend(@rangers)
  if not numbering.is_by_primes {
    for here in @rangers { @walks.push(terrain.walks[here]) }
    return
  }

  needed = terrain.spread(savable, ~shaded, terrain.speed)
  for walker, from in @rangers {
    var others = u64(1), others_see = u64(0), walks = terrain.walks[from]
    for i, here in @rangers {
      others *= if i == walker { 1 } else { prime_of(here) }
      others_see |= if i == walker { 0 } else { terrain.views[here] }
    }

    each_clearing(walks, to => {
      seen = others_see | terrain.views[to]
      if needed & ~seen == 0 {
        // The start with that team is as good.
        walks &= ~only(to)
      } else if can_give_way {
        @probes.push(Probe {
          team: others * prime_of(to),
          shaded: terrain.everywhere & ~(needed | seen),
          ranger: u32(@walks.size),
          to: u8(to),
        })
      }
    })

    @walks.push(walks)
  }
}

inline fn Agenda.drop_redundant_walks(edit self, shards: [Shard], edit effort: Int) {
  for probe in @probes { shards[shard_of(probe.team)].visited.prefetch(probe.team) }
  var misses = 0
  for probe in @probes {
    is_covered =
      shards[shard_of(probe.team)].visited.covers_counting(probe.team, probe.shaded, edit misses)
    @walks[probe.ranger] &= ~(u64(is_covered) << probe.to)
  }

  effort += @probes.size + misses / misses_per_effort
  @probes.clear()
}
