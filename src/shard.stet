// The teams are dealt out among shards, so that several threads can add masks at once. The number
// of shards is fixed, so the search takes the same course on any number of cores.
import ./game { Game }
import ./memory { Budget }
import ./park { Clearing, Clearings }
import ./priority { Priority, of_state }
import ./states { Origin }
import ./team { Team }
import ./visited { Visited }

pub const shard_count = 8

// A state that's one turn on from one of the round's origins, or a mirror image of one. If its own
// image has a lower team and is a candidate too, it's only noted so as to discard its repeats.
pub data Candidate { team: Team, shaded: Clearings, origin: u32, has_lower_image: Bool = false }

// A candidate that no earlier state rules out. It has a priority if it's worth exploring.
pub data Discovery { candidate: Candidate, priority: Priority?, is_meeting: Bool }

pub type Shard {
  rangers: List<Clearing>,  // scratch space
  pub readonly visited: Visited,
  pub readonly discoveries: List<Discovery> = [],
}

pub fn Shard.new(ranger_count: Size, edit budget: Budget) -> Shard {
  Shard { rangers: List.filled(ranger_count, 0), visited: Visited.new(edit budget) }
}

pub inline fn shard_of(team: Team) -> Int { Int((team *% 0x9e37_79b9_7f4a_7c15) >> 61) }

// A state needn't be explored if a smaller mask has been found for its team. A start has the
// largest mask that its team can have.
pub inline fn Shard.is_beaten(self, origin: Origin) -> Bool {
  if origin.id is none { return @visited.has_team(origin.team) }
  not @visited.has(origin.team, origin.shaded)
}

// Forgets the last round's discoveries, and pays for this many candidates.
pub fn Shard.prepare(edit self, candidate_count: Size, edit budget: Budget) {
  @discoveries.clear()
  @visited.make_room(candidate_count, edit budget)
}

pub simd fn Shard.consider(edit self, game: Game, candidates: [Candidate]) {
  for i, candidate in candidates {
    if candidates.get(i + 4) is some(later) { @visited.prefetch(later.team) }
    if @visited.covers(candidate.team, candidate.shaded) { continue }
    if candidate.has_lower_image {
      @visited.add(candidate.team, candidate.shaded, replaces: true)
      continue
    }

    game.numbering.unpack(candidate.team, candidate.shaded, edit @rangers)
    savable = game.terrain.savable(@rangers, candidate.shaded)
    if savable == 0 and game.order is :least_shaded_first { continue }
    trimmed = game.terrain.trim(@rangers, candidate.shaded, savable)
    is_new = savable & ~trimmed != 0
      and trimmed != game.terrain.shaded_at_start(@rangers)
      and (trimmed == candidate.shaded or not @visited.covers(candidate.team, trimmed))
    match game.order {
      :least_shaded_first => if is_new {
        @keep(
          game,
          Candidate { ..candidate, shaded: trimmed },
          of_state(game.terrain, @rangers, trimmed),
        )
      }
      // Trimming can hide a meeting for a turn or two, so the shortest plan needs the exact masks.
      :oldest_first => @keep(game, candidate, if is_new { 0 } else { none })
    }
  }
}

// A state that won't be explored replaces no mask, since it may be relying on that one to be.
// Halves that weren't found in order of age tend to overlap, and would make a plan up to twice as
// long.
inline fn Shard.keep(edit self, game: Game, state: Candidate, priority: Priority?) {
  is_meeting =
    state.shaded == 0 or (game.order is :oldest_first and @visited.meets(state.team, state.shaded))
  @visited.add(state.team, state.shaded, replaces: priority is not none)
  @discoveries.push(Discovery { candidate: state, priority, is_meeting })
}
