// One thread's share of a round: it tries the turns from some states, and passes on those that the
// tables don't rule out. It only reads the tables, so any number of explorers can work at once.
import ./game { Game }
import ./park { Clearing }
import ./shard { Candidate, Shard, shard_count, shard_of }
import ./states { Order, Origin }
import ./successors { Successors, max_endings }
import ./symmetry { lowest_team }

// Turns are looked up this many at a time, so that their cache misses overlap.
const lookup_batch = 64

// An explorer pauses once it has this many candidates, since one state can have millions of turns.
const max_candidates = 4096

pub type Explorer {
  order: Order,
  successors: Successors,
  rangers: List<Clearing>,
  // the origins that it has yet to begin
  next: Size = 0,
  end: Size = 0,
  unchecked: List<Candidate>,
  unchecked_count: Size = 0,
  candidate_count: Size = 0,
  pub readonly candidates_by_shard: List<List<Candidate>>,
  // the origins that it has begun, the turns that it has tried, and the blocks that it read in vain
  pub readonly effort: Int = 0,
}

pub fn Explorer.new(order: Order, ranger_count: Size) -> Explorer {
  Explorer {
    order,
    successors: Successors.new(),
    rangers: List.filled(ranger_count, 0),
    unchecked: List.filled(lookup_batch + max_endings, Candidate { team: 0, shaded: 0, origin: 0 }),
    candidates_by_shard: List.filled(shard_count, List<Candidate>()),
  }
}

pub fn Explorer.assign(edit self, first: Size, end: Size) { (@next, @end) = (first, end) }

pub fn Explorer.is_done(self) -> Bool { @next == @end and @successors.is_done }

// Replaces its candidates with the next ones.
pub simd fn Explorer.run(edit self, game: Game, shards: [Shard], origins: [Origin]) {
  for edit candidates in @candidates_by_shard { candidates.clear() }
  @candidate_count = 0
  while @candidate_count < max_candidates {
    if not @successors.is_done {
      @try_turns(game)
      if @unchecked_count >= lookup_batch { @look_up(game, shards) }
    } else if @next < @end {
      @begin(game, shards, origins[@next])
      @next += 1
      @effort += 1
    } else {
      break
    }
  }

  @look_up(game, shards)
}

inline fn Explorer.begin(edit self, game: Game, shards: [Shard], origin: Origin) {
  // In order of age, the state that beats this one may have taken a turn longer to reach.
  if @order is :least_shaded_first and shards[shard_of(origin.team)].is_beaten(origin) { return }
  game.numbering.unpack(origin.team, origin.shaded, edit @rangers)
  if game.symmetries.size > 1
      and lowest_team(game.symmetries, game.numbering, @rangers) < origin.team {
    return
  }

  savable = game.terrain.savable(@rangers, origin.shaded)
  if savable == 0 { return }
  trimmed = game.terrain.trim(@rangers, origin.shaded, savable)
  @successors.begin(game.terrain, game.numbering, @rangers, trimmed, savable & ~trimmed)
}

inline fn Explorer.try_turns(edit self, game: Game) {
  origin = u32(@next - 1)
  var count = @unchecked_count, tried = 0
  edit unchecked = @unchecked[..]
  @successors.advance(game.terrain, game.numbering, (team, shaded, is_progress) => {
    unchecked[count] = Candidate { team, shaded, origin }
    count += Int(is_progress)
    tried += 1
  })

  @unchecked_count = count
  @effort += tried
}

inline fn Explorer.look_up(edit self, game: Game, shards: [Shard]) {
  for turn in @unchecked[..@unchecked_count] {
    shards[shard_of(turn.team)].visited.prefetch(turn.team)
  }

  var misses = 0
  for i in 0..@unchecked_count {
    turn = @unchecked[i]
    if shards[shard_of(turn.team)].visited.covers_counting(turn.team, turn.shaded, edit misses) {
      continue
    }

    if game.symmetries.size > 1 { @pass_on_images(game, turn) } else { @pass_on(turn) }
  }

  @unchecked_count = 0
  @effort += misses
}

inline fn Explorer.pass_on(edit self, candidate: Candidate) {
  @candidates_by_shard[shard_of(candidate.team)].push(candidate)
  @candidate_count += 1
}

// Several images can have the lowest team. They're all kept, as any might be the one that meets.
fn Explorer.pass_on_images(edit self, game: Game, turn: Candidate) {
  game.numbering.unpack(turn.team, turn.shaded, edit @rangers)
  team = lowest_team(game.symmetries, game.numbering, @rangers)
  if team != turn.team { @pass_on(Candidate { ..turn, has_lower_image: true }) }
  for symmetry in game.symmetries {
    if symmetry.team_of(game.numbering, @rangers) != team { continue }
    @pass_on(Candidate { ..turn, team, shaded: symmetry.of_mask(turn.shaded) })
  }
}
