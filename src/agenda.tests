import ./map_file
import ./memory { Budget }
import ./shard { Candidate, shard_count }
import ./terrain { Terrain }

// One ranger guards 0 and 1 from 2, and the other is at 5. The lookout only spoils the symmetry.
const map = "speed 2\ntrail 0, 1, 2, 3, 4, 5, 6, 7\nlookout 7: 6"

// Returns each job's walks, given where the second ranger is in the states that were found earlier.
fn walks_after(earlier: [Clearing]) -> List<List<Clearings>> {
  game = Game.new(Terrain.of(map_file.parse(map)), 2, :least_shaded_first)
  var budget = Budget { bytes_left: 1 << 20 }
  var shards = List.filled(shard_count, Shard.new(2, edit budget))
  for here in earlier {
    team = game.numbering.team_of([2, here])
    edit shard = shards[shard_of(team)]
    shard.prepare(1, edit budget)
    shard.consider(game, [Candidate { team, shaded: 0b1111_1000 & ~only(here), origin: 0 }])
  }

  origin = Origin { team: game.numbering.team_of([2, 5]), shaded: 0b1101_1000, id: 0 }
  var agenda = Agenda.new(2), effort = 0
  agenda.fill(game, shards, [origin], 0, 1, edit effort)
  agenda.jobs.map(job => copy agenda.walks_of(job))
}

test "a walk is dropped once a state as good has the ranger at its far end" {
  expect walks_after([5]) == [[0b1010, 0b101_0000]]
  expect walks_after([5, 4]) == [[0b1010, 0b100_0000]]
  expect walks_after([5, 4, 6]) == [[0b1010, 0]]
}

test "a state that's no longer in the tables gets no job" { expect walks_after([4]).is_empty() }
