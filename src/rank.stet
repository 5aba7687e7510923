// The terms in which the search is proved to overlook no plan. There's no code here.
//
// A state's rank is what it costs to catch the pony from there, and then its team's number. The
// search only ever drops a state, a turn or a walk if it knows of a start or a kept state whose
// rank is no higher, and the turns from a state lead to one whose rank is lower. Ranks can't fall
// forever, so if there's a plan, the search can't run out of states before it finds one.
import ./chase {
  Moves, Places, after, can_catch, cost_of, ends, hidden, is_as_good, is_state, opens, saves_only,
}
import ./game { Game }
import ./mapping { images_of }
import ./park { Clearing, Clearings, max_clearings }
import ./proofs/ordering { is_rising }
import ./rules { Move }
import ./symmetry { Symmetry, mirror_keeps_plans }
import ./team { Team, order_is_ignored }
import ./visited { no_mask }

part proofs/rank

pub spec data Rank { value: Int }

// The pony can be caught from this state, whose rank is at most `rank`.
pub spec fn wins(game: Game, team: Int, shaded: Clearings, rank: Int) -> Bool {
  opaque

  any placed: Places {
    game.numbering.number(placed.rangers) == team
      and rangers_win(game, placed.rangers, shaded, rank)
  }
}

pub spec fn rangers_win(game: Game, rangers: [Clearing], shaded: Clearings, rank: Int) -> Bool {
  game.numbering.fits(rangers)
    and is_state(game.terrain, rangers, shaded)
    and can_catch(game.terrain, rangers, shaded, allowance(game.numbering.number(rangers), rank))
}

// What a team's plan may cost, within a rank.
pub spec fn allowance(team: Int, rank: Int) -> Int {
  opaque

  claim 0 <= rank - (result * (1 << 64) + min(max(team, 0), u64.max_value())) < 1 << 64

  (rank - min(max(team, 0), u64.max_value())).floor_div(1 << 64)
}

pub spec fn is_start_state(game: Game, team: Team, shaded: Clearings) -> Bool {
  opaque

  any placed: Places {
    game.numbering.fits(placed.rangers)
      and game.numbering.number(placed.rangers) == team
      and shaded == hidden(game.terrain, placed.rangers)
  }
}

pub spec fn some_start_wins(game: Game, rank: Int) -> Bool {
  opaque

  any placed: Places {
    rangers_win(game, placed.rangers, hidden(game.terrain, placed.rangers), rank)
  }
}
