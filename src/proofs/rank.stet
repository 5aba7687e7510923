// How ranks go along with states.
part of rank

pub proof fn team_wins(game: Game, rangers: [Clearing], shaded: Clearings, rank: Int) {
  require rangers_win(game, rangers, shaded, rank)
  claim wins(game, game.numbering.number(rangers), shaded, rank)
  claim if shaded == hidden(game.terrain, rangers) { some_start_wins(game, rank) }
}

pub proof fn unpacked_rangers_win(
  game: Game,
  team: Team,
  shaded: Clearings,
  rank: Int,
  rangers: [Clearing],
) {
  require wins(game, team, shaded, rank), game.numbering.is_unpacked(team, rangers)
  claim rangers_win(game, rangers, shaded, rank)
    and is_rising(rangers)
    and game.numbering.number(rangers) == team

  prove every placed: Places {
    if game.numbering.number(placed.rangers) == team
        and rangers_win(game, placed.rangers, shaded, rank) {
      rangers_win(game, rangers, shaded, rank) and game.numbering.number(rangers) == team
    }
  } by {
    reordered_rangers_win(game, placed.rangers, rangers, shaded, rank)
  }
}

pub proof fn reordered_rangers_win(
  game: Game,
  rangers: [Clearing],
  reordered: [Clearing],
  shaded: Clearings,
  rank: Int,
) {
  require rangers_win(game, rangers, shaded, rank), is_permutation(rangers, reordered)
  claim rangers_win(game, reordered, shaded, rank)
    and game.numbering.number(reordered) == game.numbering.number(rangers)
  claim hidden(game.terrain, reordered) == hidden(game.terrain, rangers)

  cost = allowance(game.numbering.number(rangers), rank)
  order_is_ignored(game.numbering, rangers, reordered)
  chase.order_hides_nothing(game.terrain, rangers, reordered)
  chase.less_is_easier(game.terrain, rangers, shaded, cost, reordered, shaded, cost)
}

pub proof fn less_shading_wins(
  game: Game,
  team: Int,
  shaded: Clearings,
  less: Clearings,
  rank: Int,
) {
  require wins(game, team, shaded, rank), less & ~shaded == 0
  claim wins(game, team, less, rank)

  prove every placed: Places {
    if game.numbering.number(placed.rangers) == team
        and rangers_win(game, placed.rangers, shaded, rank) {
      wins(game, team, less, rank)
    }
  } by {
    cost = allowance(team, rank)
    chase.less_is_easier(game.terrain, placed.rangers, shaded, cost, placed.rangers, less, cost)
  }
}

pub proof fn winner_is_a_state(game: Game, team: Int, shaded: Clearings, rank: Int) {
  require wins(game, team, shaded, rank)
  claim shaded != no_mask and rank >= 0

  prove every placed: Places {
    if rangers_win(game, placed.rangers, shaded, rank) { shaded != no_mask and rank >= 0 }
  } by {
    prove not has_bit(shaded, placed.rangers[0])
  }
}

// Whatever its team, a state whose plan costs less has a lower rank.
pub proof fn cheaper_rangers_win(
  game: Game,
  rangers: [Clearing],
  shaded: Clearings,
  cost: Int,
  dearer_team: Int,
  rank: Int,
) {
  require game.numbering.fits(rangers), is_state(game.terrain, rangers, shaded)
  require can_catch(game.terrain, rangers, shaded, cost), cost < allowance(dearer_team, rank + 1)
  claim rangers_win(game, rangers, shaded, rank)

  chase.less_is_easier(
    game.terrain,
    rangers,
    shaded,
    cost,
    rangers,
    shaded,
    allowance(game.numbering.number(rangers), rank),
  )
}

// The first turn of a plan for a state whose rank is at most one more than `rank`.
pub spec fn leads_down(
  game: Game,
  rangers: [Clearing],
  shaded: Clearings,
  rank: Int,
  moves: [Move],
) -> Bool {
  game.numbering.fits(rangers)
    and is_state(game.terrain, rangers, shaded)
    and opens(
      game.terrain,
      rangers,
      shaded,
      allowance(game.numbering.number(rangers), rank + 1),
      moves,
    )
}

pub proof fn winner_has_a_turn(game: Game, rangers: [Clearing], shaded: Clearings, rank: Int) {
  require rangers_win(game, rangers, shaded, rank + 1), shaded != 0
  claim any turn: Moves { leads_down(game, rangers, shaded, rank, turn.moves) }
}

pub proof fn turn_lowers_rank(
  game: Game,
  rangers: [Clearing],
  shaded: Clearings,
  rank: Int,
  moves: [Move],
) {
  require leads_down(game, rangers, shaded, rank, moves)
  claim wins(game, game.numbering.number(ends(moves)), after(game.terrain, moves, shaded), rank)
  claim if after(game.terrain, moves, shaded) == hidden(game.terrain, ends(moves)) {
    some_start_wins(game, rank)
  }

  (team, next) = (game.numbering.number(rangers), after(game.terrain, moves, shaded))
  chase.moves_stay_on_map(game.terrain, rangers, moves)
  chase.turn_leaves_a_state(game.terrain, moves, shaded)
  cheaper_rangers_win(
    game,
    ends(moves),
    next,
    allowance(team, rank + 1) - cost_of(moves),
    team,
    rank,
  )
}

// A state from which nothing can be saved is no better than a start.
pub proof fn stuck_state_needs_a_start(
  game: Game,
  rangers: [Clearing],
  shaded: Clearings,
  rank: Int,
) {
  require rangers_win(game, rangers, shaded, rank), saves_only(game.terrain, rangers, shaded, 0)
  claim some_start_wins(game, rank) and if shaded != 0 { some_start_wins(game, rank - 1) }

  if shaded == 0 {
    chase.clear_ground_is_savable(game.terrain, rangers, 0)
    return
  }

  winner_has_a_turn(game, rangers, shaded, rank - 1)
  prove every turn: Moves {
    if leads_down(game, rangers, shaded, rank - 1, turn.moves) { some_start_wins(game, rank - 1) }
  } by {
    chase.stuck_turn_shades_all(game.terrain, rangers, shaded, turn.moves)
    turn_lowers_rank(game, rangers, shaded, rank - 1, turn.moves)
  }

  start_wins_at_higher_rank(game, rank)
}

proof fn start_wins_at_higher_rank(game: Game, rank: Int) {
  require some_start_wins(game, rank - 1)
  claim some_start_wins(game, rank)

  prove every placed: Places {
    if rangers_win(game, placed.rangers, hidden(game.terrain, placed.rangers), rank - 1) {
      some_start_wins(game, rank)
    }
  } by {
    (rangers, team) = (placed.rangers, game.numbering.number(placed.rangers))
    shaded = hidden(game.terrain, rangers)
    chase.less_is_easier(
      game.terrain,
      rangers,
      shaded,
      allowance(team, rank - 1),
      rangers,
      shaded,
      allowance(team, rank),
    )
  }
}

pub proof fn trimmed_rangers_win(
  game: Game,
  rangers: [Clearing],
  shaded: Clearings,
  savable: Clearings,
  trimmed: Clearings,
  rank: Int,
) {
  require rangers_win(game, rangers, shaded, rank),
    saves_only(game.terrain, rangers, shaded, savable)
  require is_as_good(game.terrain, rangers, shaded, trimmed)
  claim wins(game, game.numbering.number(rangers), trimmed, rank)
  claim if savable & ~trimmed == 0 or trimmed == hidden(game.terrain, rangers) {
    some_start_wins(game, rank)
  }

  if savable & ~trimmed == 0 {
    chase.more_shading_saves_less(game.terrain, rangers, shaded, savable, trimmed)
    stuck_state_needs_a_start(game, rangers, trimmed, rank)
  }
}

// A mirror image has no higher a rank, and a lower one if its team is lower.
pub proof fn image_wins(
  game: Game,
  symmetry: Symmetry,
  rangers: [Clearing],
  shaded: Clearings,
  image: Clearings,
  rank: Int,
) {
  spec team = game.numbering.number(rangers)
  spec mirrored = game.numbering.number(images_of(symmetry, rangers))

  require game.symmetries.has(symmetry),
    rangers_win(game, rangers, shaded, rank),
    mirrored <= team <= u64.max_value()
  require every c in 0..max_clearings { has_bit(image, c) == symmetry.is_image(shaded, c) }

  claim wins(game, mirrored, image, rank)
    and if mirrored < team { wins(game, mirrored, image, rank - 1) }

  (images, cost) = (images_of(symmetry, rangers), allowance(team, rank))
  mirror_keeps_plans(game.terrain, symmetry, rangers, shaded, image, cost)
  chase.less_is_easier(game.terrain, images, image, cost, images, image, allowance(mirrored, rank))
}

pub proof fn lower_start_wins(
  game: Game,
  team: Team,
  shaded: Clearings,
  rank: Int,
  rangers: [Clearing],
) {
  require wins(game, team, shaded, rank + 1),
    is_start_state(game, team, shaded),
    game.numbering.is_unpacked(team, rangers)
  require any symmetry in game.symmetries {
    game.numbering.number(images_of(symmetry, rangers)) < team
  }

  claim some_start_wins(game, rank)

  unpacked_rangers_win(game, team, shaded, rank + 1, rangers)
  unpacked_start_is_hidden(game, team, shaded, rangers)
  prove every symmetry in game.symmetries {
    if game.numbering.number(images_of(symmetry, rangers)) < team { some_start_wins(game, rank) }
  } by {
    (images, cost) = (images_of(symmetry, rangers), allowance(team, rank + 1))
    (mirrored, image) = (game.numbering.number(images), hidden(game.terrain, images))
    mapping.start_keeps_plans(symmetry, game.terrain, game.terrain, rangers, cost)
    chase.less_is_easier(
      game.terrain,
      images,
      image,
      cost,
      images,
      image,
      allowance(mirrored, rank),
    )
  }
}

proof fn unpacked_start_is_hidden(game: Game, team: Team, shaded: Clearings, rangers: [Clearing]) {
  require is_start_state(game, team, shaded), game.numbering.is_unpacked(team, rangers)
  claim shaded == hidden(game.terrain, rangers)

  prove every placed: Places {
    if is_permutation(placed.rangers, rangers) {
      hidden(game.terrain, placed.rangers) == hidden(game.terrain, rangers)
    }
  } by {
    chase.order_hides_nothing(game.terrain, placed.rangers, rangers)
  }
}

pub proof fn winning_start_is_rising(game: Game, rank: Int) {
  require some_start_wins(game, rank)
  claim any placed: Places { is_winning_start(game, placed.rangers, rank) }

  prove every found: Places {
    if rangers_win(game, found.rangers, hidden(game.terrain, found.rangers), rank) {
      any placed: Places { is_winning_start(game, placed.rangers, rank) }
    }
  } by {
    (sorted, shaded) =
      (Places { rangers: ordering.in_order(found.rangers) }, hidden(game.terrain, found.rangers))
    reordered_rangers_win(game, found.rangers, sorted.rangers, shaded, rank)
  }
}

pub spec fn is_winning_start(game: Game, rangers: [Clearing], rank: Int) -> Bool {
  game.numbering.fits(rangers)
    and is_rising(rangers)
    and wins(game, game.numbering.number(rangers), hidden(game.terrain, rangers), rank)
}

pub proof fn no_start_wins(game: Game) {
  require every rank: Rank { not some_start_wins(game, rank.value) }
  claim chase.is_hopeless(game.terrain, game.numbering.ranger_count)

  prove every start: chase.Start {
    if game.numbering.fits(start.rangers) {
      not can_catch(game.terrain, start.rangers, hidden(game.terrain, start.rangers), start.cost)
    }
  } by {
    (shaded, rank) =
      (hidden(game.terrain, start.rangers), Rank { value: (start.cost + 1) * (1 << 64) - 1 })
    cheaper_rangers_win(game, start.rangers, shaded, start.cost, 0, rank.value)
    team_wins(game, start.rangers, shaded, rank.value)
  }

  unfold chase.is_hopeless(game.terrain, game.numbering.ranger_count)
}
