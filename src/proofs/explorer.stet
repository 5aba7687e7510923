// Where a turn that leads to a plan can be, on its way through an explorer.
part of explorer

// It has yet to try a turn that leads to a state of at most this rank.
pub spec fn Explorer.owes(self, game: Game, rank: Int) -> Bool {
  @agenda.owes(game, @next_job, rank)
    or (0 < @next_job <= @agenda.jobs.size
      and @agenda.jobs[@next_job - 1].kept == 0
      and will_win(game, @successors, rank))
}

spec fn will_win(game: Game, successors: Successors, rank: Int) -> Bool {
  opaque

  any team: Number {
    any mask: Clearings {
      successors.will_reach(game.terrain, game.numbering, team.value, mask)
        and wins(game, team.value, mask, rank)
    }
  }
}

spec fn Explorer.has_same_work(self, other: Explorer) -> Bool {
  @agenda == other.agenda and @next_job == other.next_job and @successors == other.successors
}

spec fn Explorer.has_unchecked(self, game: Game, rank: Int) -> Bool {
  has_winner(game, @unchecked, @unchecked_count, rank)
}

spec fn has_winner(game: Game, outcomes: [Outcome], count: Int, rank: Int) -> Bool {
  any i in 0..min(count, outcomes.size) { wins(game, outcomes[i].team, outcomes[i].shaded, rank) }
}

// One of its candidates has at most this rank.
pub spec fn Explorer.offers(self, game: Game, rank: Int) -> Bool {
  lists_a_winner(game, @candidates_by_shard, rank)
}

// Each candidate that's only noted does have an image of lower rank among the others.
pub spec fn Explorer.has_sound_notes(self, game: Game) -> Bool {
  are_notes_sound(game, @candidates_by_shard)
}

pub spec fn is_listed(by_shard: [List<Candidate>], candidate: Candidate) -> Bool {
  opaque

  home_of(candidate.team) < by_shard.size and by_shard[home_of(candidate.team)].has(candidate)
}

pub spec fn lists_a_winner(game: Game, by_shard: [List<Candidate>], rank: Int) -> Bool {
  opaque

  any candidate: Candidate {
    is_listed(by_shard, candidate) and wins(game, candidate.team, candidate.shaded, rank)
  }
}

pub spec fn are_notes_sound(game: Game, by_shard: [List<Candidate>]) -> Bool {
  opaque

  every candidate: Candidate {
    every rank: Rank {
      if candidate.has_lower_image
          and is_listed(by_shard, candidate)
          and wins(game, candidate.team, candidate.shaded, rank.value + 1) {
        lists_a_winner(game, by_shard, rank.value)
      }
    }
  }
}

spec fn has_passed_on(
  game: Game,
  earlier: [List<Candidate>],
  by_shard: [List<Candidate>],
  turn: Candidate,
) -> Bool {
  (if are_notes_sound(game, earlier) { are_notes_sound(game, by_shard) }) and every rank: Rank {
    if wins(game, turn.team, turn.shaded, rank.value) or lists_a_winner(game, earlier, rank.value) {
      lists_a_winner(game, by_shard, rank.value)
    }
  }
}

proof fn begun_turn_wins(
  game: Game,
  successors: Successors,
  rangers: [Clearing],
  shaded: Clearings,
  rank: Int,
  moves: [Move],
) {
  spec team = game.numbering.number(ends(moves))
  spec next = after(game.terrain, moves, shaded)

  require leads_down(game, rangers, shaded, rank, moves)
  require next == chase.hidden(game.terrain, ends(moves))
    or successors.will_reach(game.terrain, game.numbering, team, next)

  claim will_win(game, successors, rank) or some_start_wins(game, rank)

  turn_lowers_rank(game, rangers, shaded, rank, moves)
}

proof fn advanced_turn_wins(
  game: Game,
  earlier: Successors,
  successors: Successors,
  outcomes: [Outcome],
  rank: Int,
) {
  require will_win(game, earlier, rank)
  require every team: Number {
    every mask: Clearings {
      if earlier.will_reach(game.terrain, game.numbering, team.value, mask) {
        successors.will_reach(game.terrain, game.numbering, team.value, mask)
          or has_outcome(outcomes, team.value, mask)
      }
    }
  }

  claim will_win(game, successors, rank) or has_winner(game, outcomes, outcomes.size, rank)

  prove every team: Number {
    every mask: Clearings {
      every outcome in outcomes {
        if wins(game, team.value, mask, rank) and outcome.shaded & ~mask == 0 {
          wins(game, team.value, outcome.shaded, rank)
        }
      }
    }
  } by {
    less_shading_wins(game, team.value, mask, outcome.shaded, rank)
  }
}

proof fn no_notes_are_sound(game: Game, by_shard: [List<Candidate>]) {
  require every candidates in by_shard { candidates.size == 0 }
  claim are_notes_sound(game, by_shard)
}

proof fn longer_list_wins(game: Game, earlier: [List<Candidate>], by_shard: [List<Candidate>]) {
  require every other: Candidate {
    if is_listed(earlier, other) { is_listed(by_shard, other) }
  }

  claim every rank: Rank {
    if lists_a_winner(game, earlier, rank.value) { lists_a_winner(game, by_shard, rank.value) }
  }
}

proof fn candidate_is_passed_on(
  game: Game,
  earlier: [List<Candidate>],
  by_shard: [List<Candidate>],
  candidate: Candidate,
) {
  require not candidate.has_lower_image
  require every other: Candidate {
    is_listed(by_shard, other) == (other == candidate or is_listed(earlier, other))
  }

  claim has_passed_on(game, earlier, by_shard, candidate)

  longer_list_wins(game, earlier, by_shard)
}

// Nothing is taken off the lists, and the turn is only noted if its lowest team isn't its own.
spec fn only_adds_images(
  earlier: [List<Candidate>],
  by_shard: [List<Candidate>],
  turn: Candidate,
  lowest: Team,
) -> Bool {
  every other: Candidate {
    if is_listed(earlier, other) {
      is_listed(by_shard, other)
    } else {
      not is_listed(by_shard, other)
        or not other.has_lower_image
        or (other.team == turn.team and other.shaded == turn.shaded and lowest != turn.team)
    }
  }
}

spec fn is_image_listed(
  game: Game,
  by_shard: [List<Candidate>],
  symmetry: Symmetry,
  rangers: [Clearing],
  shaded: Clearings,
  lowest: Team,
) -> Bool {
  game.numbering.number(images_of(symmetry, rangers)) != lowest or any image: Candidate {
    is_listed(by_shard, image)
      and image.team == lowest
      and is_image_of(symmetry, shaded, image.shaded)
  }
}

spec fn is_image_of(symmetry: Symmetry, shaded: Clearings, image: Clearings) -> Bool {
  every c in 0..max_clearings { has_bit(image, c) == symmetry.is_image(shaded, c) }
}

spec fn is_lowest(game: Game, rangers: [Clearing], lowest: Team) -> Bool {
  (every symmetry in game.symmetries {
    lowest <= game.numbering.number(images_of(symmetry, rangers))
  })
    and (game.symmetries.size == 0 or any symmetry in game.symmetries {
      lowest == game.numbering.number(images_of(symmetry, rangers))
    })
}

proof fn images_are_passed_on(
  game: Game,
  earlier: [List<Candidate>],
  by_shard: [List<Candidate>],
  turn: Candidate,
  rangers: [Clearing],
  lowest: Team,
) {
  require game.numbering.is_unpacked(turn.team, rangers),
    is_lowest(game, rangers, lowest),
    only_adds_images(earlier, by_shard, turn, lowest)
  require every symmetry in game.symmetries {
    is_image_listed(game, by_shard, symmetry, rangers, turn.shaded, lowest)
  }

  claim has_passed_on(game, earlier, by_shard, turn)

  longer_list_wins(game, earlier, by_shard)
  prove every rank: Rank {
    if wins(game, turn.team, turn.shaded, rank.value) { lists_a_winner(game, by_shard, rank.value) }
  } by {
    lowest_image_wins(game, by_shard, turn, rangers, lowest, rank.value)
  }

  prove every rank: Rank {
    if lowest != turn.team and wins(game, turn.team, turn.shaded, rank.value + 1) {
      lists_a_winner(game, by_shard, rank.value)
    }
  } by {
    lowest_image_wins(game, by_shard, turn, rangers, lowest, rank.value + 1)
  }
}

proof fn lowest_image_wins(
  game: Game,
  by_shard: [List<Candidate>],
  turn: Candidate,
  rangers: [Clearing],
  lowest: Team,
  rank: Int,
) {
  require game.numbering.is_unpacked(turn.team, rangers),
    is_lowest(game, rangers, lowest),
    wins(game, turn.team, turn.shaded, rank)
  require every symmetry in game.symmetries {
    is_image_listed(game, by_shard, symmetry, rangers, turn.shaded, lowest)
  }

  claim lists_a_winner(game, by_shard, rank)
    and if lowest != turn.team { lists_a_winner(game, by_shard, rank - 1) }

  unpacked_rangers_win(game, turn.team, turn.shaded, rank, rangers)
  prove every symmetry in game.symmetries {
    if every c in 0..game.terrain.size { symmetry.images[c] == c } { lowest <= turn.team }
  }

  prove every symmetry in game.symmetries {
    every image: Candidate {
      if lowest == game.numbering.number(images_of(symmetry, rangers))
          and image.team == lowest
          and is_image_of(symmetry, turn.shaded, image.shaded) {
        wins(game, image.team, image.shaded, rank)
          and if lowest != turn.team { wins(game, image.team, image.shaded, rank - 1) }
      }
    }
  } by {
    image_wins(game, symmetry, rangers, turn.shaded, image.shaded, rank)
  }
}
