// The standings depend only on what the figures come to, and not on how they're worked out. So the
// code's figures can be swapped for a specification's, wherever the code's calls came to an end.
part of ranking

// Whether asking for a figure fails. Only in this form is it false of a call that doesn't end.
spec fn is_refused<E>(
  criterion: Criterion,
  player: Player,
  tied: [Player],
  figure: fn(Criterion, Player, [Player]) -> Value? fails E,
) -> Bool {
  not if ask(criterion, player, tied, figure) fails _ { false }
}

// The calls that decide what a criterion does to a tie came to an end.
spec fn was_answered<E>(
  criterion: Criterion,
  tied: [Player],
  figure: fn(Criterion, Player, [Player]) -> Value? fails E,
) -> Bool {
  not applies(criterion, tied)
    or any player in tied { is_refused(criterion, player, tied, figure) }
    or every player in tied { ask(criterion, player, tied, figure) returns _ }
}

// So did those of every criterion and tie that the procedure brings this player to.
spec fn was_followed<E>(
  player: Player,
  chain: [Criterion],
  tied: [Player],
  figure: fn(Criterion, Player, [Player]) -> Value? fails E,
) -> Bool {
  decreases tied.size

  position = chain.find_where(criterion => effect_of(criterion, tied, figure) is not :passed_over)
    else return every criterion in chain { was_answered(criterion, tied, figure) }
  if not every criterion in chain[..position + 1] { was_answered(criterion, tied, figure) } {
    return false
  }

  if effect_of(chain[position], tied, figure) is :stops { return true }
  level = level_with(chain[position], player, tied, figure)
  level.size == 1 or level.size < tied.size and was_followed(player, chain, level, figure)
}

spec fn were_all_followed<E>(
  chain: [Criterion],
  players: [Player],
  figure: fn(Criterion, Player, [Player]) -> Value? fails E,
) -> Bool {
  every player in players { was_followed(player, chain, players, figure) }
}

spec fn was_followed_to_a_stop<E>(
  chain: [Criterion],
  players: [Player],
  figure: fn(Criterion, Player, [Player]) -> Value? fails E,
) -> Bool {
  any player in players {
    is_stopped(player, chain, players, figure) and was_followed(player, chain, players, figure)
  }
}

// Wherever a call of `figure` returns or fails, `other` does the same.
pub spec fn agrees_with<E>(
  figure: fn(Criterion, Player, [Player]) -> Value? fails E,
  other: fn(Criterion, Player, [Player]) -> Value? fails NoFigure,
) -> Bool {
  every criterion: Criterion {
    every player: Player {
      every tied: List<Player> { agree_on(criterion, player, tied, figure, other) }
    }
  }
}

spec fn agree_on<E>(
  criterion: Criterion,
  player: Player,
  tied: [Player],
  figure: fn(Criterion, Player, [Player]) -> Value? fails E,
  other: fn(Criterion, Player, [Player]) -> Value? fails NoFigure,
) -> Bool {
  if is_refused(criterion, player, tied, figure) { return other(criterion, player, tied) fails _ }
  if ask(criterion, player, tied, figure) returns _ {
    figure(criterion, player, tied) returns own
      and other(criterion, player, tied) returns theirs
      and identical(own, theirs)
  }
}

// What `rank` claims of one figure holds of any other that agrees with it.
pub proof fn same_answer<E>(
  chain: [Criterion],
  players: [Player],
  figure: fn(Criterion, Player, [Player]) -> Value? fails E,
  other: fn(Criterion, Player, [Player]) -> Value? fails NoFigure,
) {
  require agrees_with(figure, other)
  claim if was_followed_to_a_stop(chain, players, figure) { must_stop_by(chain, players, other) }
  claim every standings: List<Standing> {
    if were_all_followed(chain, players, figure)
        and are_standings(standings, chain, players, figure) {
      are_standings_by(standings, chain, players, other)
    }
  } by {
    prove every standing in standings { is_earned(standing, chain, players, 1, other) } by {
      same_place(standing, chain, players, 1, figure, other)
    }
  }

  prove every player in players {
    if was_followed(player, chain, players, figure) {
      is_stopped(player, chain, players, other) == is_stopped(player, chain, players, figure)
    }
  } by {
    same_stop(player, chain, players, figure, other)
  }
}

proof fn same_effect<E>(
  criterion: Criterion,
  tied: [Player],
  figure: fn(Criterion, Player, [Player]) -> Value? fails E,
  other: fn(Criterion, Player, [Player]) -> Value? fails NoFigure,
) {
  require agrees_with(figure, other), was_answered(criterion, tied, figure)
  claim effect_of(criterion, tied, other) == effect_of(criterion, tied, figure)

  prove every each in tied { agree_on(criterion, each, tied, figure, other) }
}

// The same criterion decides the tie, in the same way.
proof fn same_step<E>(
  player: Player,
  chain: [Criterion],
  tied: [Player],
  figure: fn(Criterion, Player, [Player]) -> Value? fails E,
  other: fn(Criterion, Player, [Player]) -> Value? fails NoFigure,
) {
  require agrees_with(figure, other), tied.has(player), was_followed(player, chain, tied, figure)

  spec found = chain.find_where(criterion => effect_of(criterion, tied, figure) is not :passed_over)
  claim chain.find_where(criterion => effect_of(criterion, tied, other) is not :passed_over)
    == found
  claim if found is some(at) {
    effect_of(chain[at], tied, other) == effect_of(chain[at], tied, figure)
      and was_answered(chain[at], tied, figure)
  }

  prove every criterion in chain {
    if was_answered(criterion, tied, figure) {
      effect_of(criterion, tied, other) == effect_of(criterion, tied, figure)
    }
  } by {
    same_effect(criterion, tied, figure, other)
  }
}

proof fn same_level<E>(
  criterion: Criterion,
  player: Player,
  tied: [Player],
  figure: fn(Criterion, Player, [Player]) -> Value? fails E,
  other: fn(Criterion, Player, [Player]) -> Value? fails NoFigure,
) {
  require agrees_with(figure, other), was_answered(criterion, tied, figure)
  require tied.has(player), effect_of(criterion, tied, figure) is :splits
  claim level_with(criterion, player, tied, other) == level_with(criterion, player, tied, figure)
  claim ahead_of(criterion, player, tied, other) == ahead_of(criterion, player, tied, figure)
  claim level_with(criterion, player, tied, figure).has(player)
  claim figure(criterion, player, tied) returns own
    and other(criterion, player, tied) returns theirs
    and identical(own, theirs)

  prove every each in tied { agree_on(criterion, each, tied, figure, other) }
  prove every each in tied {
    figure(criterion, each, tied) returns own
      and other(criterion, each, tied) returns theirs
      and identical(own, theirs)
  }

  prove every each in tied {
    beats(criterion, each, player, tied, other) == beats(criterion, each, player, tied, figure)
      and beats(criterion, player, each, tied, other)
        == beats(criterion, player, each, tied, figure)
  }
}

proof fn same_stop<E>(
  player: Player,
  chain: [Criterion],
  tied: [Player],
  figure: fn(Criterion, Player, [Player]) -> Value? fails E,
  other: fn(Criterion, Player, [Player]) -> Value? fails NoFigure,
) {
  decreases tied.size
  require agrees_with(figure, other), tied.has(player), was_followed(player, chain, tied, figure)
  claim is_stopped(player, chain, tied, other) == is_stopped(player, chain, tied, figure)

  same_step(player, chain, tied, figure, other)
  found = chain.find_where(criterion => effect_of(criterion, tied, figure) is not :passed_over)
  if found is some(position) and effect_of(chain[position], tied, figure) is :splits {
    same_level(chain[position], player, tied, figure, other)
    level = level_with(chain[position], player, tied, figure)
    if level.size != 1 { same_stop(player, chain, level, figure, other) }
  }
}

// Where nothing stops the run, the first criterion that isn't passed over is the first to separate.
proof fn splits_first<E>(
  player: Player,
  chain: [Criterion],
  tied: [Player],
  figure: fn(Criterion, Player, [Player]) -> Value? fails E,
) {
  require not is_stopped(player, chain, tied, figure)
  claim chain.find_where(criterion => separates(criterion, tied, figure))
    == chain.find_where(criterion => effect_of(criterion, tied, figure) is not :passed_over)
}

proof fn same_place<E>(
  standing: Standing,
  chain: [Criterion],
  tied: [Player],
  place: Int,
  figure: fn(Criterion, Player, [Player]) -> Value? fails E,
  other: fn(Criterion, Player, [Player]) -> Value? fails NoFigure,
) {
  decreases tied.size
  require agrees_with(figure, other), tied.has(standing.player)
  require was_followed(standing.player, chain, tied, figure)
  require not is_stopped(standing.player, chain, tied, figure)
  require is_earned(standing, chain, tied, place, figure)
  claim is_earned(standing, chain, tied, place, other)

  player = standing.player
  same_stop(player, chain, tied, figure, other)
  same_step(player, chain, tied, figure, other)
  splits_first(player, chain, tied, figure)
  splits_first(player, chain, tied, other)
  if chain.find_where(criterion => separates(criterion, tied, figure)) is some(position) {
    same_level(chain[position], player, tied, figure, other)
    level = level_with(chain[position], player, tied, figure)
    new_place = place + ahead_of(chain[position], player, tied, figure)
    if level.size != 1 { same_place(standing, chain, level, new_place, figure, other) }
  }
}
