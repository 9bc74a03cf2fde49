// The figures leave no choice: they allow one list of standings, or else the run has to stop.
part of ranking

pub spec fn are_equal(
  figure: fn(Criterion, Player, [Player]) -> Value? fails NoFigure,
  other: fn(Criterion, Player, [Player]) -> Value? fails NoFigure,
) -> Bool {
  every criterion: Criterion {
    every player: Player {
      every tied: List<Player> { are_equal_on(criterion, player, tied, figure, other) }
    }
  }
}

spec fn are_equal_on(
  criterion: Criterion,
  player: Player,
  tied: [Player],
  figure: fn(Criterion, Player, [Player]) -> Value? fails NoFigure,
  other: fn(Criterion, Player, [Player]) -> Value? fails NoFigure,
) -> Bool {
  if figure(criterion, player, tied) returns own {
    other(criterion, player, tied) returns theirs and identical(own, theirs)
  } else {
    other(criterion, player, tied) fails _
  }
}

pub proof fn standings_are_unique(
  standings: [Standing],
  chain: [Criterion],
  players: [Player],
  figure: fn(Criterion, Player, [Player]) -> Value? fails NoFigure,
  other: fn(Criterion, Player, [Player]) -> Value? fails NoFigure,
) {
  require are_equal(figure, other), are_standings_by(standings, chain, players, figure)
  claim not must_stop_by(chain, players, other)
  claim every rival: List<Standing> {
    if are_standings_by(rival, chain, players, other) { identical(rival, standings) }
  } by {
    prove every a in standings {
      every b in rival {
        if a.player == b.player { identical(a, b) }
      }
    } by {
      one_standing(a, b, chain, players, 1, figure, other)
    }

    one_order(standings, rival, players)
  }

  prove every player in players { not is_stopped(player, chain, players, other) } by {
    equal_stops(player, chain, players, figure, other)
  }
}

proof fn one_order(standings: [Standing], rival: [Standing], players: [Player]) {
  require lists_each_once(standings, players), lists_each_once(rival, players)
  require are_in_order(standings), are_in_order(rival)
  require every a in standings {
    every b in rival {
      if a.player == b.player { identical(a, b) }
    }
  }

  claim identical(rival, standings)

  prove every a in standings { rival.count(b => b.player == a.player) > 0 }
  prove every b in rival { standings.count(a => a.player == b.player) > 0 }

  same_members_sorted(rival, standings, (a, b) => is_listed_before(a, b))
}

proof fn equal_effects(
  criterion: Criterion,
  tied: [Player],
  figure: fn(Criterion, Player, [Player]) -> Value? fails NoFigure,
  other: fn(Criterion, Player, [Player]) -> Value? fails NoFigure,
) {
  require are_equal(figure, other), tied.size <= Size.max_items()
  claim separates(criterion, tied, other) == separates(criterion, tied, figure)
  claim effect_of(criterion, tied, other) == effect_of(criterion, tied, figure)

  prove every each in tied { are_equal_on(criterion, each, tied, figure, other) }
}

proof fn equal_levels(
  criterion: Criterion,
  player: Player,
  tied: [Player],
  figure: fn(Criterion, Player, [Player]) -> Value? fails NoFigure,
  other: fn(Criterion, Player, [Player]) -> Value? fails NoFigure,
) {
  require are_equal(figure, other), tied.size <= Size.max_items()
  claim are_equal_on(criterion, player, tied, figure, other)
  claim level_with(criterion, player, tied, other) == level_with(criterion, player, tied, figure)
  claim ahead_of(criterion, player, tied, other) == ahead_of(criterion, player, tied, figure)

  prove every each in tied {
    beats(criterion, each, player, tied, other) == beats(criterion, each, player, tied, figure)
      and beats(criterion, player, each, tied, other)
        == beats(criterion, player, each, tied, figure)
  } by {
    prove are_equal_on(criterion, each, tied, figure, other)
    prove are_equal_on(criterion, player, tied, figure, other)
  }

  filter_same(
    tied,
    each => not beats(criterion, each, player, tied, other)
      and not beats(criterion, player, each, tied, other),
    each => not beats(criterion, each, player, tied, figure)
      and not beats(criterion, player, each, tied, figure),
  )
}

proof fn equal_stops(
  player: Player,
  chain: [Criterion],
  tied: [Player],
  figure: fn(Criterion, Player, [Player]) -> Value? fails NoFigure,
  other: fn(Criterion, Player, [Player]) -> Value? fails NoFigure,
) {
  decreases tied.size
  require are_equal(figure, other), tied.size <= Size.max_items()
  claim is_stopped(player, chain, tied, other) == is_stopped(player, chain, tied, figure)

  prove every criterion in chain {
    effect_of(criterion, tied, other) == effect_of(criterion, tied, figure)
  } by {
    equal_effects(criterion, tied, figure, other)
  }

  found = chain.find_where(criterion => effect_of(criterion, tied, figure) is not :passed_over)
  prove chain.find_where(criterion => effect_of(criterion, tied, other) is not :passed_over)
    == found
  if found is some(position) {
    equal_levels(chain[position], player, tied, figure, other)
    level = level_with(chain[position], player, tied, figure)
    if level.size < tied.size { equal_stops(player, chain, level, figure, other) }
  }
}

proof fn one_standing(
  a: Standing,
  b: Standing,
  chain: [Criterion],
  tied: [Player],
  place: Int,
  figure: fn(Criterion, Player, [Player]) -> Value? fails NoFigure,
  other: fn(Criterion, Player, [Player]) -> Value? fails NoFigure,
) {
  decreases tied.size
  require are_equal(figure, other), a.player == b.player, tied.size <= Size.max_items()
  require is_earned(a, chain, tied, place, figure), is_earned(b, chain, tied, place, other)
  claim identical(a, b)

  prove every criterion in chain {
    separates(criterion, tied, other) == separates(criterion, tied, figure)
  } by {
    equal_effects(criterion, tied, figure, other)
  }

  found = chain.find_where(criterion => separates(criterion, tied, figure))
  prove chain.find_where(criterion => separates(criterion, tied, other)) == found
  if found is some(position) {
    equal_levels(chain[position], a.player, tied, figure, other)
    level = level_with(chain[position], a.player, tied, figure)
    new_place = place + ahead_of(chain[position], a.player, tied, figure)
    if level.size != 1 { one_standing(a, b, chain, level, new_place, figure, other) }
  }
}
