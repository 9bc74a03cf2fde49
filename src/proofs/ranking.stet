// The lemmas behind `rank`'s claims.
part of ranking

spec fn number_ahead(best: Best, entrant: Entrant, entrants: [Entrant]) -> Int {
  entrants.count(rival => if best is :highest {
    rival.figure.exceeds(entrant.figure)
  } else {
    entrant.figure.exceeds(rival.figure)
  })
}

// The entrants are the tied players, each with their figure for the criterion.
spec fn are_entrants<E>(
  entrants: [Entrant],
  criterion: Criterion,
  tied: [Player],
  figure: fn(Criterion, Player, [Player]) -> Value? fails E,
) -> Bool {
  entrants.map(entrant => entrant.player) == tied and every entrant in entrants {
    figure(criterion, entrant.player, tied) returns some(own) and own == entrant.figure
  }
}

proof fn same_test(
  entrants: [Entrant],
  on_entrant: fn(Entrant) -> Bool,
  on_player: fn(Player) -> Bool,
) {
  require every entrant in entrants { on_entrant(entrant) == on_player(entrant.player) }
  claim entrants.filter(on_entrant).map(entrant => entrant.player)
    == entrants.map(entrant => entrant.player).filter(on_player)
  claim entrants.count(on_entrant) == entrants.map(entrant => entrant.player).count(on_player)
}

// Grouping the entrants by their figures groups the players as the specification does.
proof fn level_of_entrants<E>(
  criterion: Criterion,
  tied: [Player],
  figure: fn(Criterion, Player, [Player]) -> Value? fails E,
  entrants: [Entrant],
  ahead: Int,
) {
  require are_entrants(entrants, criterion, tied, figure)
  claim entrants
      .filter(entrant => number_ahead(criterion.best, entrant, entrants) == ahead)
      .map(entrant => entrant.player)
    == tied.filter(each => ahead_of(criterion, each, tied, figure) == ahead)
  claim every player in tied { figure(criterion, player, tied) returns some(_) }
  claim if entrants.filter(entrant => number_ahead(criterion.best, entrant, entrants) == ahead)
      is [alone] {
    figure(criterion, alone.player, tied) returns some(own) and own == alone.figure
  }

  prove every entrant in entrants {
    number_ahead(criterion.best, entrant, entrants)
      == ahead_of(criterion, entrant.player, tied, figure)
  } by {
    same_test(
      entrants,
      rival => if criterion.best is :highest {
        rival.figure.exceeds(entrant.figure)
      } else {
        entrant.figure.exceeds(rival.figure)
      },
      other => beats(criterion, other, entrant.player, tied, figure),
    )
  }
}

// Those with the same number of players ahead of them are a smaller tie, at the next free place.
proof fn facts_of_level<E>(
  criterion: Criterion,
  tied: [Player],
  figure: fn(Criterion, Player, [Player]) -> Value? fails E,
  ahead: Int,
  level: [Player],
) {
  require every player in tied { figure(criterion, player, tied) returns some(_) }
  require separates(criterion, tied, figure)
  require level == tied.filter(each => ahead_of(criterion, each, tied, figure) == ahead)
  claim level.size < tied.size
  claim every player in level {
    ahead_of(criterion, player, tied, figure) == ahead
      and level_with(criterion, player, tied, figure) == level
  }

  claim if level.size > 0 {
    tied.count(each => ahead_of(criterion, each, tied, figure) < ahead) == ahead
  }

  claim tied.count(each => ahead_of(criterion, each, tied, figure) < ahead + 1)
    == tied.count(each => ahead_of(criterion, each, tied, figure) < ahead) + level.size
  claim every player: Player {
    level.count(each => each == player)
      == if ahead_of(criterion, player, tied, figure) == ahead {
        tied.count(each => each == player)
      } else {
        0
      }
  }

  prove every a in tied {
    every b in tied {
      beats(criterion, a, b, tied, figure)
        == (ahead_of(criterion, a, tied, figure) < ahead_of(criterion, b, tied, figure))
    }
  } by {
    fewer_are_ahead(criterion, tied, figure, a, b)
  }

  if level.first() is some(first) {
    prove tied.has(first) and ahead_of(criterion, first, tied, figure) == ahead
    count_same(
      tied,
      each => ahead_of(criterion, each, tied, figure) < ahead,
      each => beats(criterion, each, first, tied, figure),
    )
  }
}

proof fn fewer_are_ahead<E>(
  criterion: Criterion,
  tied: [Player],
  figure: fn(Criterion, Player, [Player]) -> Value? fails E,
  a: Player,
  b: Player,
) {
  require every player in tied { figure(criterion, player, tied) returns some(_) }
  require tied.has(a), tied.has(b)
  claim beats(criterion, a, b, tied, figure)
    == (ahead_of(criterion, a, tied, figure) < ahead_of(criterion, b, tied, figure))

  prove every c in tied {
    (if beats(criterion, c, a, tied, figure) {
      beats(criterion, c, b, tied, figure) or beats(criterion, b, a, tied, figure)
    })
      and (if beats(criterion, c, b, tied, figure) {
        beats(criterion, c, a, tied, figure) or beats(criterion, a, b, tied, figure)
      })
  } by {
    if figure(criterion, a, tied) returns some(x)
        and figure(criterion, b, tied) returns some(y)
        and figure(criterion, c, tied) returns some(z) {
      value.is_an_order(z, y, x)
      value.is_an_order(z, x, y)
      value.is_an_order(x, y, z)
      value.is_an_order(y, x, z)
    }
  }

  prove not beats(criterion, a, a, tied, figure)
  prove not (beats(criterion, a, b, tied, figure) and beats(criterion, b, a, tied, figure))
}

// Nobody is ahead of themselves, so `rank`'s loop reaches everyone.
proof fn all_are_reached<E>(
  criterion: Criterion,
  tied: [Player],
  figure: fn(Criterion, Player, [Player]) -> Value? fails E,
) {
  claim every player in tied { ahead_of(criterion, player, tied, figure) < tied.size }
  claim tied.count(each => ahead_of(criterion, each, tied, figure) < tied.size) == tied.size
}

proof fn stop_is_passed_up<E>(
  chain: [Criterion],
  tied: [Player],
  level: [Player],
  figure: fn(Criterion, Player, [Player]) -> Value? fails E,
) {
  require every player in level {
    tied.has(player)
      and is_stopped(player, chain, tied, figure) == is_stopped(player, chain, level, figure)
      and was_followed(player, chain, tied, figure) == was_followed(player, chain, level, figure)
  }

  claim if was_followed_to_a_stop(chain, level, figure) {
    was_followed_to_a_stop(chain, tied, figure) and must_stop(chain, tied, figure)
  }
}

proof fn filter_is_ascending(players: [Player], keep: fn(Player) -> Bool) {
  claim if is_ascending(players) { is_ascending(players.filter(keep)) }
}

proof fn stay_in_order(above: [Standing], below: [Standing], place: Int) {
  require has_places_from(above, place), has_places_from(below, place + above.size)
  claim has_places_from(above + below, place)
  claim if are_in_order(above) and are_in_order(below) { are_in_order(above + below) }
}
