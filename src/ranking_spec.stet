// What a ranking has to be, in the terms that `rank`'s claims use. None of this is run.
part of ranking

// How a specification's figure fails, where the code's would say why.
pub spec data NoFigure {}

// These two are `are_standings` and `must_stop` for a specification's figures. The prover only
// matches them with `same_answer`'s claims if `figure` is declared just as it is there.
pub spec fn are_standings_by(
  standings: [Standing],
  chain: [Criterion],
  players: [Player],
  figure: fn(Criterion, Player, [Player]) -> Value? fails NoFigure,
) -> Bool {
  are_standings(standings, chain, players, figure)
}

pub spec fn must_stop_by(
  chain: [Criterion],
  players: [Player],
  figure: fn(Criterion, Player, [Player]) -> Value? fails NoFigure,
) -> Bool {
  must_stop(chain, players, figure)
}

// Everything that `rank` promises of a whole group's standings.
spec fn are_standings<E>(
  standings: [Standing],
  chain: [Criterion],
  players: [Player],
  figure: fn(Criterion, Player, [Player]) -> Value? fails E,
) -> Bool {
  lists_each_once(standings, players)
    and are_numbered_from(standings, 1)
    and are_in_order(standings)
    and not must_stop(chain, players, figure)
    and every standing in standings { is_earned(standing, chain, players, 1, figure) }
}

spec fn lists_each_once(standings: [Standing], players: [Player]) -> Bool {
  standings.size == players.size
    and every standing in standings { players.has(standing.player) }
    and every player: Player {
      standings.count(standing => standing.player == player)
        == players.count(each => each == player)
    }
}

spec fn must_stop<E>(
  chain: [Criterion],
  players: [Player],
  figure: fn(Criterion, Player, [Player]) -> Value? fails E,
) -> Bool {
  any player in players { is_stopped(player, chain, players, figure) }
}

// Whether a criterion puts `player` above `other`, when both are in `tied`.
spec fn beats<E>(
  criterion: Criterion,
  player: Player,
  other: Player,
  tied: [Player],
  figure: fn(Criterion, Player, [Player]) -> Value? fails E,
) -> Bool {
  figure(criterion, player, tied) returns some(own)
    and figure(criterion, other, tied) returns some(theirs)
    and if criterion.best is :highest { own.exceeds(theirs) } else { theirs.exceeds(own) }
}

spec fn applies(criterion: Criterion, tied: [Player]) -> Bool {
  criterion.tie_size is none or criterion.tie_size is some(size) and size == tied.size
}

spec fn separates<E>(
  criterion: Criterion,
  tied: [Player],
  figure: fn(Criterion, Player, [Player]) -> Value? fails E,
) -> Bool {
  applies(criterion, tied) and any player in tied {
    any other in tied { beats(criterion, player, other, tied, figure) }
  }
}

spec fn is_deadlocked<E>(
  chain: [Criterion],
  tied: [Player],
  figure: fn(Criterion, Player, [Player]) -> Value? fails E,
) -> Bool {
  every criterion in chain { not separates(criterion, tied, figure) }
}

spec fn ahead_of<E>(
  criterion: Criterion,
  player: Player,
  tied: [Player],
  figure: fn(Criterion, Player, [Player]) -> Value? fails E,
) -> Int {
  tied.count(other => beats(criterion, other, player, tied, figure))
}

spec fn level_with<E>(
  criterion: Criterion,
  player: Player,
  tied: [Player],
  figure: fn(Criterion, Player, [Player]) -> Value? fails E,
) -> [Player] {
  tied.filter(
    other => not beats(criterion, other, player, tied, figure)
      and not beats(criterion, player, other, tied, figure)
  )
}

// The procedure in SPEC.md, followed for one player who's in a tie for `place`.
spec fn is_earned<E>(
  standing: Standing,
  chain: [Criterion],
  tied: [Player],
  place: Int,
  figure: fn(Criterion, Player, [Player]) -> Value? fails E,
) -> Bool {
  decreases tied.size

  position = chain.find_where(criterion => separates(criterion, tied, figure))
    else return standing.place == place
      and standing.last_tie == tied
      and standing.settled_by is none
  level = level_with(chain[position], standing.player, tied, figure)
  new_place = place + ahead_of(chain[position], standing.player, tied, figure)
  if level.size != 1 {
    return level.size < tied.size and is_earned(standing, chain, level, new_place, figure)
  }

  standing.place == new_place
    and standing.last_tie == tied
    and standing.settled_by is some(decision)
    and decision.criterion == position
    and figure(chain[position], standing.player, tied) returns some(own)
    and own == decision.figure
}

// What a criterion does to a tie.
spec type Effect = passed_over | splits | stops

spec fn effect_of<E>(
  criterion: Criterion,
  tied: [Player],
  figure: fn(Criterion, Player, [Player]) -> Value? fails E,
) -> Effect {
  if not applies(criterion, tied) { return :passed_over }
  if any player in tied { figure(criterion, player, tied) fails _ } { return :stops }
  if every player in tied { figure(criterion, player, tied) returns none } { return :passed_over }
  if any player in tied { figure(criterion, player, tied) returns none } { return :stops }
  if separates(criterion, tied, figure) { :splits } else { :passed_over }
}

// The figure really is undefined for the player who's named, and defined for another in the tie.
spec fn is_incomparable<E>(
  stop: Incomparable,
  chain: [Criterion],
  figure: fn(Criterion, Player, [Player]) -> Value? fails E,
) -> Bool {
  chain.get(stop.criterion) is some(criterion)
    and stop.tied.has(stop.player)
    and figure(criterion, stop.player, stop.tied) returns none
    and any other in stop.tied { figure(criterion, other, stop.tied) returns some(_) }
}

// Whether the procedure brings a player to a criterion that stops the run, before it places them.
spec fn is_stopped<E>(
  player: Player,
  chain: [Criterion],
  tied: [Player],
  figure: fn(Criterion, Player, [Player]) -> Value? fails E,
) -> Bool {
  decreases tied.size

  position = chain.find_where(criterion => effect_of(criterion, tied, figure) is not :passed_over)
    else return false
  if effect_of(chain[position], tied, figure) is :stops { return true }
  level = level_with(chain[position], player, tied, figure)
  level.size != 1 and level.size < tied.size and is_stopped(player, chain, level, figure)
}

// Places are listed in order, with no gaps, and are only shared within one unresolved tie.
spec fn are_numbered_from(standings: [Standing], place: Int) -> Bool {
  every at, standing in standings {
    standing.place == place + at or (at > 0 and share_a_place(standings[at - 1], standing))
  }
}

spec fn share_a_place(a: Standing, b: Standing) -> Bool {
  a.place == b.place and a.last_tie == b.last_tie and a.settled_by is none and b.settled_by is none
}

spec fn is_ascending(players: [Player]) -> Bool {
  every j in 0..players.size {
    every i in 0..j { players[i] < players[j] }
  }
}

// Those who share a place are listed by their numbers, which is alphabetically.
spec fn are_in_order(standings: [Standing]) -> Bool {
  every j in 0..standings.size {
    every i in 0..j { is_listed_before(standings[i], standings[j]) }
  }
}

spec fn is_listed_before(a: Standing, b: Standing) -> Bool {
  a.place < b.place or a.place == b.place and a.player < b.player
}

spec fn has_places_from(standings: [Standing], place: Int) -> Bool {
  every standing in standings { place <= standing.place < place + standings.size }
}
