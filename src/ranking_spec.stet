// What a ranking has to be, in the terms that `rank`'s claims use. None of this is run.
part of ranking

// Whether a criterion puts `player` above `other`, when both are in `tied`.
spec fn beats<E>(
  criterion: Criterion,
  player: Player,
  other: Player,
  tied: [Player],
  figure: fn(Criterion, Player, [Player]) -> Value? fails E,
) -> Bool {
  figure(criterion, player, tied) returns some(own)
    and figure(criterion, other, tied) returns some(theirs)
    and if criterion.best is :highest { own.exceeds(theirs) } else { theirs.exceeds(own) }
}

spec fn separates<E>(
  criterion: Criterion,
  tied: [Player],
  figure: fn(Criterion, Player, [Player]) -> Value? fails E,
) -> Bool {
  (criterion.tie_size is none or criterion.tie_size is some(size) and size == tied.size)
    and any player in tied {
      any other in tied { beats(criterion, player, other, tied, figure) }
    }
}

spec fn is_deadlocked<E>(
  chain: [Criterion],
  tied: [Player],
  figure: fn(Criterion, Player, [Player]) -> Value? fails E,
) -> Bool {
  every criterion in chain { not separates(criterion, tied, figure) }
}

spec fn ahead_of<E>(
  criterion: Criterion,
  player: Player,
  tied: [Player],
  figure: fn(Criterion, Player, [Player]) -> Value? fails E,
) -> Int {
  tied.count(other => beats(criterion, other, player, tied, figure))
}

spec fn level_with<E>(
  criterion: Criterion,
  player: Player,
  tied: [Player],
  figure: fn(Criterion, Player, [Player]) -> Value? fails E,
) -> [Player] {
  tied.filter(
    other => not beats(criterion, other, player, tied, figure)
      and not beats(criterion, player, other, tied, figure)
  )
}

// The procedure in SPEC.md, followed for one player who's in a tie for `place`.
spec fn is_earned<E>(
  standing: Standing,
  chain: [Criterion],
  tied: [Player],
  place: Int,
  figure: fn(Criterion, Player, [Player]) -> Value? fails E,
) -> Bool {
  decreases tied.size

  position = chain.find_where(criterion => separates(criterion, tied, figure))
    else return standing.place == place
      and standing.last_tie == tied
      and standing.settled_by is none
  level = level_with(chain[position], standing.player, tied, figure)
  new_place = place + ahead_of(chain[position], standing.player, tied, figure)
  if level.size != 1 {
    return level.size < tied.size and is_earned(standing, chain, level, new_place, figure)
  }

  standing.place == new_place
    and standing.last_tie == tied
    and standing.settled_by is some(decision)
    and decision.criterion == position
    and figure(chain[position], standing.player, tied) returns some(own)
    and own == decision.figure
}

// Places are listed in order, with no gaps, and are only shared within one unresolved tie.
spec fn are_numbered_from(standings: [Standing], place: Int) -> Bool {
  every at, standing in standings {
    standing.place == place + at or (at > 0 and share_a_place(standings[at - 1], standing))
  }
}

spec fn share_a_place(a: Standing, b: Standing) -> Bool {
  a.place == b.place and a.last_tie == b.last_tie and a.settled_by is none and b.settled_by is none
}
