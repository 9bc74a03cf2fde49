// Which scores a game can reach, without playing it.
part of match_format

proof fn reachable_scores(format: GameFormat, own: Int, other: Int) {
  spec trailer = min(own, other)
  claim format.can_reach(own, other)
    == (trailer >= 0
      and max(own, other) <= format.winning_score(trailer)
      and (format.margin > 1 or trailer < format.points_to_win))

  decreases own + other

  if trailer >= 0 and own + other > 0 {
    reachable_scores(format, own - 1, other)
    reachable_scores(format, own, other - 1)
  }
}

pub proof fn same_from_either_side(format: GameFormat) {
  claim every own: Int {
    every other: Int {
      format.stage_by_play(own, other) == format.stage_by_play(other, own)
    }
  } by {
    reachable_scores(format, own, other)
  }
}
