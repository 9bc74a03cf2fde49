// What a match has to count as, in the terms that claims use. None of this is run.
part of counting

spec type Ruling = void | counts_as(ExactTally) | refused(Reason)

// What the rules make of a retirement, from the side of the player who retired.
spec fn ruling(written: Rules, stood: View) -> Ruling {
  seen = counted_as(stood, :retired, stood.score.tally)
  match covering.choice(written.retirements, written.definitions, [seen]) {
    :no_rule => :refused(:no_rule)
    :undefined(rule) => :refused(:undefined(rule.line))
    :needs_points(rule) => :refused(:needs_points(rule.line))
    :covered_by(rule) => match rule.effect.meaning(stood.score) {
      :void => :void
      :counts_as(tally) => :counts_as(tally)
      :already_over => :refused(:already_over(rule.line))
    }
  }
}

spec fn counted_as(view: View, verdict: Verdict, tally: ExactTally) -> Counted {
  Counted { player: view.player, opponent: view.opponent, verdict, tally }
}

// A match before any rule is applied.
pub spec fn unruled(view: View) -> Counted {
  games = view.score.tally.games
  verdict: Verdict = match view.ending {
    :player_retired => :retired
    :opponent_retired => :won
    :finished if games.won > games.lost => :won
    :finished if games.won < games.lost => :lost
    :finished => :drawn
  }

  counted_as(view, verdict, view.score.tally)
}

pub spec fn all_unruled(matches: [Match]) -> [Counted] {
  groups.all_views(matches).map(view => unruled(view))
}

// What a match counts as for one of its players. The list is empty if it doesn't count.
spec fn counted(written: Rules, view: View) -> [Counted] {
  games = view.score.tally.games
  match view.ending {
    :finished if games.won > games.lost => [counted_as(view, :won, view.score.tally)]
    :finished if games.won < games.lost => [counted_as(view, :lost, view.score.tally)]
    :finished => [counted_as(view, :drawn, view.score.tally)]
    :player_retired => {
      :counts_as(tally) = ruling(written, view) else return []
      [counted_as(view, :retired, tally)]
    }
    :opponent_retired => {
      :counts_as(tally) = ruling(written, view.flipped()) else return []
      [counted_as(view, :won, tally.flipped())]
    }
  }
}

pub spec fn all_counted(written: Rules, matches: [Match]) -> [Counted] {
  groups.all_views(matches).flat_map(view => counted(written, view))
}

spec fn problem_with(written: Rules, played: Match) -> Uncovered? {
  side = try played.retired
  stood = if side is :first { played.view() } else { played.view().flipped() }
  :refused(reason) = ruling(written, stood) else return none
  Uncovered {
    line: played.line,
    player: stood.player,
    opponent: stood.opponent,
    is_missed: played.is_missed,
    reason,
  }
}

pub spec fn first_problem(written: Rules, matches: [Match]) -> Uncovered? {
  problem_with(
    written,
    try matches.first_where(played => problem_with(written, played) is not none),
  )
}

pub spec fn are_countable(written: Rules, matches: [Match]) -> Bool {
  every played in matches { problem_with(written, played) is none }
}

pub spec fn is_from(outcome: Outcome, played: Match) -> Bool {
  outcome.line == played.line
    and (outcome.player == played.first and outcome.opponent == played.second
      or outcome.player == played.second and outcome.opponent == played.first)
}
