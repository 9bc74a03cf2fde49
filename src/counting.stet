// Decides what each match counts as, for each of its players.
part counting_spec, proofs/counting

import ./covering { Gap }
import ./groups { Match, Player, View }
import ./retirement
import ./rules { Rules }
import ./score { ExactTally, Tally }
import ./statistics { Counted, Outcome, Verdict, as_counted }

// The rules don't say how to count the retirement on this line.
pub data Uncovered { line: Int, player: Player, opponent: Player, is_missed: Bool, reason: Reason }

pub type Reason =
  | no_rule
  | undefined(rule_line: Int)
  | needs_points(rule_line: Int)
  | already_over(rule_line: Int)

// Returns two outcomes for each match that counts, one from each side.
pub fn outcomes(written: Rules, matches: [Match]) -> List<Outcome> {
  // Each match is counted once from each side, as the rules say, and nothing else is.
  claim if succeeds { as_counted(result) == all_counted(written, matches) }

  // An outcome has the line of a match between its two players.
  claim if succeeds {
    every outcome in result {
      any played in matches { is_from(outcome, played) }
    }
  }

  // It stops exactly when the rules can't count some match, and points to the first such match.
  claim succeeds == are_countable(written, matches)
  claim if fails Uncovered(stop) { first_problem(written, matches) == stop }

  matches.flat_map(played => count(written, played))
}

fn count(written: Rules, played: Match) -> List<Outcome> {
  claim if succeeds {
    as_counted(result) == played.views().flat_map(view => counted(written, view))
  }

  claim if succeeds {
    every outcome in result { is_from(outcome, played) }
  }

  claim succeeds == (problem_with(written, played) is none)
  claim if fails Uncovered(stop) { problem_with(written, played) == stop }

  // A match that was finished always counts for both players, whatever the rules are.
  claim if played.retired is none {
    succeeds
      and result is [own, theirs]
      and own.player == played.first
      and theirs.player == played.second
  }

  // Whatever the rules say, nobody wins or draws a match by quitting it.
  claim if succeeds and played.retired is some(side) {
    every outcome in result {
      outcome.verdict is :retired and outcome.player == played.player_on(side)
        or outcome.verdict is :won and outcome.opponent == played.player_on(side)
    }
  }

  from_both_sides(played, retired => count_retirement(written, retired))
}

// Returns two outcomes for each match, before any rule is applied. Whoever retired lost.
pub fn as_they_stood(matches: [Match]) -> List<Outcome> {
  claim as_counted(result) == all_unruled(matches)

  matches.flat_map(played => as_it_stood(played))
}

fn as_it_stood(played: Match) -> List<Outcome> {
  claim as_counted(result) == played.views().map(view => unruled(view))

  from_both_sides(played, retired => as_retired(retired))
}

// Returns a match's outcome for each of its players. `if_retired` is given a retirement with the
// player who retired first, and returns their outcome, or none if the match is void.
fn from_both_sides<E>(played: Match, if_retired: fn(Match) -> Outcome? fails E) -> List<Outcome> {
  outcome = match played.retired {
    none => count_finished(played)
    some(:first) => if_retired(played) else return []
    some(:second) => if_retired(played.flipped()) else return []
  }

  [outcome, opposite(outcome)]
}

// The match as it stood for its first player, who retired.
pub fn as_retired(played: Match) -> Outcome {
  claim result.counted() == counted_as(played.view(), :retired, played.view().score.tally)

  for_first_player(played, :retired, played.score.tally())
}

fn count_finished(played: Match) -> Outcome {
  games = played.score.games
  verdict: Verdict = if games.won > games.lost {
    :won
  } else if games.won < games.lost {
    :lost
  } else {
    :drawn
  }

  for_first_player(played, verdict, played.score.tally())
}

// It's the first player who retired. Returns none if the match is void.
fn count_retirement(written: Rules, played: Match) -> Outcome? {
  spec meant = ruling(written, played.view())
  claim if fails Uncovered(stop) {
    meant == :refused(stop.reason) and stop == uncovered(played, stop.reason)
  }

  claim if succeeds and result is none { meant is :void }
  claim if succeeds and result is some(outcome) {
    meant is :counts_as(tally)
      and outcome.counted() == counted_as(played.view(), :retired, tally)
      and outcome.line == played.line
  }

  // A condition sees this one match as it stood, from the side of the player who retired.
  stood = [as_retired(played)]
  rule = covering.first_rule(written.retirements, written.definitions, stood) catch gap {
    fail uncovered(played, reason_for(gap))
  }

  tally = rule.effect.apply(played.score) catch retirement.AlreadyOver {} {
    fail uncovered(played, :already_over(rule.line))
  }

  for_first_player(played, :retired, try tally)
}

fn reason_for(gap: Gap) -> Reason {
  match gap {
    :no_rule => :no_rule
    :undefined(rule_line) => :undefined(rule_line)
    :needs_points(rule_line, _) => :needs_points(rule_line)
  }
}

fn uncovered(played: Match, reason: Reason) -> Uncovered {
  Uncovered {
    line: played.line,
    player: played.first,
    opponent: played.second,
    is_missed: played.is_missed,
    reason,
  }
}

fn for_first_player(played: Match, verdict: Verdict, tally: Tally) -> Outcome {
  Outcome {
    line: played.line,
    player: played.first,
    opponent: played.second,
    verdict,
    games: tally.games,
    points: tally.points,
  }
}

fn opposite(outcome: Outcome) -> Outcome {
  Outcome {
    line: outcome.line,
    player: outcome.opponent,
    opponent: outcome.player,
    verdict: match outcome.verdict {
      :won => :lost
      :drawn => :drawn
      :lost | :retired => :won
    },
    games: outcome.games.flipped(),
    points: outcome.points?.flipped(),
  }
}
