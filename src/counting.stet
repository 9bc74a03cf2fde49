// Decides what each match counts as, for each of its players.
import ./results { Group, Match, Player }
import ./statistics { Outcome, Verdict }

// The rules don't say how to count the retirement on this line.
pub data Uncovered { line: Int, player: Player }

// Returns two outcomes for each match, one from each side.
pub fn outcomes(matches: [Match]) -> List<Outcome> { matches.flat_map(played => count(played)) }

fn count(played: Match) -> List<Outcome> {
  if played.retired is some(side) {
    player = if side is :first { played.first } else { played.second }
    fail Uncovered { line: played.line, player }
  }

  games = played.score.games
  verdict: Verdict = if games.won > games.lost {
    :won
  } else if games.won < games.lost {
    :lost
  } else {
    :drawn
  }

  both_sides(Outcome {
    line: played.line,
    player: played.first,
    opponent: played.second,
    verdict,
    games,
    points: played.score.total_points(),
  })
}

fn both_sides(outcome: Outcome) -> List<Outcome> {
  opposite = Outcome {
    line: outcome.line,
    player: outcome.opponent,
    opponent: outcome.player,
    verdict: match outcome.verdict {
      :won => :lost
      :drawn => :drawn
      :lost | :retired => :won
    },
    games: outcome.games.flipped(),
    points: outcome.points?.flipped(),
  }

  [outcome, opposite]
}
