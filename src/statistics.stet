// The built-in statistics, and how they add up over a player's matches.
import ./groups { Player }
import ./score { ExactTally, Pair }

pub type Statistic =
  | matches_played
  | matches_won
  | matches_drawn
  | matches_lost
  | games_won
  | games_lost
  | points_won
  | points_lost
  | retirements

// Retiring is one way to lose.
pub type Verdict = won | drawn | lost | retired

// A match as it counts for one of its two players.
pub data Outcome {
  line: Int,
  player: Player,
  opponent: Player,
  verdict: Verdict,
  games: Pair,
  points: Pair?,  // none if they weren't recorded
}

// All that a figure may depend on, which is an Outcome without its line.
pub spec data Counted { player: Player, opponent: Player, verdict: Verdict, tally: ExactTally }

pub spec fn Outcome.counted(self) -> Counted {
  tally = ExactTally { games: @games.exact(), points: @points?.exact() }
  Counted { player: @player, opponent: @opponent, verdict: @verdict, tally }
}

pub spec fn as_counted(outcomes: [Outcome]) -> [Counted] {
  outcomes.map(outcome => outcome.counted())
}

// What each statistic means. It's none if it needs points that some match doesn't give.
pub spec fn meaning(statistic: Statistic, matches: [Counted]) -> Int? {
  if statistic is :points_won | :points_lost and matches.any(each => each.tally.points is none) {
    return none
  }

  match statistic {
    :matches_played => matches.size
    :matches_won => matches.count(each => each.verdict is :won)
    :matches_drawn => matches.count(each => each.verdict is :drawn)
    :matches_lost => matches.count(each => each.verdict is :lost | :retired)
    :games_won => matches.sum(each => each.tally.games.won)
    :games_lost => matches.sum(each => each.tally.games.lost)
    :points_won => matches.sum(each => each.tally.points?.won else 0)
    :points_lost => matches.sum(each => each.tally.points?.lost else 0)
    :retirements => matches.count(each => each.verdict is :retired)
  }
}

// Points were asked for, and the match on this line doesn't give them. The opponent tells apart
// the missed matches that share a `withdrew` line.
pub data MissingPoints { line: Int, opponent: Player }

pub spec fn MissingPoints.is_among(self, outcomes: [Outcome]) -> Bool {
  any outcome in outcomes {
    outcome.line == @line and outcome.opponent == @opponent and outcome.points is none
  }
}

fn one_if(condition: Bool) -> Int {
  if condition { 1 } else { 0 }
}

fn Outcome.amount(self, statistic: Statistic) -> Int? {
  match statistic {
    :matches_played => 1
    :matches_won => one_if(@verdict is :won)
    :matches_drawn => one_if(@verdict is :drawn)
    :matches_lost => one_if(@verdict is :lost | :retired)
    :games_won => @games.won
    :games_lost => @games.lost
    :points_won => @points?.won
    :points_lost => @points?.lost
    :retirements => one_if(@verdict is :retired)
  }
}

pub fn total(statistic: Statistic, outcomes: [Outcome]) -> i128 {
  claim if succeeds {
    meaning(statistic, as_counted(outcomes)) is some(exact) and result == exact
  }

  claim if fails MissingPoints(missing) {
    meaning(statistic, as_counted(outcomes)) is none and missing.is_among(outcomes)
  }

  var sum: i128 = 0
  for outcome in outcomes {
    amount = outcome.amount(statistic)
      else fail MissingPoints { line: outcome.line, opponent: outcome.opponent }
    sum += amount
  }

  sum
}
