// The built-in statistics, and how they add up over a player's matches.
import ./results { Player }
import ./score { Pair }

pub type Statistic =
  | matches_played
  | matches_won
  | matches_drawn
  | matches_lost
  | games_won
  | games_lost
  | points_won
  | points_lost
  | retirements

// Retiring is one way to lose.
pub type Verdict = won | drawn | lost | retired

// A match as it counts for one of its two players.
pub data Outcome {
  line: Int,
  player: Player,
  opponent: Player,
  verdict: Verdict,
  games: Pair,
  points: Pair?,  // none if they weren't recorded
}

// Points were asked for, and the match on this line doesn't give them.
pub data MissingPoints { line: Int }

fn one_if(condition: Bool) -> Int {
  if condition { 1 } else { 0 }
}

fn Outcome.amount(self, statistic: Statistic) -> Int? {
  match statistic {
    :matches_played => 1
    :matches_won => one_if(@verdict is :won)
    :matches_drawn => one_if(@verdict is :drawn)
    :matches_lost => one_if(@verdict is :lost | :retired)
    :games_won => @games.won
    :games_lost => @games.lost
    :points_won => @points?.won
    :points_lost => @points?.lost
    :retirements => one_if(@verdict is :retired)
  }
}

pub fn total(statistic: Statistic, outcomes: [Outcome]) -> i128 {
  claim succeeds == outcomes.all(outcome => outcome.amount(statistic) is not none)
  claim if succeeds {
    result == outcomes.sum(outcome => outcome.amount(statistic) else 0)
  }

  var sum: i128 = 0
  for outcome in outcomes {
    amount = outcome.amount(statistic) else fail MissingPoints { line: outcome.line }
    sum += amount
  }

  sum
}

pub proof fn order_is_ignored(statistic: Statistic, a: [Outcome], b: [Outcome]) {
  require is_permutation(a, b)
  claim if total(statistic, a) returns first and total(statistic, b) returns second {
    first == second
  }
}
