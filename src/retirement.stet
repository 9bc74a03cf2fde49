// The rules for counting a retirement, such as `on retirement: keep the score`. Every score here is
// from the side of the player who retired.
import ./match_format { Format }
import ./score { ExactPair, ExactScore, ExactTally, Pair, Score, Tally }
import ./source { Line }

pub type Treatment =
  | void  // as if the match hadn't been played
  | keep_the_score
  | award(Score)
  | play_out(Format)  // the opponent wins every point that's left

pub fn read_treatment(edit line: Line) -> Treatment {
  if line.eat_keyword("void") { return :void }
  if line.eat_keyword("keep") {
    line.expect_keywords("the score")
    return :keep_the_score
  }

  if line.eat_keyword("award") { return :award(read_award(edit line)) }
  if line.eat_keyword("play") {
    line.expect_keywords("out to")
    return :play_out(match_format.read(edit line))
  }

  fail line.expected("'void', 'keep the score', 'award' or 'play out'")
}

fn read_award(edit line: Line) -> Score {
  awarded = score.read(edit line)
  awarded.check_is_final(line)
  if awarded.games.won <= awarded.games.lost {
    fail line.mistake("an awarded score is a win for the opponent, such as 3-0")
  }

  awarded.flipped()
}

// By the format in the rule, the match or its last game was over before the player retired.
pub data AlreadyOver {}

pub spec type Treated = void | counts_as(ExactTally) | already_over

// The table of treatments in README.md.
pub spec fn Treatment.meaning(self, stood: ExactScore) -> Treated {
  match self {
    :void => :void
    :keep_the_score => :counts_as(stood.tally)
    :award(awarded) => :counts_as(awarded.exact().tally)
    :play_out(format) => played_out(format, stood)
  }
}

spec fn played_out(format: Format, stood: ExactScore) -> Treated {
  before = stood.tally.games
  if before.won >= format.games_to_win or before.lost >= format.games_to_win {
    return :already_over
  }

  games = ExactPair { won: before.won, lost: format.games_to_win }
  (some(game), some(points)) =
    (format.game, stood.tally.points) else return :counts_as(ExactTally { games, points: none })

  current = stood.unfinished else ExactPair { won: 0, lost: 0 }
  if game.is_won(current.won, current.lost) or game.is_won(current.lost, current.won) {
    return :already_over
  }

  lost = points.lost
    - current.lost
    + game.winning_score(current.won)
    + (format.games_to_win - before.lost - 1) * game.winning_score(0)
  :counts_as(ExactTally { games, points: ExactPair { won: points.won, lost } })
}

// Returns none if the match doesn't count.
pub fn Treatment.apply(self, stood: Score) -> Tally? {
  spec meant = @meaning(stood.exact())
  claim if fails { meant is :already_over }
  claim if succeeds {
    meant == if result is some(tally) { :counts_as(tally.exact()) } else { :void }
  }

  match self {
    :void => none
    :keep_the_score => stood.tally()
    :award(awarded) => awarded.tally()
    :play_out(format) => play_out(format, stood)
  }
}

fn play_out(format: Format, stood: Score) -> Tally {
  // The player who retired keeps their games, and the opponent ends up with more.
  claim if succeeds { result.games.won == stood.games.won < result.games.lost }

  if max(stood.games.won, stood.games.lost) >= format.games_to_win { fail AlreadyOver {} }
  games = Pair { won: stood.games.won, lost: format.games_to_win }
  (some(game), some(so_far)) = (format.game, stood.tally().points)
    else return Tally { games, points: none }

  fresh = Pair { won: 0, lost: 0 }
  current = stood.unfinished else fresh
  if game.is_over(current) { fail AlreadyOver {} }

  unplayed = format.games_to_win - stood.games.lost - 1
  conceded = game.points_to_lose(current) + unplayed * game.points_to_lose(fresh)
  Tally { games, points: Pair { won: so_far.won, lost: so_far.lost + conceded } }
}
