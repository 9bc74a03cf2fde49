// The rules for counting a retirement, such as `on retirement: keep the score`. Every score here is
// from the side of the player who retired.
import ./score { ExactPair, ExactScore, ExactTally, Pair, Score, Tally }
import ./source { Line }

pub type Treatment =
  | void  // as if the match hadn't been played
  | keep_the_score
  | award(Score)
  | play_out(Format)  // the opponent wins every point that's left

pub data Format { games_to_win: Positive, game: GameFormat? }
pub data GameFormat { points_to_win: Positive, margin: Positive }
pub type Positive = Int where 1 <= it <= source.max_count

pub fn read_treatment(edit line: Line) -> Treatment {
  if line.eat_keyword("void") { return :void }
  if line.eat_keyword("keep") {
    line.expect_keywords("the score")
    return :keep_the_score
  }

  if line.eat_keyword("award") { return :award(read_award(edit line)) }
  if line.eat_keyword("play") {
    line.expect_keywords("out to")
    return :play_out(read_format(edit line))
  }

  fail line.expected("'void', 'keep the score', 'award' or 'play out'")
}

fn read_award(edit line: Line) -> Score {
  awarded = score.read(edit line)
  awarded.check_is_final(line)
  if awarded.games.won <= awarded.games.lost {
    fail line.mistake("an awarded score is a win for the opponent, such as 3-0")
  }

  awarded.flipped()
}

// Reads `3 games`, `3 games of 11 points` or `3 games of 11 points, win by 2`.
fn read_format(edit line: Line) -> Format {
  games_to_win = read_positive(edit line, "the number of games that wins a match")
  if not line.eat_keyword("game") { line.expect_keywords("games") }
  if not line.eat_keyword("of") { return Format { games_to_win, game: none } }

  points_to_win = read_positive(edit line, "the number of points that wins a game")
  line.expect_keywords("points")
  var margin: Positive = 1
  if line.eat_symbol(",") {
    line.expect_keywords("win by")
    margin = read_positive(edit line, "the lead that wins a game")
  }

  Format { games_to_win, game: GameFormat { points_to_win, margin } }
}

fn read_positive(edit line: Line, what: Str) -> Positive {
  Positive.of(line.read_count(what)) else fail line.mistake("{what} can't be 0")
}

// By the format in the rule, the match or its last game was over before the player retired.
pub data AlreadyOver {}

pub spec type Treated = void | counts_as(ExactTally) | already_over

// The table of treatments in README.md.
pub spec fn Treatment.meaning(self, stood: ExactScore) -> Treated {
  match self {
    :void => :void
    :keep_the_score => :counts_as(stood.tally)
    :award(awarded) => :counts_as(awarded.exact().tally)
    :play_out(format) => format.played_out(stood)
  }
}

spec fn Format.played_out(self, stood: ExactScore) -> Treated {
  before = stood.tally.games
  if before.won >= @games_to_win or before.lost >= @games_to_win { return :already_over }
  games = ExactPair { won: before.won, lost: @games_to_win }
  (some(game), some(points)) =
    (@game, stood.tally.points) else return :counts_as(ExactTally { games, points: none })

  current = stood.unfinished else ExactPair { won: 0, lost: 0 }
  if game.is_won(current.won, current.lost) or game.is_won(current.lost, current.won) {
    return :already_over
  }

  lost = points.lost
    - current.lost
    + game.winning_score(current.won)
    + (@games_to_win - before.lost - 1) * game.winning_score(0)
  :counts_as(ExactTally { games, points: ExactPair { won: points.won, lost } })
}

spec fn GameFormat.is_won(self, own: Int, other: Int) -> Bool {
  own >= @points_to_win and own >= other + @margin
}

spec fn GameFormat.winning_score(self, other: Int) -> Int {
  // It wins the game, and one point fewer wouldn't have.
  claim @is_won(result, other) and not @is_won(result - 1, other)

  max(@points_to_win, other + @margin)
}

// Returns none if the match doesn't count.
pub fn Treatment.apply(self, stood: Score) -> Tally? {
  spec meant = @meaning(stood.exact())
  claim if fails { meant is :already_over }
  claim if succeeds {
    meant == if result is some(tally) { :counts_as(tally.exact()) } else { :void }
  }

  match self {
    :void => none
    :keep_the_score => stood.tally()
    :award(awarded) => awarded.tally()
    :play_out(format) => format.play_out(stood)
  }
}

fn Format.play_out(self, stood: Score) -> Tally {
  // The player who retired keeps their games, and the opponent ends up with more.
  claim if succeeds { result.games.won == stood.games.won < result.games.lost }

  if max(stood.games.won, stood.games.lost) >= @games_to_win { fail AlreadyOver {} }
  games = Pair { won: stood.games.won, lost: @games_to_win }
  (some(game), some(so_far)) = (@game, stood.tally().points)
    else return Tally { games, points: none }

  fresh = Pair { won: 0, lost: 0 }
  current = stood.unfinished else fresh
  if game.is_over(current) { fail AlreadyOver {} }

  unplayed = @games_to_win - stood.games.lost - 1
  conceded = game.points_to_lose(current) + unplayed * game.points_to_lose(fresh)
  Tally { games, points: Pair { won: so_far.won, lost: so_far.lost + conceded } }
}

fn GameFormat.is_over(self, points: Pair) -> Bool {
  max(points.won, points.lost) >= @points_to_win and (points.won - points.lost).abs() >= @margin
}

// How many more points the opponent needs.
fn GameFormat.points_to_lose(self, points: Pair) -> Int {
  max(@points_to_win, points.won + @margin) - points.lost
}
