// The format of a match, such as `3 games of 11 points, win by 2`.
part proofs/match_format

import ./score { Pair }
import ./source { Line }

pub data Format { games_to_win: Positive, game: GameFormat? }
pub data GameFormat { points_to_win: Positive, margin: Positive }
pub type Positive = Int where 1 <= it <= source.max_count

// Reads `3 games`, `3 games of 11 points` or `3 games of 11 points, win by 2`.
pub fn read(edit line: Line) -> Format {
  games_to_win = read_positive(edit line, "the number of games that wins a match")
  if not line.eat_keyword("game") { line.expect_keywords("games") }
  if not line.eat_keyword("of") { return Format { games_to_win, game: none } }

  points_to_win = read_positive(edit line, "the number of points that wins a game")
  line.expect_keywords("points")
  var margin: Positive = 1
  if line.eat_symbol(",") {
    line.expect_keywords("win by")
    margin = read_positive(edit line, "the lead that wins a game")
  }

  Format { games_to_win, game: GameFormat { points_to_win, margin } }
}

fn read_positive(edit line: Line, what: Str) -> Positive {
  Positive.of(line.read_count(what)) else fail line.mistake("{what} can't be 0")
}

pub Format is Shown {
  fn text(self) -> Text {
    games = @games_to_win.with_noun("game", "games")
    if @game is some(game) { "{games} of {game}" } else { games }
  }
}

pub GameFormat is Shown {
  fn text(self) -> Text {
    points = @points_to_win.with_noun("point", "points")
    if @margin == 1 { points } else { "{points}, win by {@margin}" }
  }
}

// A format that gives no points agrees with any points.
pub fn Format.agrees_with(self, other: Format) -> Bool {
  @games_to_win == other.games_to_win
    and (@game is none or other.game is none or @game == other.game)
}

// Where a score leaves a game or a match. It's unreachable if play would have stopped sooner.
pub type Stage = in_play | finished | unreachable

// Games win a match just as points win a game that needs a lead of 1.
pub fn Format.stage(self, games: Pair) -> Stage {
  GameFormat { points_to_win: @games_to_win, margin: 1 }.stage(games)
}

pub fn GameFormat.stage(self, points: Pair) -> Stage {
  claim if points.won >= 0 and points.lost >= 0 {
    result == @stage_by_play(points.won, points.lost)
  }

  proof reachable_scores(self, points.won, points.lost)
  (leader, trailer) = (max(points.won, points.lost), min(points.won, points.lost))

  // If a lead of 1 is enough, the game ends as soon as either player has the points.
  if @margin == 1 and trailer >= @points_to_win { return :unreachable }

  needed = max(@points_to_win, trailer + @margin)
  if leader < needed { :in_play } else if leader == needed { :finished } else { :unreachable }
}

pub spec fn GameFormat.stage_by_play(self, own: Int, other: Int) -> Stage {
  if not @can_reach(own, other) { return :unreachable }
  if @ends_at(own, other) { :finished } else { :in_play }
}

// A game starts at 0-0, and goes on a point at a time until it ends.
spec fn GameFormat.can_reach(self, own: Int, other: Int) -> Bool {
  decreases own + other

  if own < 0 or other < 0 { return false }
  if own == 0 and other == 0 { return true }
  @can_reach(own - 1, other) and not @ends_at(own - 1, other)
    or @can_reach(own, other - 1) and not @ends_at(own, other - 1)
}

spec fn GameFormat.ends_at(self, own: Int, other: Int) -> Bool {
  @is_won(own, other) or @is_won(other, own)
}

pub spec fn GameFormat.is_won(self, own: Int, other: Int) -> Bool {
  own >= @points_to_win and own >= other + @margin
}

pub spec fn GameFormat.winning_score(self, other: Int) -> Int {
  // It wins the game, and one point fewer wouldn't have.
  claim @is_won(result, other) and not @is_won(result - 1, other)

  max(@points_to_win, other + @margin)
}

pub fn GameFormat.is_over(self, points: Pair) -> Bool {
  max(points.won, points.lost) >= @points_to_win and (points.won - points.lost).abs() >= @margin
}

// How many more points the opponent needs.
pub fn GameFormat.points_to_lose(self, points: Pair) -> Int {
  max(@points_to_win, points.won + @margin) - points.lost
}
