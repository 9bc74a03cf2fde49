// The score of a match, such as 2-1 (11-7, 9-11, 11-5), from the side of the player who's named
// first.
import ./source { Line }

pub data Pair { won: Int, lost: Int }

pub data Score {
  games: Pair,               // finished games only
  points: List<Pair>?,       // for each finished game, or none if they weren't recorded
  unfinished: Pair? = none,  // the points of the game in which a player retired
}

// A Pair and a Tally as claims see them, with numbers that can't overflow.
pub spec data ExactPair { won: Int, lost: Int }
pub spec data ExactTally { games: ExactPair, points: ExactPair? }

pub spec fn Pair.exact(self) -> ExactPair { ExactPair { won: @won, lost: @lost } }

pub fn Pair.flipped(self) -> Pair { Pair { won: @lost, lost: @won } }

pub fn Score.flipped(self) -> Score {
  claim result.exact() == @exact().flipped()

  Score {
    games: @games.flipped(),
    points: @points.map(games => games.map(game => game.flipped())),
    unfinished: @unfinished.map(game => game.flipped()),
  }
}

// The games and points that a match counts as.
pub data Tally { games: Pair, points: Pair? }

pub spec fn Tally.exact(self) -> ExactTally {
  ExactTally { games: @games.exact(), points: @points?.exact() }
}

// All that the rules can see of a score. The points in `tally` include the unfinished game's.
pub spec data ExactScore { tally: ExactTally, listed: List<ExactPair>?, unfinished: ExactPair? }

pub spec fn Score.exact(self) -> ExactScore {
  last = @unfinished?.exact() else ExactPair { won: 0, lost: 0 }
  points = @points.map(games => ExactPair {
    won: games.sum(game => game.won) + last.won,
    lost: games.sum(game => game.lost) + last.lost,
  })

  ExactScore {
    tally: ExactTally { games: @games.exact(), points },
    listed: @points.map(games => games.map(game => game.exact())),
    unfinished: @unfinished?.exact(),
  }
}

pub spec fn ExactPair.flipped(self) -> ExactPair { ExactPair { won: @lost, lost: @won } }

pub spec fn ExactTally.flipped(self) -> ExactTally {
  ExactTally { games: @games.flipped(), points: @points?.flipped() }
}

pub spec fn ExactScore.flipped(self) -> ExactScore {
  ExactScore {
    tally: @tally.flipped(),
    listed: if @listed is some(games) { some(games.map(game => game.flipped())) } else { none },
    unfinished: @unfinished?.flipped(),
  }
}

pub spec fn games_won(listed: [ExactPair]) -> Int { listed.count(game => game.won > game.lost) }
pub spec fn games_lost(listed: [ExactPair]) -> Int { listed.count(game => game.won < game.lost) }

spec fn ExactPair.has_no_negatives(self) -> Bool { @won >= 0 and @lost >= 0 }

// Nothing is negative, and any points that are listed agree with the games score.
pub spec fn ExactScore.is_consistent(self) -> Bool {
  games = @tally.games
  listed = @listed else return games.has_no_negatives() and @unfinished is none
  games_won(listed) == games.won
    and games_lost(listed) == games.lost
    and every game in listed { game.has_no_negatives() and game.won != game.lost }
    and (if @unfinished is some(game) { game.has_no_negatives() })
}

pub fn Score.tally(self) -> Tally {
  claim result.exact() == @exact().tally

  Tally { games: @games, points: @total_points() }
}

// Includes the points of an unfinished game.
fn Score.total_points(self) -> Pair? {
  var games = try @points
  if @unfinished is some(game) { games.push(game) }
  Pair { won: games.sum(game => game.won), lost: games.sum(game => game.lost) }
}

fn read_pair(edit line: Line) -> Pair {
  won = line.read_count("a score such as 3-1")
  line.expect_symbol("-")
  Pair { won, lost: line.read_count("the other side of the score") }
}

// One more game may be listed than the games score counts, and it's taken as unfinished.
pub fn read(edit line: Line) -> Score {
  claim if succeeds { result.exact().is_consistent() }

  games = read_pair(edit line)
  if not line.eat_symbol("(") { return Score { games, points: none } }

  var listed: List<Pair> = [read_pair(edit line)]
  while not line.eat_symbol(")") {
    invariant every game in listed { game.exact().has_no_negatives() }

    if not line.eat_symbol(",") { fail line.expected("',' or ')'") }
    listed.push(read_pair(edit line))
  }

  finished = games.won + games.lost
  unfinished = if listed.size == finished + 1 { listed.pop() } else { none }
  if listed.size != finished { fail wrong_number_of_games(line, finished, listed.size) }
  if listed.any(game => game.won == game.lost) {
    fail line.mistake("a finished game has no winner")
  }

  won = listed.count(game => game.won > game.lost)
  if won != games.won {
    fail line.mistake("the points make it {won}-{finished - won}, not {games.won}-{games.lost}")
  }

  Score { games, points: listed, unfinished }
}

// Fails if a score that should be final lists an unfinished game.
pub fn Score.check_is_final(self, line: Line) {
  finished = @games.won + @games.lost
  if @unfinished is not none { fail wrong_number_of_games(line, finished, finished + 1) }
}

fn wrong_number_of_games(line: Line, finished: Int, listed: Int) -> source.Mistake {
  line.mistake("the score has {finished.with_noun("game", "games")}, but points for {listed}")
}
