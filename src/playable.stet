// Checks that each score is one that play could have reached, in the format that the rules give.
part playable_spec, proofs/playable

import ./groups { Match, View }
import ./match_format { Format, GameFormat, Stage }
import ./score { ExactPair, ExactScore, Pair, Score }
import ./source { Mistake }

// Why a score can't have been played.
data Unplayable { message: Text }

pub fn check(format: Format, matches: [Match]) {
  // It refuses exactly when some score couldn't have been played, and points to the first.
  proved require groups.have_consistent_scores(matches)
  claim succeeds == are_playable(format, matches)
  claim if fails Mistake(mistake) { points_to_first(mistake, format, matches) }

  for played in matches {
    check_match(format, played) catch e {
      fail Mistake { file: :results, line: played.line, message: e.message }
    }
  }
}

fn check_match(format: Format, played: Match) {
  proved require played.score.exact().is_consistent()
  claim succeeds == could_be_played(format, played.view())

  is_finished = played.retired is none
  check_games_score(format, played.score.games, if is_finished { :finished } else { :in_play })
  if format.game is some(game) { check_points(game, played.score) }
  if is_finished { check_last_game(played.score) }
}

fn check_games_score(format: Format, games: Pair, expected: Stage) {
  stage = format.stage(games)
  if stage == expected { return }

  problem = match stage {
    :in_play => "isn't a finished match"
    :finished => "leaves no match to retire from"
    :unreachable => "can't be reached"
  }

  fail Unplayable {
    message: "the games score {games.won}-{games.lost} {problem}; a match ends as soon as "
      + "a player has won {format.games_to_win.with_noun("game", "games")}",
  }
}

fn check_points(format: GameFormat, given: Score) {
  proved require given.exact().is_consistent()
  claim succeeds == has_possible_points(format, given.exact())

  listed = given.points else return
  for at, points in listed { check_game(format, at + 1, points, :finished) }
  if given.unfinished is some(points) { check_game(format, listed.size + 1, points, :in_play) }
}

fn check_game(format: GameFormat, number: Int, points: Pair, expected: Stage) {
  stage = format.stage(points)
  if stage == expected { return }

  problem = match stage {
    :in_play => "isn't finished"
    :finished => "is finished, but the games score doesn't count it"
    :unreachable => "would have ended before that score"
  }

  fail wrong_game(number, points, "{problem}; games are to {format}")
}

fn check_last_game(given: Score) {
  listed = given.points else return
  last = listed.last() else return
  if (last.won > last.lost) != (given.games.won > given.games.lost) {
    fail wrong_game(listed.size, last, "is after the match was won; the winner takes the last game")
  }
}

fn wrong_game(number: Int, points: Pair, problem: Str) -> Unplayable {
  Unplayable { message: "game {number} ({points.won}-{points.lost}) {problem}" }
}
