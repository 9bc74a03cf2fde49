// Which scores could have been played, in the terms that claims use. None of this is run.
part of playable

spec fn could_be_played(format: Format, view: View) -> Bool {
  has_possible_games_score(format, view)
    and (if view.score.listed is some(listed) { stops_in_time(format, listed) })
    and (if format.game is some(game) { has_possible_points(game, view.score) })
}

spec fn has_possible_games_score(format: Format, view: View) -> Bool {
  (games, to_win) = (view.score.tally.games, format.games_to_win)
  if view.ending is not :finished { return games.won < to_win and games.lost < to_win }
  games.won == to_win and games.lost < to_win or games.lost == to_win and games.won < to_win
}

// No game was begun once a player had won the match.
spec fn stops_in_time(format: Format, listed: [ExactPair]) -> Bool {
  every at in 0..listed.size {
    score.games_won(listed[..at]) < format.games_to_win
      and score.games_lost(listed[..at]) < format.games_to_win
  }
}

spec fn has_possible_points(format: GameFormat, given: ExactScore) -> Bool {
  (if given.listed is some(listed) {
    every game in listed { format.stage_by_play(game.won, game.lost) is :finished }
  })
    and (if given.unfinished is some(game) {
      format.stage_by_play(game.won, game.lost) is :in_play
    })
}

pub spec fn are_playable(format: Format, matches: [Match]) -> Bool {
  every played in matches { could_be_played(format, played.view()) }
}

pub spec fn points_to_first(mistake: Mistake, format: Format, matches: [Match]) -> Bool {
  matches.first_where(played => not could_be_played(format, played.view())) is some(first)
    and mistake.file is :results
    and mistake.line == first.line
}
