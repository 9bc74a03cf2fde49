// A slow model of the scores that a format line allows. It calls none of the program's code.
import ./events { Played, Scoreline, games_score }

// How a group's matches were played. Its format line may leave out the points and the lead.
pub data Sport { games: Int, points: Int, lead: Int, gives_points: Bool }

pub fn Sport.text(self) -> Text {
  "matches are to {@games} games"
    + if @gives_points { " of {@points} points, win by {@lead}" } else { "" }
}

pub fn Sport.ends_game(self, game: Scoreline) -> Bool {
  [game, game.swapped()].any(side => side.own >= @points and side.own - side.other >= @lead)
}

pub fn Sport.ends_match(self, games: [Scoreline]) -> Bool {
  games_score(games).own == @games or games_score(games).other == @games
}

// Tries every way to play that many points.
fn Sport.can_reach(self, game: Scoreline) -> Bool {
  var reached = Set.of([Scoreline { own: 0, other: 0 }])
  for _ in 0..game.own + game.other {
    var next = Set<Scoreline>()
    for before in reached {
      if @ends_game(before) { continue }
      next.add(Scoreline { ..before, own: before.own + 1 })
      next.add(Scoreline { ..before, other: before.other + 1 })
    }

    reached = next
  }

  reached.has(game)
}

pub fn Sport.allows(self, played: Played) -> Bool {
  score = games_score(played.games)
  (most, fewest) = (max(score.own, score.other), min(score.own, score.other))
  if played.quitter == "" and not (most == @games and fewest < @games) { return false }
  if played.quitter != "" and most >= @games { return false }
  if not played.has_points { return true }

  for at, game in played.games {
    if @ends_match(played.games[..at]) { return false }
    if @gives_points and not (@can_reach(game) and @ends_game(game)) { return false }
  }

  last = played.unfinished else return true
  not @gives_points or @can_reach(last) and not @ends_game(last)
}
