// Makes up groups and their rules. The scores are low, so that ties are common.
import random
import ./events {
  Event, Link, Measure, Played, Proviso, RetirementPolicy, Scoreline, Treatment, When,
  WithdrawalPolicy, WithdrewLine,
}
import ./sports { Sport }

fn random_match(edit rng: random.Rng, a: Str, b: Str, most_games: Int) -> Played {
  var games = List<Scoreline>()
  for _ in 0..rng.below(most_games + 1) { games.push(Scoreline { own: 4, other: rng.below(2) }) }
  for _ in 0..rng.below(most_games + 1) { games.push(Scoreline { own: rng.below(2), other: 4 }) }

  if rng.below(12) > 0 {
    has_points = games.is_empty() or rng.below(60) > 0
    return Played { a, b, games, unfinished: none, has_points, quitter: "" }
  }

  stood = Scoreline { own: rng.below(4), other: rng.below(4) }
  unfinished = if games.is_empty() or rng.below(3) > 0 { some(stood) } else { none }
  Played { a, b, games, unfinished, has_points: rng.below(10) > 0, quitter: b }
}

fn random_policy(edit rng: random.Rng, when: When) -> RetirementPolicy {
  RetirementPolicy { when, treatment: Treatment.all[rng.below(Treatment.all.size)] }
}

pub fn random_event(edit rng: random.Rng) -> Event {
  players = List.filled_by(2 + rng.below(6), number => {
    if rng.below(4) == 0 { "P{number}, Jo" } else { "P{number}" }
  })

  most_games = 1 + rng.below(2)
  var matches = List<Played>()
  for _ in 0..1 + rng.below(4) / 3 {
    for at, a in players {
      for b in players[..at] { matches.push(random_match(edit rng, a, b, most_games)) }
    }
  }

  var chain = List<Link>()
  for _ in 0..1 + rng.below(5) {
    measure = Measure.all[rng.below(Measure.all.size)]
    tie_size = if rng.below(4) == 0 { some(2 + rng.below(3)) } else { none }
    chain.push(Link { measure, among_tied: rng.below(3) > 0, tie_size })
  }

  var on_retirement = List<RetirementPolicy>()
  for _ in 0..rng.below(3) {
    on_retirement.push(random_policy(edit rng, When.all[1 + rng.below(When.all.size - 1)]))
  }

  if rng.below(5) > 0 { on_retirement.push(random_policy(edit rng, :always)) }

  var event = Event { players, matches, chain, on_retirement }
  shuffle(edit event, edit rng)
  event
}

pub fn shuffle(edit event: Event, edit rng: random.Rng) {
  rng.shuffle(edit event.matches)
  for edit played in event.matches {
    if rng.below(2) == 0 { played = played.swapped() }
  }

  rng.shuffle(edit event.withdrawals)
  for at, edit withdrawal in event.withdrawals {
    withdrawal.position = rng.below(event.matches.size + at + 1)
  }
}

// Some players leave, and miss some of their matches. Now and then another result is lost too.
pub fn add_withdrawals(edit event: Event, edit rng: random.Rng) {
  rarity = 1 + rng.below(5)
  for name in event.players {
    if rng.below(rarity) == 0 { event.withdrawals.push(WithdrewLine { name, position: 0 }) }
  }

  var kept = copy event.matches[..1]
  for played in event.matches[1..] {
    is_excused = event.has_withdrawn(played.a) or event.has_withdrawn(played.b)
    if rng.below(if is_excused { 3 } else { 60 }) > 0 { kept.push(played) }
  }

  event.matches = kept
  event.players = event.players.filter(name => event.has_withdrawn(name) or event.has_played(name))
  for _ in 0..rng.below(3) {
    when = Proviso.all[1 + rng.below(Proviso.all.size - 1)]
    event.on_withdrawal.push(WithdrawalPolicy { when, strikes_out: rng.below(2) == 0 })
  }

  if rng.below(8) > 0 {
    event.on_withdrawal.push(WithdrawalPolicy { when: :always, strikes_out: rng.below(2) == 0 })
  }

  shuffle(edit event, edit rng)
}

// Plays a match a point at a time.
pub fn play(sport: Sport, edit rng: random.Rng, a: Str, b: Str) -> Played {
  has_points = rng.below(10) > 0
  var games = List<Scoreline>(), game = Scoreline { own: 0, other: 0 }
  while not sport.ends_match(games) {
    if rng.below(60) == 0 {
      quitter = if rng.below(2) == 0 { a } else { b }
      return Played { a, b, games, unfinished: game, has_points, quitter }
    }

    if rng.below(2) == 0 { game.own += 1 } else { game.other += 1 }
    if sport.ends_game(game) {
      games.push(replace(edit game, Scoreline { own: 0, other: 0 }))
    }
  }

  Played { a, b, games, unfinished: none, has_points, quitter: "" }
}

// The line can still be read, and may even still be one that could have been played.
pub fn mistype(edit played: Played, edit rng: random.Rng) {
  game = Scoreline { own: rng.below(7), other: rng.below(7) }
  match rng.below(6) {
    0 => rng.shuffle(edit played.games)
    1 => _ = played.games.pop()
    2 if game.own != game.other => played.games.push(game)
    3 if game.own != game.other and not played.games.is_empty() =>
      played.games[rng.below(played.games.size)] = game
    4 => played.quitter = played.a
    else => {
      _ = played.games.pop()
      played.quitter = played.b
      played.unfinished = game
    }
  }
}
