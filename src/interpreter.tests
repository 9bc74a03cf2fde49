// Compares whole runs with a slow model, which is written from SPEC.md and README.md and calls none
// of the program's code. The groups have low scores, so that ties are common.
import random

// A number of games or points, from the side of the player who's named first.
data Tally { own: Int, other: Int }

data Played {
  a: Text,
  b: Text,
  games: List<Tally>,  // the points of each finished game
  unfinished: Tally?,
  has_points: Bool,  // whether the results list those points
  quitter: Text,     // "" if the match was finished
}

table Measure | text: Str {
  wins        | "highest matches_won"
  league      | "highest 3 * matches_won + matches_drawn - retirements"
  loss_rate   | "lowest matches_lost / matches_played else 0"
  games_lost  | "lowest games_lost"
  game_ratio  | "highest game_ratio"
  point_lead  | "highest points_won - points_lost"
  point_ratio | "highest point_ratio"
}

const definitions = """
  let game_ratio = games_won / games_lost else 1
  let point_ratio = points_won / points_lost else 1
  """

data Link { measure: Measure, among_tied: Bool, tie_size: Int? }

table Policy | text: Str {
  silent     | ""
  void       | "on retirement: void"
  keep       | "on retirement: keep the score"
  award      | "on retirement: award 3-0 (4-0, 4-1, 4-0)"
  play_out   | "on retirement: play out to 3 games of 4 points"
  win_by_two | "on retirement: play out to 3 games of 4 points, win by 2"
  if_level   | "on retirement when games_won = games_lost: void"
}

data Event { players: List<Text>, matches: List<Played>, chain: List<Link>, policy: Policy }

fn Tally.swapped(self) -> Tally { Tally { own: @other, other: @own } }

fn games_score(games: [Tally]) -> Tally {
  Tally {
    own: games.count(game => game.own > game.other),
    other: games.count(game => game.own < game.other),
  }
}

fn Played.swapped(self) -> Played {
  games = @games.map(game => game.swapped())
  Played { ..self, a: @b, b: @a, games, unfinished: @unfinished?.swapped() }
}

fn Played.all_games(self) -> List<Tally> {
  if @unfinished is some(game) { @games + [game] } else { @games }
}

fn Played.text(self) -> Text {
  score = games_score(@games)
  listed = @all_games().map(game => "{game.own}-{game.other}").join(", ")
  points = if @has_points and listed != "" { " ({listed})" } else { "" }
  remark = if @quitter == "" { "" } else { ", {@quitter} retired" }
  "{@a} vs {@b}: {score.own}-{score.other}{points}{remark}"
}

fn Link.text(self) -> Text {
  scope = if @among_tied { " among tied" } else { "" }
  "{@measure.text}{scope}{@tie_size.map(size => " when {size} tied") else ""}"
}

fn Event.rules_text(self) -> Text {
  chain = @chain.map(link => link.text()).join("\nthen by ")
  "{definitions}\nrank by {chain}\n{@policy.text}"
}

fn Event.results_text(self) -> Text { @matches.map(played => played.text()).join("\n") }

fn random_match(edit rng: random.Rng, a: Str, b: Str, most_games: Int) -> Played {
  var games = List<Tally>()
  for _ in 0..rng.below(most_games + 1) { games.push(Tally { own: 4, other: rng.below(2) }) }
  for _ in 0..rng.below(most_games + 1) { games.push(Tally { own: rng.below(2), other: 4 }) }

  if rng.below(12) > 0 {
    return Played { a, b, games, unfinished: none, has_points: true, quitter: "" }
  }

  stood = Tally { own: rng.below(4), other: rng.below(4) }
  unfinished = if games.is_empty() or rng.below(3) > 0 { some(stood) } else { none }
  Played { a, b, games, unfinished, has_points: true, quitter: b }
}

fn random_event(edit rng: random.Rng) -> Event {
  players = List.filled_by(2 + rng.below(6), number => "P{number}")
  most_games = 1 + rng.below(2)
  var matches = List<Played>()
  for _ in 0..1 + rng.below(4) / 3 {
    for at, a in players {
      for b in players[..at] { matches.push(random_match(edit rng, a, b, most_games)) }
    }
  }

  var chain = List<Link>()
  for _ in 0..1 + rng.below(5) {
    measure = Measure.all[rng.below(Measure.all.size)]
    tie_size = if rng.below(4) == 0 { some(2 + rng.below(3)) } else { none }
    chain.push(Link { measure, among_tied: rng.below(3) > 0, tie_size })
  }

  var event = Event { players, matches, chain, policy: Policy.all[rng.below(Policy.all.size)] }
  event.shuffle(edit rng)
  event
}

fn Event.shuffle(edit self, edit rng: random.Rng) {
  rng.shuffle(edit @matches)
  for edit played in @matches {
    if rng.below(2) == 0 { played = played.swapped() }
  }
}

fn Event.is_uncovered(self, played: Played) -> Bool {
  if played.quitter == "" { return false }
  score = games_score(played.games)
  @policy is :silent or (@policy is :if_level and score.own != score.other)
}

// Gives the second player one point at a time, until they have three games.
fn Played.played_out(self, margin: Int) -> Played {
  var games = @games, game = @unfinished else Tally { own: 0, other: 0 }
  while games_score(games).other < 3 {
    game.other += 1
    if game.other >= 4 and game.other - game.own >= margin {
      games.push(game)
      game = Tally { own: 0, other: 0 }
    }
  }

  Played { ..self, games, unfinished: none }
}

// Returns the match that counts in this one's place, or none if it's void.
fn Event.counted(self, played: Played) -> Played? {
  if played.quitter == "" { return played }
  stood = if played.quitter == played.a { played } else { played.swapped() }
  match @policy {
    :silent | :void | :if_level => none
    :keep => stood
    :award => {
      games = [0, 1, 0].map(own => Tally { own, other: 4 })
      Played { ..stood, games, unfinished: none }
    }
    :play_out => stood.played_out(1)
    :win_by_two => stood.played_out(2)
  }
}

// The denominator is 0 for an infinity.
data Ratio { top: Int, bottom: Int }

fn whole(number: Int) -> Ratio { Ratio { top: number, bottom: 1 } }

fn ratio_or(top: Int, bottom: Int, fallback: Int) -> Ratio {
  if top == 0 and bottom == 0 { whole(fallback) } else { Ratio { top, bottom } }
}

// Only whole numbers are ever negative here.
fn Ratio.text(self) -> Text {
  if @bottom == 0 { return "infinity" }
  if @top % @bottom == 0 { return "{@top / @bottom}" }
  common = @top.gcd(@bottom)
  thousandths = @top.mul_div(1000, @bottom, :half_even) else panic("it's small")
  "{@top / common}/{@bottom / common} ({thousandths / 1000}.{(thousandths % 1000).zero_pad(3)})"
}

fn Event.figure(self, link: Link, player: Str, tied: [Text]) -> Ratio {
  var wins = 0, draws = 0, losses = 0, quits = 0, games = List<Tally>(), points = List<Tally>()
  for listed in @matches {
    if listed.a != player and listed.b != player { continue }
    counted = @counted(listed) else continue
    played = if counted.a == player { counted } else { counted.swapped() }
    if link.among_tied and not tied.has(played.b) { continue }

    score = games_score(played.games)
    if played.quitter == player {
      quits += 1
      losses += 1
    } else if played.quitter != "" or score.own > score.other {
      wins += 1
    } else if score.own == score.other {
      draws += 1
    } else {
      losses += 1
    }

    games.extend(played.games)
    points.append(played.all_games())
  }

  (scored, conceded) = (points.sum(game => game.own), points.sum(game => game.other))
  match link.measure {
    :wins => whole(wins)
    :league => whole(3 * wins + draws - quits)
    :loss_rate => ratio_or(losses, wins + draws + losses, 0)
    :games_lost => whole(games_score(games).other)
    :game_ratio => ratio_or(games_score(games).own, games_score(games).other, 1)
    :point_lead => whole(scored - conceded)
    :point_ratio => ratio_or(scored, conceded, 1)
  }
}

// `settled_by` is the criterion and the figure, or none if the place is shared.
data Row { place: Int, player: Text, settled_by: (Link, Ratio)?, tie: Text, needed_restart: Bool }

// Follows one player down through smaller and smaller ties.
fn Event.row(self, player: Str) -> Row {
  var tied = @players, place = 1, at = 0, last_split = 0, needed_restart = false
  loop {
    tie = if tied == @players { "everyone" } else { tied.join(", ") }
    link = @chain.get(at) else return Row { place, player, settled_by: none, tie, needed_restart }
    if link.tie_size is some(size) and size != tied.size {
      at += 1
      continue
    }

    own = @figure(link, player, tied)
    direction = if link.measure.text.starts_with("highest") { 1 } else { -1 }
    var level = List<Text>(), ahead = 0
    for other in tied {
      theirs = @figure(link, other, tied)
      lead = direction * (theirs.top * own.bottom - own.top * theirs.bottom)
      if lead > 0 { ahead += 1 }
      if lead == 0 { level.push(other) }
    }

    if level == tied {
      at += 1
      continue
    }

    place += ahead
    if at < last_split { needed_restart = true }
    if level.size == 1 {
      return Row { place, player, settled_by: some((link, own)), tie, needed_restart }
    }

    tied = level
    last_split = at
    at = 0
  }
}

fn Row.text(self) -> Text {
  (link, figure) =
    @settled_by else return "{@place}=|{@player}|tied: no criterion separates them|{@tie}"
  "{@place}|{@player}|{link.text()}|{figure.text()}|{@tie}"
}

// Drops the heading, and puts a bar between the cells that aren't empty.
fn columns(output: Str) -> List<Text> {
  output.lines()[1..].map(line => {
    line.split_text("  ").list().map(cell => cell.trim()).filter(cell => cell != "").join("|")
  })
}

// Runs an event in two orders, checks both against the model, and says what came up in it.
fn check(drawn: Event, edit rng: random.Rng) -> Set<Text> {
  var seen = Set<Text>(), event = copy drawn
  if event.matches.find_where(played => event.is_uncovered(played)) is some(at) {
    expect run(event.rules_text(), event.results_text()) fails Mistake {
      file: :results,
      line: at + 1,
      message: "{event.matches[at].quitter} retired, and no rule says how to count this match",
    }

    seen.add("uncovered")
    return seen
  }

  rows = event.players.map(player => event.row(player)).sorted_by(row => row.place)
  output = run(event.rules_text(), event.results_text())
  expect columns(output) == rows.map(row => row.text())

  event.shuffle(edit rng)
  expect run(event.rules_text(), event.results_text()) == output

  has_retirement = event.matches.any(played => played.quitter != "")
  for row in rows {
    if row.needed_restart { seen.add("restart") }
    (link, figure) = row.settled_by else {
      seen.add("shared")
      continue
    }

    seen.add(link.measure.name)
    if figure.bottom == 0 { seen.add("infinity") }
    if link.tie_size is some(size) { seen.add("when {size} tied") }
    if has_retirement and link.measure is :point_lead | :point_ratio {
      seen.add("points after {event.policy.name}")
    }
  }

  seen
}

test "standings match the model's, whatever order the results are in" {
  var rng = random.new(2027), seen = Map<Text, Int>()
  for _ in 0..3000 {
    for kind in check(random_event(edit rng), edit rng) { seen.increment(kind) }
  }

  // The cases that matter do come up.
  for kind in ["shared", "uncovered"] { expect (seen.get(kind) else 0) >= 100 }
  var kinds: List<Text> = ["restart", "infinity", "when 2 tied", "when 3 tied", "when 4 tied"]
  for measure in Measure.all { kinds.push(measure.name) }
  for policy in ["void", "keep", "award", "play_out", "win_by_two"] {
    kinds.push("points after {policy}")
  }

  expect kinds.filter(kind => (seen.get(kind) else 0) < 30) == []
}

// Unlike the test above, this one tries new groups under `stet test --for`.
test "standings match the model's for any seed" (seed: u64) {
  var rng = random.new(seed)
  _ = check(random_event(edit rng), edit rng)
}
