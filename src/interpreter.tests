// Compares whole runs with a slow model, which is written from SPEC.md and README.md and calls none
// of the program's code. The groups have low scores, so that ties are common.
import random

// `quitter` is "" if the match was finished.
data Played { a: Text, b: Text, a_games: Int, b_games: Int, quitter: Text }

table Measure | text: Str {
  wins        | "highest matches_won"
  league      | "highest 3 * matches_won + matches_drawn - retirements"
  lost        | "lowest games_lost"
  ratio       | "highest ratio"
}

data Link { measure: Measure, among_tied: Bool, pairs_only: Bool }

table Policy | text: Str {
  silent     | ""
  void       | "on retirement: void"
  keep       | "on retirement: keep the score"
  award      | "on retirement: award 3-0"
  play_out   | "on retirement: play out to 3 games"
  if_level   | "on retirement when games_won = games_lost: void"
}

data Event { players: List<Text>, matches: List<Played>, chain: List<Link>, policy: Policy }

fn Link.text(self) -> Text {
  scope = if @among_tied { " among tied" } else { "" }
  "{@measure.text}{scope}{if @pairs_only { " when 2 tied" } else { "" }}"
}

fn Played.text(self) -> Text {
  remark = if @quitter == "" { "" } else { ", {@quitter} retired" }
  "{@a} vs {@b}: {@a_games}-{@b_games}{remark}"
}

fn Played.swapped(self) -> Played {
  Played { a: @b, b: @a, a_games: @b_games, b_games: @a_games, quitter: @quitter }
}

fn Event.rules_text(self) -> Text {
  chain = @chain.map(link => link.text()).join("\nthen by ")
  "let ratio = games_won / games_lost else 1\nrank by {chain}\n{@policy.text}"
}

fn Event.results_text(self) -> Text { @matches.map(played => played.text()).join("\n") }

fn random_event(edit rng: random.Rng) -> Event {
  players = List.filled_by(2 + rng.below(6), number => "P{number}")
  most_games = 1 + rng.below(2)
  var matches = List<Played>()
  for _ in 0..1 + rng.below(4) / 3 {
    for at, a in players {
      for b in players[..at] {
        quitter = if rng.below(15) == 0 { b } else { "" }
        (a_games, b_games) = (rng.below(most_games + 1), rng.below(most_games + 1))
        matches.push(Played { a, b, a_games, b_games, quitter })
      }
    }
  }

  var chain = List<Link>()
  for _ in 0..1 + rng.below(4) {
    measure = Measure.all[rng.below(Measure.all.size)]
    chain.push(Link { measure, among_tied: rng.below(3) > 0, pairs_only: rng.below(5) == 0 })
  }

  var event = Event { players, matches, chain, policy: Policy.all[rng.below(Policy.all.size)] }
  event.shuffle(edit rng)
  event
}

fn Event.shuffle(edit self, edit rng: random.Rng) {
  rng.shuffle(edit @matches)
  for edit played in @matches {
    if rng.below(2) == 0 { played = played.swapped() }
  }
}

fn Event.is_uncovered(self, played: Played) -> Bool {
  if played.quitter == "" { return false }
  @policy is :silent or (@policy is :if_level and played.a_games != played.b_games)
}

// Returns a numerator and a denominator.
fn Event.figure(self, link: Link, player: Str, tied: [Text]) -> (Int, Int) {
  var wins = 0, draws = 0, quits = 0, won = 0, lost = 0
  for played in @matches + @matches.map(played => played.swapped()) {
    if played.a != player or (link.among_tied and not tied.has(played.b)) { continue }
    var mine = played.a_games, theirs = played.b_games
    if played.quitter == "" {
      if mine > theirs { wins += 1 }
      if mine == theirs { draws += 1 }
    } else if @policy is :void | :if_level {
      continue
    } else if played.quitter == player {
      quits += 1
      if @policy is :award { mine = 0 }
      if @policy is :award | :play_out { theirs = 3 }
    } else {
      wins += 1
      if @policy is :award { theirs = 0 }
      if @policy is :award | :play_out { mine = 3 }
    }

    won += mine
    lost += theirs
  }

  match link.measure {
    :wins => (wins, 1)
    :league => (3 * wins + draws - quits, 1)
    :lost => (-lost, 1)
    :ratio => if won == 0 and lost == 0 { (1, 1) } else { (won, lost) }
  }
}

data Row { place: Int, player: Text, reason: Text, tie: Text, was_restart_needed: Bool }

// Follows one player down through smaller and smaller ties.
fn Event.row(self, player: Str) -> Row {
  var tied = @players, place = 1, at = 0, last_split = 0, was_restart_needed = false
  loop {
    tie = if tied == @players { "everyone" } else { tied.join(", ") }
    link = @chain.get(at) else {
      reason = "tied: no criterion separates them"
      return Row { place, player, reason, tie, was_restart_needed }
    }

    (top, bottom) = @figure(link, player, tied)
    var level = List<Text>(), ahead = 0
    for other in tied {
      (other_top, other_bottom) = @figure(link, other, tied)
      if other_top * bottom > top * other_bottom { ahead += 1 }
      if other_top * bottom == top * other_bottom { level.push(other) }
    }

    if level == tied or (link.pairs_only and tied.size != 2) {
      at += 1
      continue
    }

    place += ahead
    if at < last_split { was_restart_needed = true }
    if level.size == 1 {
      return Row { place, player, reason: link.text(), tie, was_restart_needed }
    }

    tied = level
    last_split = at
    at = 0
  }
}

// Drops the heading and the figures, and puts a bar between the other columns.
fn columns(output: Str) -> List<Text> {
  output.lines()[1..].map(line => {
    cells = line.split_text("  ").list().map(cell => cell.trim()).filter(cell => cell != "")
    "{cells[0]}|{cells[1]}|{cells[2]}|{cells[cells.size - 1]}"
  })
}

test "standings match the model's, whatever order the results are in" {
  var rng = random.new(2027), restarts = 0, shared = 0, stops = 0
  for _ in 0..1500 {
    var event = random_event(edit rng)
    if event.matches.find_where(played => event.is_uncovered(played)) is some(at) {
      stops += 1
      expect run(event.rules_text(), event.results_text()) fails Mistake {
        file: :results,
        line: at + 1,
        message: "{event.matches[at].quitter} retired, and no rule says how to count this match",
      }

      continue
    }

    rows = event.players.map(player => event.row(player)).sorted_by(row => row.place)
    output = run(event.rules_text(), event.results_text())
    expect columns(output) == rows.map(row => {
      mark = if rows.count(other => other.place == row.place) > 1 { "=" } else { "" }
      "{row.place}{mark}|{row.player}|{row.reason}|{row.tie}"
    })

    event.shuffle(edit rng)
    expect run(event.rules_text(), event.results_text()) == output

    if rows.any(row => row.was_restart_needed) { restarts += 1 }
    if output.contains("tied: no") { shared += 1 }
  }

  // The cases that matter do come up.
  expect restarts >= 30 and shared >= 100 and stops >= 100
}
