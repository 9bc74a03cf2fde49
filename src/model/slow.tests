// A slow model of a whole run. It's written from SPEC.md and README.md, and calls none of the
// program's code.
import ../source { Mistake }
import ./events { Event, Link, Played, Proviso, Scoreline, Treatment, When, games_score, link_line }

fn Event.listed(self) -> List<Played> {
  @lines().filter_map(line => if line is :played(played) { some(played) } else { none })
}

// A player's results, each with that player named first.
fn Event.matches_of(self, name: Str) -> List<Played> {
  own = @listed().filter(played => played.a == name or played.b == name)
  own.map(played => if played.a == name { played } else { played.swapped() })
}

fn Event.meetings(self, a: Str, b: Str) -> Int {
  @matches.count(played => played.a == a and played.b == b or played.a == b and played.b == a)
}

fn Event.due(self) -> Int {
  @matches.map(played => @meetings(played.a, played.b)).max() else panic("there's a match")
}

// Those who are struck out have gone from `players`, but are still in the group.
fn Event.name_list(self, names: [Text]) -> Text {
  group = @players + @withdrawals.map(withdrawal => withdrawal.name)
  if group.join("").contains(",") { names.join("; ") } else { names.join(", ") }
}

fn Event.check_is_complete(self) {
  stayed = @players.filter(name => not @has_withdrawn(name))
  unmet = stayed.map(a => stayed.filter(b => a != b and @meetings(a, b) == 0))
  if unmet.find_max_by(names => names.size) is some(at) and not unmet[at].is_empty() {
    message = "{stayed[at]} has no result against {@name_list(unmet[at])}"
    fail Mistake { file: :results, line: none, message }
  }

  among_stayed = @matches.filter(played => stayed.has(played.a) and stayed.has(played.b))
  fewest = among_stayed.min_by(played => @meetings(played.a, played.b)) else return
  most = @matches.max_by(played => @meetings(played.a, played.b)) else return
  count = @meetings(fewest.a, fewest.b)
  if count == @due() { return }

  extra = @matches_of(most.a).filter(played => played.b == most.b)[count]
  message = "{[most.a, most.b].sorted().join(" and ")} have {@due()} results, but "
    + "{[fewest.a, fewest.b].sorted().join(" and ")} have {count.with_noun("result", "results")}"
  fail Mistake { file: :results, line: extra.line, message }
}

fn Event.missed_by(self, name: Str, line: Int) -> List<Played> {
  var missed = List<Played>()
  for b in @players.filter(other => other != name) {
    for _ in @meetings(name, b)..@due() {
      unfinished = Scoreline { own: 0, other: 0 }
      missed.push(Played {
        a: name,
        b,
        games: [],
        unfinished,
        has_points: true,
        quitter: name,
        line,
        is_missed: true,
      })
    }
  }

  missed
}

// The rules don't say how to count a withdrawal or a retirement.
data Uncountable { problem: Text }

// `record` is all of the player's matches, with them named first.
fn Proviso.holds(self, record: [Played], rule_line: Int) -> Bool {
  condition = "the condition on line {rule_line} of the rules"
  games = games_score(record.flat_map(played => played.games))
  points = record.flat_map(played => played.all_games())
  quits = record.count(played => played.quitter == played.a)
  finished = record.filter(played => played.quitter == "").map(played => games_score(played.games))
  wins = record.count(played => played.quitter == played.b)
    + finished.count(each => each.own > each.other)
  losses = quits + finished.count(each => each.own < each.other)
  if self is :outscored and record.first_where(played => not played.has_points) is some(played) {
    fail Uncountable { problem: "{condition} needs the points of the match on line {played.line}" }
  }

  match self {
    :always => true
    :mostly_unfinished => quits > record.size - quits
    :lost_most => 0 < wins < losses
    :outscored => points.sum(game => game.own - game.other) < 0
    :took_more_games if games.own + games.other > 0 => games.own > games.other
    :took_more_games => fail Uncountable { problem: "{condition} is undefined for their matches" }
  }
}

fn Event.strikes_out(self, record: [Played]) -> Bool {
  for at, policy in @on_withdrawal {
    if policy.when.holds(record, @policy_line(@on_retirement.size + at)) {
      return policy.strikes_out
    }
  }

  fail Uncountable { problem: "no rule says how to count this withdrawal" }
}

// Returns the event with just the players who are ranked, and the matches that count for them.
fn Event.after_withdrawals(self) -> Event {
  @check_is_complete()
  var players = copy @players, matches = List<Played>()
  for at, line in @lines() {
    match line {
      :played(played) => matches.push(played)
      :withdrew(name) => {
        missed = @missed_by(name, at + 1)
        is_struck_out = @strikes_out(@matches_of(name) + missed) catch e {
          fail Mistake { file: :results, line: at + 1, message: "{name} withdrew, and {e.problem}" }
        }

        if is_struck_out { players.retain(other => other != name) }
        matches.append(missed.filter(played => not @has_withdrawn(played.b)))
      }
    }
  }

  matches.retain(played => players.has(played.a) and players.has(played.b))
  Event { ..self, players, matches }
}

fn When.holds(self, stood: Played, rule_line: Int) -> Bool {
  score = games_score(stood.games)
  condition = "the condition on line {rule_line} of the rules"
  match self {
    :always => true
    :is_level => score.own == score.other
    :is_just_behind => score.own == 0 and score.other == 1
    :has_scored if stood.has_points => stood.all_games().any(game => game.own > 0)
    :has_scored => fail Uncountable { problem: "{condition} needs this match's points" }
    :is_ahead if not stood.games.is_empty() => score.own > score.other
    :is_ahead => fail Uncountable { problem: "{condition} is undefined for this match" }
  }
}

// Gives the second player one point at a time, until they have won the match.
fn Played.played_out(self, games_to_win: Int, margin: Int) -> Played {
  var games = @games, game = @unfinished else Scoreline { own: 0, other: 0 }
  while games_score(games).other < games_to_win {
    game.other += 1
    if game.other >= 4 and game.other - game.own >= margin {
      games.push(game)
      game = Scoreline { own: 0, other: 0 }
    }
  }

  Played { ..self, games, unfinished: none }
}

// Returns the match that counts in this one's place, or none if it's void.
fn Event.counted(self, played: Played) -> Played? {
  if played.quitter == "" { return played }
  stood = if played.quitter == played.a { played } else { played.swapped() }
  for at, policy in @on_retirement {
    if policy.when.holds(stood, @policy_line(at)) {
      return policy.treatment.apply(stood, @policy_line(at))
    }
  }

  fail Uncountable { problem: "no rule says how to count this match" }
}

fn Treatment.apply(self, stood: Played, rule_line: Int) -> Played? {
  score = games_score(stood.games)
  match self {
    :void => none
    :keep => stood
    :award | :award_games => {
      games = [0, 1, 0].map(own => Scoreline { own, other: 4 })
      Played { ..stood, games, unfinished: none, has_points: self is :award }
    }
    :play_out => stood.played_out(3, 1)
    :win_by_two => stood.played_out(3, 2)
    :play_to_two if score.own < 2 and score.other < 2 => Played {
      ..stood.played_out(2, 1),
      has_points: false,
    }
    :play_to_two => fail Uncountable {
      problem: "by line {rule_line} of the rules, the match or its last game was already over",
    }
  }
}

// The denominator is 0 for an infinity.
pub data Ratio { top: Int, bottom: Int }

fn whole(number: Int) -> Ratio { Ratio { top: number, bottom: 1 } }

fn ratio(top: Int, bottom: Int) -> Ratio? {
  if top == 0 and bottom == 0 { none } else { Ratio { top, bottom } }
}

// Only whole numbers are ever negative here.
fn Ratio.text(self) -> Text {
  if @bottom == 0 { return "infinity" }
  if @top % @bottom == 0 { return "{@top / @bottom}" }
  common = @top.gcd(@bottom)
  thousandths = @top.mul_div(1000, @bottom, :half_even) else panic("it's small")
  "{@top / common}/{@bottom / common} ({thousandths / 1000}.{(thousandths % 1000).zero_pad(3)})"
}

fn points_mistake(link: Link, played: Played) -> Mistake {
  hint = if played.quitter == "" { "" } else { " (check the rule for its retirement too)" }
  opponent = if played.quitter == played.a { played.b } else { played.a }
  which = if played.is_missed {
    "{played.quitter}'s missed match against {opponent}"
  } else {
    "this match"
  }

  message = "'{link.text()}' needs the points of {which}, and they aren't given{hint}"
  Mistake { file: :results, line: played.line, message }
}

fn Event.figure(self, link: Link, player: Str, tied: [Text]) -> Ratio? {
  var wins = 0
  var draws = 0
  var losses = 0
  var quits = 0
  var games = List<Scoreline>()
  var points = List<Scoreline>()
  for listed in @matches {
    if listed.a != player and listed.b != player { continue }
    counted = (@counted(listed) catch _ { panic("retirements are checked first") }) else continue
    played = if counted.a == player { counted } else { counted.swapped() }
    if link.among_tied and not tied.has(played.b) { continue }
    if link.measure is :point_lead | :point_ratio and not played.has_points {
      fail points_mistake(link, played)
    }

    score = games_score(played.games)
    if played.quitter == player {
      quits += 1
      losses += 1
    } else if played.quitter != "" or score.own > score.other {
      wins += 1
    } else if score.own == score.other {
      draws += 1
    } else {
      losses += 1
    }

    games.extend(played.games)
    points.append(played.all_games())
  }

  (scored, conceded) = (points.sum(game => game.own), points.sum(game => game.other))
  match link.measure {
    :wins => whole(wins)
    :league => whole(3 * wins + draws - quits)
    :loss_rate => ratio(losses, wins + draws + losses) else whole(0)
    :games_lost => whole(games_score(games).other)
    :game_ratio => ratio(games_score(games).own, games_score(games).other) else whole(1)
    :point_lead => whole(scored - conceded)
    :point_ratio => ratio(scored, conceded)
  }
}

// `settled_by` is the criterion and the figure, or none if the place is shared.
pub data Row {
  place: Int,
  player: Text,
  settled_by: (Link, Ratio)?,
  tie: Text,
  needed_restart: Bool,
}

// A player's ranking can't go on from a tie for this place.
data Stop { place: Int, mistake: Mistake }

// Follows one player down through smaller and smaller ties.
fn Event.row(self, player: Str) -> Row {
  var tied = @players, place = 1, at = 0, last_split = 0, needed_restart = false
  loop {
    tie = if tied == @players { "everyone" } else { @name_list(tied) }
    link = @chain.get(at) else return Row { place, player, settled_by: none, tie, needed_restart }
    if link.tie_size is some(size) and size != tied.size {
      at += 1
      continue
    }

    figures = tied.map(other => @figure(link, other, tied)) catch mistake {
      fail Stop { place, mistake }
    }

    if figures.all(figure => figure is none) {
      at += 1
      continue
    }

    if figures.find_where(figure => figure is none) is some(undefined) {
      message = "this is undefined (as 0 / 0 is) for {tied[undefined]}, but not for all of "
        + "{@name_list(tied)}; use 'else' to say what it's worth"
      fail Stop { place, mistake: Mistake { file: :rules, line: link_line(at), message } }
    }

    known = figures.filter_map(figure => figure)
    own = known[tied.find(player) else panic("a player is in their own tie")]
    direction = if link.measure.text.starts_with("highest") { 1 } else { -1 }
    var level = List<Text>(), ahead = 0
    for position, theirs in known {
      lead = direction * (theirs.top * own.bottom - own.top * theirs.bottom)
      if lead > 0 { ahead += 1 }
      if lead == 0 { level.push(tied[position]) }
    }

    if level == tied {
      at += 1
      continue
    }

    place += ahead
    if at < last_split { needed_restart = true }
    if level.size == 1 {
      return Row { place, player, settled_by: some((link, own)), tie, needed_restart }
    }

    tied = level
    last_split = at
    at = 0
  }
}

fn Row.text(self, name: Str) -> Text {
  (link, figure) =
    @settled_by else return "{@place}=|{name}|tied: no criterion separates them|{@tie}"
  "{@place}|{name}|{link.text()}|{figure.text()}|{@tie}"
}

pub fn table_lines(event: Event, rows: [Row]) -> List<Text> {
  ranked = rows.map(row => {
    name = if event.has_withdrawn(row.player) { "{row.player} (withdrew)" } else { row.player }
    if rows.size == 1 { "1|{name}|the only player left" } else { row.text(name) }
  })

  struck_out = event.players.filter(name => not rows.any(row => row.player == name))
  ranked + struck_out.map(name => "-|{name} (withdrew)|struck out") + missed_lines(event)
}

// What follows the table, if any match was missed.
pub fn missed_lines(event: Event) -> List<Text> {
  due = event.due()
  var lines = List<Text>()
  for a in event.players {
    for b in event.players {
      missed = due - event.meetings(a, b)
      count = if due == 1 { "" } else { " ({missed} of {due})" }
      if a < b and missed > 0 { lines.push("Missed: {a} vs {b}{count}") }
    }
  }

  if not lines.is_empty() { lines.insert(0, "") }
  lines
}

pub type Prediction = ranked(List<Row>) | refused(Mistake)

pub fn predict(event: Event) -> Prediction {
  rows = rank(event) catch mistake { return :refused(mistake) }
  :ranked(rows)
}

// Fails with an incomplete group, or else the first withdrawal and then the first retirement that
// can't be counted, or else with the highest tie's problem.
pub fn rank(event: Event) -> List<Row> {
  remaining = event.after_withdrawals()
  for played in remaining.matches {
    _ = event.counted(played) catch e {
      missed = "withdrew, so the missed match against {played.b} is a retirement"
      message =
        "{played.quitter} {if played.is_missed { missed } else { "retired" }}, and {e.problem}"
      fail Mistake { file: :results, line: played.line, message }
    }
  }

  var rows = List<Row>(), stops = List<Stop>()
  for player in remaining.players {
    rows.push(remaining.row(player)) catch stop { stops.push(stop) }
  }

  if stops.min_by(stop => stop.place) is some(stop) { fail stop.mistake }
  rows.sorted_by(row => row.place)
}

// Hands out the draw's places from the top down, to all of those who share a place or to none.
pub fn draw_lines(event: Event, rows: [Row], places: Int) -> List<Text> {
  var through = List<Text>(), notes = List<Text>()
  for place in 1..=rows.size {
    open = places - through.size
    if open == 0 { break }
    names = rows
      .filter(row => row.place == place and not event.has_withdrawn(row.player))
      .map(row => row.player)
    if names.size > open {
      notes.push(
        "Tied for {open} open place{if open > 1 { "s" } else { "" }}: {event.name_list(names)}"
      )
      break
    }

    through.extend(names)
  }

  ["Qualified: {if through.is_empty() { "nobody" } else { event.name_list(through) }}"] + notes
}
