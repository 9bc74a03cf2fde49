// Compares whole runs with a slow model, which is written from SPEC.md and README.md and calls none
// of the program's code.
import random
import ./model/events {
  Event, Link, Measure, Played, Proviso, Scoreline, Treatment, When, games_score, link_line,
}
import ./model/random_events { add_withdrawals, random_event, shuffle }

fn Event.listed(self) -> List<Played> {
  @lines().filter_map(line => if line is :played(played) { some(played) } else { none })
}

// A player's results, each with that player named first.
fn Event.matches_of(self, name: Str) -> List<Played> {
  own = @listed().filter(played => played.a == name or played.b == name)
  own.map(played => if played.a == name { played } else { played.swapped() })
}

fn Event.meetings(self, a: Str, b: Str) -> Int {
  @matches.count(played => played.a == a and played.b == b or played.a == b and played.b == a)
}

fn Event.due(self) -> Int {
  @matches.map(played => @meetings(played.a, played.b)).max() else panic("there's a match")
}

// Those who are struck out have gone from `players`, but are still in the group.
fn Event.name_list(self, names: [Text]) -> Text {
  group = @players + @withdrawals.map(withdrawal => withdrawal.name)
  if group.join("").contains(",") { names.join("; ") } else { names.join(", ") }
}

fn Event.check_is_complete(self) {
  stayed = @players.filter(name => not @has_withdrawn(name))
  unmet = stayed.map(a => stayed.filter(b => a != b and @meetings(a, b) == 0))
  if unmet.find_max_by(names => names.size) is some(at) and not unmet[at].is_empty() {
    message = "{stayed[at]} has no result against {@name_list(unmet[at])}"
    fail Mistake { file: :results, line: none, message }
  }

  among_stayed = @matches.filter(played => stayed.has(played.a) and stayed.has(played.b))
  fewest = among_stayed.min_by(played => @meetings(played.a, played.b)) else return
  most = @matches.max_by(played => @meetings(played.a, played.b)) else return
  count = @meetings(fewest.a, fewest.b)
  if count == @due() { return }

  extra = @matches_of(most.a).filter(played => played.b == most.b)[count]
  message = "{[most.a, most.b].sorted().join(" and ")} have {@due()} results, but "
    + "{[fewest.a, fewest.b].sorted().join(" and ")} have {count.with_noun("result", "results")}"
  fail Mistake { file: :results, line: extra.line, message }
}

fn Event.missed_by(self, name: Str, line: Int) -> List<Played> {
  var missed = List<Played>()
  for b in @players.filter(other => other != name) {
    for _ in @meetings(name, b)..@due() {
      unfinished = Scoreline { own: 0, other: 0 }
      missed.push(Played {
        a: name,
        b,
        games: [],
        unfinished,
        has_points: true,
        quitter: name,
        line,
        is_missed: true,
      })
    }
  }

  missed
}

// `record` is all of the player's matches, with them named first.
fn Proviso.holds(self, record: [Played], rule_line: Int) -> Bool {
  condition = "the condition on line {rule_line} of the rules"
  games = games_score(record.flat_map(played => played.games))
  points = record.flat_map(played => played.all_games())
  quits = record.count(played => played.quitter == played.a)
  finished = record.filter(played => played.quitter == "").map(played => games_score(played.games))
  wins = record.count(played => played.quitter == played.b)
    + finished.count(each => each.own > each.other)
  losses = quits + finished.count(each => each.own < each.other)
  if self is :outscored and record.first_where(played => not played.has_points) is some(played) {
    fail Uncountable { problem: "{condition} needs the points of the match on line {played.line}" }
  }

  match self {
    :always => true
    :mostly_unfinished => quits > record.size - quits
    :lost_most => 0 < wins < losses
    :outscored => points.sum(game => game.own - game.other) < 0
    :took_more_games if games.own + games.other > 0 => games.own > games.other
    :took_more_games => fail Uncountable { problem: "{condition} is undefined for their matches" }
  }
}

fn Event.strikes_out(self, record: [Played]) -> Bool {
  for at, policy in @on_withdrawal {
    if policy.when.holds(record, @policy_line(@on_retirement.size + at)) {
      return policy.strikes_out
    }
  }

  fail Uncountable { problem: "no rule says how to count this withdrawal" }
}

// Returns the event with just the players who are ranked, and the matches that count for them.
fn Event.after_withdrawals(self) -> Event {
  @check_is_complete()
  var players = copy @players, matches = List<Played>()
  for at, line in @lines() {
    match line {
      :played(played) => matches.push(played)
      :withdrew(name) => {
        missed = @missed_by(name, at + 1)
        is_struck_out = @strikes_out(@matches_of(name) + missed) catch e {
          fail Mistake { file: :results, line: at + 1, message: "{name} withdrew, and {e.problem}" }
        }

        if is_struck_out { players.retain(other => other != name) }
        matches.append(missed.filter(played => not @has_withdrawn(played.b)))
      }
    }
  }

  matches.retain(played => players.has(played.a) and players.has(played.b))
  Event { ..self, players, matches }
}

// The rules don't say how to count a retirement.
data Uncountable { problem: Text }

fn When.holds(self, stood: Played, rule_line: Int) -> Bool {
  score = games_score(stood.games)
  condition = "the condition on line {rule_line} of the rules"
  match self {
    :always => true
    :is_level => score.own == score.other
    :is_just_behind => score.own == 0 and score.other == 1
    :has_scored if stood.has_points => stood.all_games().any(game => game.own > 0)
    :has_scored => fail Uncountable { problem: "{condition} needs this match's points" }
    :is_ahead if not stood.games.is_empty() => score.own > score.other
    :is_ahead => fail Uncountable { problem: "{condition} is undefined for this match" }
  }
}

// Gives the second player one point at a time, until they have won the match.
fn Played.played_out(self, games_to_win: Int, margin: Int) -> Played {
  var games = @games, game = @unfinished else Scoreline { own: 0, other: 0 }
  while games_score(games).other < games_to_win {
    game.other += 1
    if game.other >= 4 and game.other - game.own >= margin {
      games.push(game)
      game = Scoreline { own: 0, other: 0 }
    }
  }

  Played { ..self, games, unfinished: none }
}

// Returns the match that counts in this one's place, or none if it's void.
fn Event.counted(self, played: Played) -> Played? {
  if played.quitter == "" { return played }
  stood = if played.quitter == played.a { played } else { played.swapped() }
  for at, policy in @on_retirement {
    if policy.when.holds(stood, @policy_line(at)) {
      return policy.treatment.apply(stood, @policy_line(at))
    }
  }

  fail Uncountable { problem: "no rule says how to count this match" }
}

fn Treatment.apply(self, stood: Played, rule_line: Int) -> Played? {
  score = games_score(stood.games)
  match self {
    :void => none
    :keep => stood
    :award | :award_games => {
      games = [0, 1, 0].map(own => Scoreline { own, other: 4 })
      Played { ..stood, games, unfinished: none, has_points: self is :award }
    }
    :play_out => stood.played_out(3, 1)
    :win_by_two => stood.played_out(3, 2)
    :play_to_two if score.own < 2 and score.other < 2 => Played {
      ..stood.played_out(2, 1),
      has_points: false,
    }
    :play_to_two => fail Uncountable {
      problem: "by line {rule_line} of the rules, the match or its last game was already over",
    }
  }
}

// The denominator is 0 for an infinity.
data Ratio { top: Int, bottom: Int }

fn whole(number: Int) -> Ratio { Ratio { top: number, bottom: 1 } }

fn ratio(top: Int, bottom: Int) -> Ratio? {
  if top == 0 and bottom == 0 { none } else { Ratio { top, bottom } }
}

// Only whole numbers are ever negative here.
fn Ratio.text(self) -> Text {
  if @bottom == 0 { return "infinity" }
  if @top % @bottom == 0 { return "{@top / @bottom}" }
  common = @top.gcd(@bottom)
  thousandths = @top.mul_div(1000, @bottom, :half_even) else panic("it's small")
  "{@top / common}/{@bottom / common} ({thousandths / 1000}.{(thousandths % 1000).zero_pad(3)})"
}

fn points_mistake(link: Link, played: Played) -> Mistake {
  hint = if played.quitter == "" { "" } else { " (check the rule for its retirement too)" }
  opponent = if played.quitter == played.a { played.b } else { played.a }
  which = if played.is_missed {
    "{played.quitter}'s missed match against {opponent}"
  } else {
    "this match"
  }

  message = "'{link.text()}' needs the points of {which}, and they aren't given{hint}"
  Mistake { file: :results, line: played.line, message }
}

fn Event.figure(self, link: Link, player: Str, tied: [Text]) -> Ratio? {
  var wins = 0
  var draws = 0
  var losses = 0
  var quits = 0
  var games = List<Scoreline>()
  var points = List<Scoreline>()
  for listed in @matches {
    if listed.a != player and listed.b != player { continue }
    counted = (@counted(listed) catch _ { panic("retirements are checked first") }) else continue
    played = if counted.a == player { counted } else { counted.swapped() }
    if link.among_tied and not tied.has(played.b) { continue }
    if link.measure is :point_lead | :point_ratio and not played.has_points {
      fail points_mistake(link, played)
    }

    score = games_score(played.games)
    if played.quitter == player {
      quits += 1
      losses += 1
    } else if played.quitter != "" or score.own > score.other {
      wins += 1
    } else if score.own == score.other {
      draws += 1
    } else {
      losses += 1
    }

    games.extend(played.games)
    points.append(played.all_games())
  }

  (scored, conceded) = (points.sum(game => game.own), points.sum(game => game.other))
  match link.measure {
    :wins => whole(wins)
    :league => whole(3 * wins + draws - quits)
    :loss_rate => ratio(losses, wins + draws + losses) else whole(0)
    :games_lost => whole(games_score(games).other)
    :game_ratio => ratio(games_score(games).own, games_score(games).other) else whole(1)
    :point_lead => whole(scored - conceded)
    :point_ratio => ratio(scored, conceded)
  }
}

// `settled_by` is the criterion and the figure, or none if the place is shared.
data Row { place: Int, player: Text, settled_by: (Link, Ratio)?, tie: Text, needed_restart: Bool }

// A player's ranking can't go on from a tie for this place.
data Stop { place: Int, mistake: Mistake }

// Follows one player down through smaller and smaller ties.
fn Event.row(self, player: Str) -> Row {
  var tied = @players, place = 1, at = 0, last_split = 0, needed_restart = false
  loop {
    tie = if tied == @players { "everyone" } else { @name_list(tied) }
    link = @chain.get(at) else return Row { place, player, settled_by: none, tie, needed_restart }
    if link.tie_size is some(size) and size != tied.size {
      at += 1
      continue
    }

    figures = tied.map(other => @figure(link, other, tied)) catch mistake {
      fail Stop { place, mistake }
    }

    if figures.all(figure => figure is none) {
      at += 1
      continue
    }

    if figures.find_where(figure => figure is none) is some(undefined) {
      message = "this is undefined (as 0 / 0 is) for {tied[undefined]}, but not for all of "
        + "{@name_list(tied)}; use 'else' to say what it's worth"
      fail Stop { place, mistake: Mistake { file: :rules, line: link_line(at), message } }
    }

    known = figures.filter_map(figure => figure)
    own = known[tied.find(player) else panic("a player is in their own tie")]
    direction = if link.measure.text.starts_with("highest") { 1 } else { -1 }
    var level = List<Text>(), ahead = 0
    for position, theirs in known {
      lead = direction * (theirs.top * own.bottom - own.top * theirs.bottom)
      if lead > 0 { ahead += 1 }
      if lead == 0 { level.push(tied[position]) }
    }

    if level == tied {
      at += 1
      continue
    }

    place += ahead
    if at < last_split { needed_restart = true }
    if level.size == 1 {
      return Row { place, player, settled_by: some((link, own)), tie, needed_restart }
    }

    tied = level
    last_split = at
    at = 0
  }
}

fn Row.text(self, name: Str) -> Text {
  (link, figure) =
    @settled_by else return "{@place}=|{name}|tied: no criterion separates them|{@tie}"
  "{@place}|{name}|{link.text()}|{figure.text()}|{@tie}"
}

fn Event.standings(self, rows: [Row]) -> List<Text> {
  ranked = rows.map(row => {
    name = if @has_withdrawn(row.player) { "{row.player} (withdrew)" } else { row.player }
    if rows.size == 1 { "1|{name}|the only player left" } else { row.text(name) }
  })

  struck_out = @players.filter(name => not rows.any(row => row.player == name))
  ranked + struck_out.map(name => "-|{name} (withdrew)|struck out") + @missed_lines()
}

// What follows the table, if any match was missed.
fn Event.missed_lines(self) -> List<Text> {
  due = @due()
  var lines = List<Text>()
  for a in @players {
    for b in @players {
      missed = due - @meetings(a, b)
      count = if due == 1 { "" } else { " ({missed} of {due})" }
      if a < b and missed > 0 { lines.push("Missed: {a} vs {b}{count}") }
    }
  }

  if not lines.is_empty() { lines.insert(0, "") }
  lines
}

// Drops the heading, and puts a bar between the cells that aren't empty.
fn columns(output: Str) -> List<Text> {
  output.lines()[1..].map(line => {
    line.split_text("  ").list().map(cell => cell.trim()).filter(cell => cell != "").join("|")
  })
}

// Fails with an incomplete group, or else the first withdrawal and then the first retirement that
// can't be counted, or else with the highest tie's problem.
fn Event.rows(self) -> List<Row> {
  remaining = @after_withdrawals()
  for played in remaining.matches {
    _ = @counted(played) catch e {
      missed = "withdrew, so the missed match against {played.b} is a retirement"
      message =
        "{played.quitter} {if played.is_missed { missed } else { "retired" }}, and {e.problem}"
      fail Mistake { file: :results, line: played.line, message }
    }
  }

  var rows = List<Row>(), stops = List<Stop>()
  for player in remaining.players {
    rows.push(remaining.row(player)) catch stop { stops.push(stop) }
  }

  if stops.min_by(stop => stop.place) is some(stop) { fail stop.mistake }
  rows.sorted_by(row => row.place)
}

// A few words from each message that refuses a group.
const refusals: List<Text> = [
  "no rule says",
  "is undefined for this match",
  "needs this match's points",
  "was already over",
  "needs the points of this match",
  "check the rule for its retirement",
  "but not for all of",
]

// The same, for those that need a withdrawal or a lost result.
const withdrawal_refusals: List<Text> = [
  "has no result against",
  "results, but",
  "how to count this withdrawal",
  "is undefined for their matches",
  "needs the points of the match on line",
  "is a retirement, and no rule says",
  "is a retirement, and the condition",
  "'s missed match against",
]

// Runs an event in two orders, checks both against the model, and says what came up in it.
fn check(event: Event, edit rng: random.Rng) -> Set<Text> {
  var shuffled = copy event
  shuffle(edit shuffled, edit rng)

  rows = event.rows() catch mistake {
    expect run(event.rules_text(), event.results_text()) fails Mistake(found) and found == mistake

    // If there are several problems, the order may decide which is mentioned.
    expect run(event.rules_text(), shuffled.results_text()) fails Mistake { .. }
    kinds = (refusals + withdrawal_refusals).filter(words => mistake.message.contains(words))
    if not mistake.message.contains("; P") { return Set.of(kinds) }
    return Set.of(kinds + kinds.map(words => "{words}, with semicolons"))
  }

  output = run(event.rules_text(), event.results_text())
  expect columns(output) == event.standings(rows)
  expect run(event.rules_text(), shuffled.results_text()) == output

  var seen = Set<Text>()
  if rows.size < event.players.size { seen.add("struck out, leaving {min(rows.size, 2)}") }
  if rows.any(row => event.has_withdrawn(row.player)) {
    seen.add(if rows.size < event.players.size { "both fates" } else { "walkovers" })
  }

  for line in output.lines() {
    (pair, count) = (line.strip_prefix("Missed: ") else continue).trim_suffix(")").cut_text(" (")
    (a, some(b)) = pair.cut_text(" vs ") else continue
    seen.add("{count else "1 of 1"} missed")
    seen.add(
      if event.has_withdrawn(a) and event.has_withdrawn(b) { "both missed" } else { "one missed" }
    )
  }

  if not event.withdrawals.is_empty() and not output.contains("Missed") { seen.add("none missed") }

  has_retirement = event.matches.any(played => played.quitter != "")
  for row in rows {
    if row.needed_restart { seen.add("restart") }
    (link, figure) = row.settled_by else {
      seen.add("shared")
      continue
    }

    seen.add(link.measure.name)
    if figure.bottom == 0 { seen.add("infinity") }
    if link.tie_size is some(size) { seen.add("when {size} tied") }
    if has_retirement
        and link.measure is :point_lead | :point_ratio
        and event.on_retirement is [only] {
      seen.add("points after {only.treatment.name}")
    }
  }

  seen
}

test "standings match the model's, whatever order the results are in" {
  var rng = random.new(2027), seen = Map<Text, Int>()
  for _ in 0..10_000 {
    for kind in check(random_event(edit rng), edit rng) { seen.increment(kind) }
  }

  // The cases that matter do come up.
  for kind in ["shared", "no rule says"] { expect (seen.get(kind) else 0) >= 100 }
  var kinds: List<Text> = ["restart", "infinity", "when 2 tied", "when 3 tied", "when 4 tied"]
  kinds.extend(refusals)
  for measure in Measure.all { kinds.push(measure.name) }
  for policy in ["void", "keep", "award", "play_out", "win_by_two"] {
    kinds.push("points after {policy}")
  }

  expect kinds.filter(kind => (seen.get(kind) else 0) < 30) == []
  expect (seen.get("but not for all of, with semicolons") else 0) >= 10
}

test "standings match the model's when players withdraw, whatever order the lines are in" {
  var rng = random.new(2027), seen = Map<Text, Int>()
  for _ in 0..10_000 {
    var event = random_event(edit rng)
    add_withdrawals(edit event, edit rng)
    for kind in check(event, edit rng) { seen.increment(kind) }
  }

  var kinds: List<Text> = ["walkovers", "both fates", "restart", "shared", "when 2 tied"]
  for ranked in 0..3 { kinds.push("struck out, leaving {ranked}") }
  for count in ["none", "one", "both", "1 of 1", "1 of 2", "2 of 2"] {
    kinds.push("{count} missed")
  }

  kinds.extend(withdrawal_refusals)
  expect kinds.filter(kind => (seen.get(kind) else 0) < 30) == []
  expect (seen.get("has no result against, with semicolons") else 0) >= 5
}

// Hands out the draw's places from the top down, to all of those who share a place or to none.
fn Event.draw_lines(self, rows: [Row], places: Int) -> List<Text> {
  var through = List<Text>(), notes = List<Text>()
  for place in 1..=rows.size {
    open = places - through.size
    if open == 0 { break }
    names = rows
      .filter(row => row.place == place and not @has_withdrawn(row.player))
      .map(row => row.player)
    if names.size > open {
      notes.push("Tied for {open} open place{if open > 1 { "s" } else { "" }}: {@name_list(names)}")
      break
    }

    through.extend(names)
  }

  ["Qualified: {if through.is_empty() { "nobody" } else { @name_list(through) }}"] + notes
}

// Runs an event with a qualify line somewhere in its rules, and says what came up in it.
fn check_draw(event: Event, edit rng: random.Rng) -> Set<Text> {
  places = 1 + rng.below(4)
  var lines: List<Text> = event.rules_text().lines().map(line => "{line}")
  lines.insert(rng.below(lines.size + 1), "qualify the top {places}")
  with_line = lines.join("\n")
  without_line = with_line.replace("qualify", "# qualify")

  standings_table = run(without_line, event.results_text()) catch mistake {
    expect run(with_line, event.results_text()) fails Mistake(found) and found == mistake
    return Set.of(["refused"])
  }

  rows = event.rows()
  ending = event.draw_lines(rows, places)
  var shuffled = copy event
  shuffle(edit shuffled, edit rng)
  expect run(with_line, event.results_text()) == "{standings_table}\n{ending.join("\n")}\n"
  expect run(with_line, shuffled.results_text()) == run(with_line, event.results_text())

  var seen = Set<Text>()
  stayed = rows.filter(row => not event.has_withdrawn(row.player))
  if stayed.size < places {
    seen.add(if stayed.is_empty() { "all left" } else { "room to spare" })
  }

  if ending.size > 1 { seen.add("tie across the cut") }
  for row in rows {
    if row.place > places and ending[0].contains(row.player) { seen.add("moved up") }
    if row.settled_by is none and ending[0].contains(row.player) {
      is_with_withdrawn =
        rows.any(other => other.place == row.place and event.has_withdrawn(other.player))
      seen.add(if is_with_withdrawn { "tied with one who withdrew" } else { "tie that fits" })
    }
  }

  seen
}

test "a qualify line adds the model's qualifiers, and changes nothing else" {
  var rng = random.new(2027), seen = Map<Text, Int>()
  for _ in 0..5000 {
    var event = random_event(edit rng)
    if rng.below(3) > 0 { add_withdrawals(edit event, edit rng) }
    for kind in check_draw(event, edit rng) { seen.increment(kind) }
  }

  kinds: List<Text> = [
    "refused",
    "all left",
    "room to spare",
    "moved up",
    "tie across the cut",
    "tie that fits",
    "tied with one who withdrew",
  ]
  expect kinds.filter(kind => (seen.get(kind) else 0) < 30) == []
}

// Unlike the tests above, this one tries new groups under `stet test --for`.
test "standings match the model's for any seed" (seed: u64) {
  var rng = random.new(seed)
  var event = random_event(edit rng)
  _ = check(event, edit rng)
  add_withdrawals(edit event, edit rng)
  _ = check(event, edit rng)
  _ = check_draw(event, edit rng)
}

// How a group's matches were played. Its format line may leave out the points and the lead.
data Sport { games: Int, points: Int, lead: Int, gives_points: Bool }

fn Sport.text(self) -> Text {
  "matches are to {@games} games"
    + if @gives_points { " of {@points} points, win by {@lead}" } else { "" }
}

fn Sport.ends_game(self, game: Scoreline) -> Bool {
  [game, game.swapped()].any(side => side.own >= @points and side.own - side.other >= @lead)
}

fn Sport.ends_match(self, games: [Scoreline]) -> Bool {
  games_score(games).own == @games or games_score(games).other == @games
}

// Tries every way to play that many points.
fn Sport.can_reach(self, game: Scoreline) -> Bool {
  var reached = Set.of([Scoreline { own: 0, other: 0 }])
  for _ in 0..game.own + game.other {
    var next = Set<Scoreline>()
    for before in reached {
      if @ends_game(before) { continue }
      next.add(Scoreline { ..before, own: before.own + 1 })
      next.add(Scoreline { ..before, other: before.other + 1 })
    }

    reached = next
  }

  reached.has(game)
}

fn Sport.allows(self, played: Played) -> Bool {
  score = games_score(played.games)
  (most, fewest) = (max(score.own, score.other), min(score.own, score.other))
  if played.quitter == "" and not (most == @games and fewest < @games) { return false }
  if played.quitter != "" and most >= @games { return false }
  if not played.has_points { return true }

  for at, game in played.games {
    if @ends_match(played.games[..at]) { return false }
    if @gives_points and not (@can_reach(game) and @ends_game(game)) { return false }
  }

  last = played.unfinished else return true
  not @gives_points or @can_reach(last) and not @ends_game(last)
}

// Plays a match a point at a time.
fn Sport.play(self, edit rng: random.Rng, a: Str, b: Str) -> Played {
  has_points = rng.below(10) > 0
  var games = List<Scoreline>(), game = Scoreline { own: 0, other: 0 }
  while not @ends_match(games) {
    if rng.below(60) == 0 {
      quitter = if rng.below(2) == 0 { a } else { b }
      return Played { a, b, games, unfinished: game, has_points, quitter }
    }

    if rng.below(2) == 0 { game.own += 1 } else { game.other += 1 }
    if @ends_game(game) {
      games.push(replace(edit game, Scoreline { own: 0, other: 0 }))
    }
  }

  Played { a, b, games, unfinished: none, has_points, quitter: "" }
}

// The line can still be read, and may even still be one that could have been played.
fn Played.mistype(edit self, edit rng: random.Rng) {
  game = Scoreline { own: rng.below(7), other: rng.below(7) }
  match rng.below(6) {
    0 => rng.shuffle(edit @games)
    1 => _ = @games.pop()
    2 if game.own != game.other => @games.push(game)
    3 if game.own != game.other and not @games.is_empty() => @games[rng.below(@games.size)] = game
    4 => @quitter = @a
    else => {
      _ = @games.pop()
      @quitter = @b
      @unfinished = game
    }
  }
}

test "a format line refuses the first score that can't have been played, and changes nothing else" {
  var rng = random.new(2027), ranked = 0, refused = 0, refused_anyway = 0
  for _ in 0..3000 {
    sport = Sport {
      games: 1 + rng.below(3),
      points: 1 + rng.below(4),
      lead: 1 + rng.below(3),
      gives_points: rng.below(4) > 0,
    }

    // The model's own formats for playing out would disagree with the sport's.
    var event = random_event(edit rng)
    event.on_retirement.retain(policy => not policy.treatment.text.starts_with("play out"))
    for edit played in event.matches {
      played = sport.play(edit rng, played.a, played.b)
      if rng.below(12) == 0 { played.mistype(edit rng) }
    }

    (plain, results_text) = (event.rules_text(), event.results_text())
    strict = "{plain}\n{sport.text()}"
    if event.matches.find_where(played => not sport.allows(played)) is some(at) {
      expect run(strict, results_text) fails Mistake(found)
        and found.file is :results
        and found.line == at + 1
        and (found.message.starts_with("the games score ") or found.message.starts_with("game "))
      refused += 1
      continue
    }

    output = run(plain, results_text) catch mistake {
      expect run(strict, results_text) fails Mistake(found) and found == mistake
      refused_anyway += 1
      continue
    }

    expect run(strict, results_text) == output
    expect columns(output) == event.standings(event.rows())
    ranked += 1
  }

  expect ranked >= 300 and refused >= 300 and refused_anyway >= 300
}
