// Compares whole runs with the slow model in model/, on random groups.
import random
import ./model/events { Event, Measure }
import ./model/random_events { add_withdrawals, mistype, play, random_event, shuffle }
import ./model/slow
import ./model/sports { Sport }

// Drops the heading, and puts a bar between the cells that aren't empty.
fn columns(output: Str) -> List<Text> {
  output.lines()[1..].map(line => {
    line.split_text("  ").list().map(cell => cell.trim()).filter(cell => cell != "").join("|")
  })
}

// A few words from each message that refuses a group.
const refusals: List<Text> = [
  "no rule says",
  "is undefined for this match",
  "needs this match's points",
  "was already over",
  "needs the points of this match",
  "check the rule for its retirement",
  "but not for all of",
]

// The same, for those that need a withdrawal or a lost result.
const withdrawal_refusals: List<Text> = [
  "has no result against",
  "results, but",
  "how to count this withdrawal",
  "is undefined for their matches",
  "needs the points of the match on line",
  "is a retirement, and no rule says",
  "is a retirement, and the condition",
  "'s missed match against",
]

// Runs an event in two orders, checks both against the model, and says what came up in it.
fn check(event: Event, edit rng: random.Rng) -> Set<Text> {
  var shuffled = copy event
  shuffle(edit shuffled, edit rng)

  rows = slow.rank(event) catch mistake {
    expect run(event.rules_text(), event.results_text()) fails Mistake(found) and found == mistake

    // If there are several problems, the order may decide which is mentioned.
    expect run(event.rules_text(), shuffled.results_text()) fails Mistake { .. }
    kinds = (refusals + withdrawal_refusals).filter(words => mistake.message.contains(words))
    if not mistake.message.contains("; P") { return Set.of(kinds) }
    return Set.of(kinds + kinds.map(words => "{words}, with semicolons"))
  }

  output = run(event.rules_text(), event.results_text())
  expect columns(output) == slow.table_lines(event, rows)
  expect run(event.rules_text(), shuffled.results_text()) == output

  var seen = Set<Text>()
  if rows.size < event.players.size { seen.add("struck out, leaving {min(rows.size, 2)}") }
  if rows.any(row => event.has_withdrawn(row.player)) {
    seen.add(if rows.size < event.players.size { "both fates" } else { "walkovers" })
  }

  for line in output.lines() {
    (pair, count) = (line.strip_prefix("Missed: ") else continue).trim_suffix(")").cut_text(" (")
    (a, some(b)) = pair.cut_text(" vs ") else continue
    seen.add("{count else "1 of 1"} missed")
    seen.add(
      if event.has_withdrawn(a) and event.has_withdrawn(b) { "both missed" } else { "one missed" }
    )
  }

  if not event.withdrawals.is_empty() and not output.contains("Missed") { seen.add("none missed") }

  has_retirement = event.matches.any(played => played.quitter != "")
  for row in rows {
    if row.needed_restart { seen.add("restart") }
    (link, figure) = row.settled_by else {
      seen.add("shared")
      continue
    }

    seen.add(link.measure.name)
    if figure.bottom == 0 { seen.add("infinity") }
    if link.tie_size is some(size) { seen.add("when {size} tied") }
    if has_retirement
        and link.measure is :point_lead | :point_ratio
        and event.on_retirement is [only] {
      seen.add("points after {only.treatment.name}")
    }
  }

  seen
}

test "standings match the model's, whatever order the results are in" {
  var rng = random.new(2027), seen = Map<Text, Int>()
  for _ in 0..10_000 {
    for kind in check(random_event(edit rng), edit rng) { seen.increment(kind) }
  }

  // The cases that matter do come up.
  for kind in ["shared", "no rule says"] { expect (seen.get(kind) else 0) >= 100 }
  var kinds: List<Text> = ["restart", "infinity", "when 2 tied", "when 3 tied", "when 4 tied"]
  kinds.extend(refusals)
  for measure in Measure.all { kinds.push(measure.name) }
  for policy in ["void", "keep", "award", "play_out", "win_by_two"] {
    kinds.push("points after {policy}")
  }

  expect kinds.filter(kind => (seen.get(kind) else 0) < 30) == []
  expect (seen.get("but not for all of, with semicolons") else 0) >= 10
}

test "standings match the model's when players withdraw, whatever order the lines are in" {
  var rng = random.new(2027), seen = Map<Text, Int>()
  for _ in 0..10_000 {
    var event = random_event(edit rng)
    add_withdrawals(edit event, edit rng)
    for kind in check(event, edit rng) { seen.increment(kind) }
  }

  var kinds: List<Text> = ["walkovers", "both fates", "restart", "shared", "when 2 tied"]
  for ranked in 0..3 { kinds.push("struck out, leaving {ranked}") }
  for count in ["none", "one", "both", "1 of 1", "1 of 2", "2 of 2"] {
    kinds.push("{count} missed")
  }

  kinds.extend(withdrawal_refusals)
  expect kinds.filter(kind => (seen.get(kind) else 0) < 30) == []
  expect (seen.get("has no result against, with semicolons") else 0) >= 5
}

// Runs an event with a qualify line somewhere in its rules, and says what came up in it.
fn check_draw(event: Event, edit rng: random.Rng) -> Set<Text> {
  places = 1 + rng.below(4)
  var lines: List<Text> = event.rules_text().lines().map(line => "{line}")
  lines.insert(rng.below(lines.size + 1), "qualify the top {places}")
  with_line = lines.join("\n")
  without_line = with_line.replace("qualify", "# qualify")

  standings_table = run(without_line, event.results_text()) catch mistake {
    expect run(with_line, event.results_text()) fails Mistake(found) and found == mistake
    return Set.of(["refused"])
  }

  rows = slow.rank(event)
  ending = slow.draw_lines(event, rows, places)
  var shuffled = copy event
  shuffle(edit shuffled, edit rng)
  expect run(with_line, event.results_text()) == "{standings_table}\n{ending.join("\n")}\n"
  expect run(with_line, shuffled.results_text()) == run(with_line, event.results_text())

  var seen = Set<Text>()
  stayed = rows.filter(row => not event.has_withdrawn(row.player))
  if stayed.size < places {
    seen.add(if stayed.is_empty() { "all left" } else { "room to spare" })
  }

  if ending.size > 1 { seen.add("tie across the cut") }
  for row in rows {
    if row.place > places and ending[0].contains(row.player) { seen.add("moved up") }
    if row.settled_by is none and ending[0].contains(row.player) {
      is_with_withdrawn =
        rows.any(other => other.place == row.place and event.has_withdrawn(other.player))
      seen.add(if is_with_withdrawn { "tied with one who withdrew" } else { "tie that fits" })
    }
  }

  seen
}

test "a qualify line adds the model's qualifiers, and changes nothing else" {
  var rng = random.new(2027), seen = Map<Text, Int>()
  for _ in 0..5000 {
    var event = random_event(edit rng)
    if rng.below(3) > 0 { add_withdrawals(edit event, edit rng) }
    for kind in check_draw(event, edit rng) { seen.increment(kind) }
  }

  kinds: List<Text> = [
    "refused",
    "all left",
    "room to spare",
    "moved up",
    "tie across the cut",
    "tie that fits",
    "tied with one who withdrew",
  ]
  expect kinds.filter(kind => (seen.get(kind) else 0) < 30) == []
}

// Unlike the tests above, this one tries new groups under `stet test --for`.
test "standings match the model's for any seed" (seed: u64) {
  var rng = random.new(seed)
  var event = random_event(edit rng)
  _ = check(event, edit rng)
  add_withdrawals(edit event, edit rng)
  _ = check(event, edit rng)
  _ = check_draw(event, edit rng)
}

test "a format line refuses the first score that can't have been played, and changes nothing else" {
  var rng = random.new(2027), ranked = 0, refused = 0, refused_anyway = 0
  for _ in 0..3000 {
    sport = Sport {
      games: 1 + rng.below(3),
      points: 1 + rng.below(4),
      lead: 1 + rng.below(3),
      gives_points: rng.below(4) > 0,
    }

    // The model's own formats for playing out would disagree with the sport's.
    var event = random_event(edit rng)
    event.on_retirement.retain(policy => not policy.treatment.text.starts_with("play out"))
    for edit played in event.matches {
      played = play(sport, edit rng, played.a, played.b)
      if rng.below(12) == 0 { mistype(edit played, edit rng) }
    }

    (plain, results_text) = (event.rules_text(), event.results_text())
    strict = "{plain}\n{sport.text()}"
    if event.matches.find_where(played => not sport.allows(played)) is some(at) {
      expect run(strict, results_text) fails Mistake(found)
        and found.file is :results
        and found.line == at + 1
        and (found.message.starts_with("the games score ") or found.message.starts_with("game "))
      refused += 1
      continue
    }

    output = run(plain, results_text) catch mistake {
      expect run(strict, results_text) fails Mistake(found) and found == mistake
      refused_anyway += 1
      continue
    }

    expect run(strict, results_text) == output
    expect columns(output) == slow.table_lines(event, slow.rank(event))
    ranked += 1
  }

  expect ranked >= 300 and refused >= 300 and refused_anyway >= 300
}
