// Compares whole runs with the slow model in model/, on random groups.
import random
import ./model/census { Census }
import ./model/events { Event, Measure }
import ./model/random_events { add_withdrawals, mistype, play, random_event, shuffle }
import ./model/slow { Prediction }
import ./model/sports { Sport }

// Drops the heading, and puts a bar between the cells that aren't empty.
fn columns(output: Str) -> List<Text> {
  output.lines()[1..].map(line => {
    line.split_text("  ").list().map(cell => cell.trim()).filter(cell => cell != "").join("|")
  })
}

// Checks that an event gives what the model predicts, in its own order and in another.
fn check(event: Event, predicted: Prediction, edit rng: random.Rng) {
  var shuffled = copy event
  shuffle(edit shuffled, edit rng)

  match predicted {
    :refused(mistake) => {
      expect run(event.rules_text(), event.results_text()) fails Mistake(found) and found == mistake

      // If there are several problems, the order may decide which is mentioned.
      expect run(event.rules_text(), shuffled.results_text()) fails Mistake { .. }
    }
    :ranked(rows) => {
      output = run(event.rules_text(), event.results_text())
      expect columns(output) == slow.table_lines(event, rows)
      expect run(event.rules_text(), shuffled.results_text()) == output
    }
  }
}

// Checks that a qualify line, anywhere in an event's rules, adds just the model's lines.
fn check_draw(event: Event, places: Int, edit rng: random.Rng) {
  var lines: List<Text> = event.rules_text().lines().map(line => "{line}")
  lines.insert(rng.below(lines.size + 1), "qualify the top {places}")
  with_line = lines.join("\n")
  without_line = with_line.replace("qualify", "# qualify")

  standings_table = run(without_line, event.results_text()) catch mistake {
    expect run(with_line, event.results_text()) fails Mistake(found) and found == mistake
    return
  }

  ending = slow.draw_lines(event, slow.rank(event), places)
  var shuffled = copy event
  shuffle(edit shuffled, edit rng)
  expect run(with_line, event.results_text()) == "{standings_table}\n{ending.join("\n")}\n"
  expect run(with_line, shuffled.results_text()) == run(with_line, event.results_text())
}

test "standings match the model's, whatever order the results are in" {
  seen = Census.of(10_000, (edit rng) => {
    event = random_event(edit rng)
    predicted = slow.predict(event)
    check(event, predicted, edit rng)
    census.kinds_in(event, predicted)
  })

  var kinds: List<Text> = ["restart", "infinity", "when 2 tied", "when 3 tied", "when 4 tied"]
  kinds.extend(census.refusals)
  for measure in Measure.all { kinds.push(measure.name) }
  for treatment in ["void", "keep", "award", "play_out", "win_by_two"] {
    kinds.push("points after {treatment}")
  }

  expect seen.rarer_than(100, ["shared", "no rule says"]) == []
  expect seen.rarer_than(30, kinds) == []
  expect seen.rarer_than(10, ["but not for all of, with semicolons"]) == []
}

test "standings match the model's when players withdraw, whatever order the lines are in" {
  seen = Census.of(10_000, (edit rng) => {
    var event = random_event(edit rng)
    add_withdrawals(edit event, edit rng)
    predicted = slow.predict(event)
    check(event, predicted, edit rng)
    census.kinds_in(event, predicted)
  })

  var kinds: List<Text> = ["walkovers", "both fates", "restart", "shared", "when 2 tied"]
  for ranked in 0..3 { kinds.push("struck out, leaving {ranked}") }
  for count in ["none", "one", "both", "1 of 1", "1 of 2", "2 of 2"] {
    kinds.push("{count} missed")
  }

  kinds.extend(census.withdrawal_refusals)
  expect seen.rarer_than(30, kinds) == []
  expect seen.rarer_than(5, ["has no result against, with semicolons"]) == []
}

test "a qualify line adds the model's qualifiers, and changes nothing else" {
  seen = Census.of(5000, (edit rng) => {
    var event = random_event(edit rng)
    if rng.below(3) > 0 { add_withdrawals(edit event, edit rng) }
    places = 1 + rng.below(4)
    check_draw(event, places, edit rng)
    census.kinds_in_draw(event, slow.predict(event), places)
  })

  kinds: List<Text> = [
    "refused",
    "all withdrew",
    "room to spare",
    "moved up",
    "tie across the cut",
    "tie that fits",
    "tied with one who withdrew",
  ]
  expect seen.rarer_than(30, kinds) == []
}

// Unlike the other tests, this one tries new groups under `stet test --for`.
test "standings match the model's for any seed" (seed: u64) {
  var rng = random.new(seed)
  var event = random_event(edit rng)
  check(event, slow.predict(event), edit rng)
  add_withdrawals(edit event, edit rng)
  check(event, slow.predict(event), edit rng)
  places = 1 + rng.below(4)
  check_draw(event, places, edit rng)
}

test "a format line refuses the first score that can't have been played, and changes nothing else" {
  var rng = random.new(2027), ranked = 0, refused = 0, refused_anyway = 0
  for _ in 0..3000 {
    sport = Sport {
      games: 1 + rng.below(3),
      points: 1 + rng.below(4),
      lead: 1 + rng.below(3),
      gives_points: rng.below(4) > 0,
    }

    // The model's own formats for playing out would disagree with the sport's.
    var event = random_event(edit rng)
    event.on_retirement.retain(policy => not policy.treatment.text.starts_with("play out"))
    for edit played in event.matches {
      played = play(sport, edit rng, played.a, played.b)
      if rng.below(12) == 0 { mistype(edit played, edit rng) }
    }

    (plain, results_text) = (event.rules_text(), event.results_text())
    strict = "{plain}\n{sport.text()}"
    if event.matches.find_where(played => not sport.allows(played)) is some(at) {
      expect run(strict, results_text) fails Mistake(found)
        and found.file is :results
        and found.line == at + 1
        and (found.message.starts_with("the games score ") or found.message.starts_with("game "))
      refused += 1
      continue
    }

    output = run(plain, results_text) catch mistake {
      expect run(strict, results_text) fails Mistake(found) and found == mistake
      refused_anyway += 1
      continue
    }

    expect run(strict, results_text) == output
    expect columns(output) == slow.table_lines(event, slow.rank(event))
    ranked += 1
  }

  expect ranked >= 300 and refused >= 300 and refused_anyway >= 300
}
