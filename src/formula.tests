import ./score { Pair }

fn outcome(line: Int, verdict: statistics.Verdict, won: Size, lost: Size) -> Outcome {
  points = Pair { won: 11 * won, lost: 10 * lost }
  Outcome { line, player: 0, opponent: 1, verdict, games: Pair { won, lost }, points }
}

fn season() -> List<Outcome> {
  [
    outcome(1, :won, 3, 1),
    outcome(2, :won, 3, 0),
    outcome(3, :drawn, 2, 2),
    outcome(4, :lost, 2, 3),
    outcome(5, :lost, 0, 3),
    outcome(6, :retired, 2, 0),
  ]
}

// The last line is the formula, and any others are definitions.
fn answer(text: Str, outcomes: [Outcome] = season()) -> Text {
  texts = source.split_lines(:rules, text)
  var lines = List.filled_by(texts.size, at => Line.new(:rules, at + 1, texts[at]))
  var definitions = List<Definition>()
  var last = lines.pop() else panic("there's a formula")
  {
    for edit line in lines { definitions.push(read_definition(edit line, definitions)) }
    formula = read(edit last, definitions)
    last.expect_end()
    formula.evaluate(definitions, outcomes)?.text() else "undefined"
  } catch e {
    match e {
      source.Mistake(mistake) => mistake.message
      MissingPoints(missing) => "no points on line {missing.line}"
    }
  }
}

test "each statistic adds up over the matches" {
  expect Statistic.all.map(statistic => "{statistic.name} {answer(statistic.name)}").join(", ")
    == "matches_played 6, matches_won 2, matches_drawn 1, matches_lost 3, "
      + "games_won 12, games_lost 9, points_won 132, points_lost 90, retirements 1"
}

test "operators have the usual precedence, and group to the left" {
  expect answer("1 + 2 * 3") == "7"
  expect answer("(1 + 2) * 3") == "9"
  expect answer("10 - 3 - 2") == "5"
  expect answer("12 / 3 / 2 * 5") == "10"
  expect answer("-2 + 0.5 * --6") == "1"
  expect answer("games_won/games_lost") == "4/3 (1.333)"
}

test "else replaces only what's undefined" {
  expect answer("0 / 0 + 1") == "undefined"
  expect answer("0 / 0 + 1 else 0 / 0 else 2 + 3") == "5"
  expect answer("1 / 0 else 2") == "infinity"
}

test "a definition builds on those above it" {
  expect answer("lead = games_won - games_lost\nelsewhere = 2 * lead\nelsewhere + lead") == "9"
}

test "missing points only matter where they're used" {
  var outcomes = season()
  outcomes[3].points = none
  expect answer("ratio = points_won / points_lost\nratio", outcomes) == "no points on line 4"
  expect answer("ratio = points_won / points_lost\ngames_won else ratio", outcomes) == "12"
}

test "mistakes are explained" {
  expect answer("1 +") == "expected a number, a name or '(', but the line ends"
  expect answer("1 + among") == "expected a number, a name or '(', but found 'among'"
  expect answer("(1 + 2") == "expected ')', but the line ends"
  expect answer("1.2.3") == "1.2.3 isn't a number"
  expect answer("a = a + 1\na").starts_with("'a' isn't defined above this line, and isn't one of m")
  expect answer("a = 1\na = 2\na") == "'a' is already defined"
  expect answer("games_won = 1\n1") == "'games_won' is already defined"
  expect answer("when = 1\n1") == "expected a name, but found 'when'"
  expect answer("2nd = 1\n1") == "expected a name, but found '2nd'"
}

test "a formula may be long, but not endlessly deep" {
  expect answer("1" + " + 1".repeat(9_999)) == "10000"
  expect answer("(".repeat(200) + "1" + ")".repeat(200)) == "1"
  expect answer(each("(", "-").repeat(100_000)) == "the formula is nested too deeply"
}
