import ./match_format { GameFormat }
import ./mistakes { mistake_from }

fn mistake_in(text: Str) -> Text {
  mistake_from(() => { _ = parse(text) })
}

test "a chain is read in order, with the referee's words as its labels" {
  rules = parse("""
    # Club rules
    let lead = games_won - games_lost
    rank by highest   lead  # the main one
    then by lowest games_lost among tied when 2 tied
    """)
  expect rules.chain == [
    Criterion {
      line: 3,
      label: "highest lead",
      best: :highest,
      formula: :defined(0),
      scope: :whole_group,
      tie_size: none,
    },
    Criterion {
      line: 4,
      label: "lowest games_lost among tied when 2 tied",
      best: :lowest,
      formula: :statistic(:games_lost),
      scope: :among_tied,
      tie_size: 2,
    },
  ]
}

test "a chain starts once, with 'rank by'" {
  expect mistake_in("let a = 1") == "0: there's no 'rank by' line"
  expect mistake_in("then by highest 1")
    == "1: expected 'matches are to', 'let', 'rank by', 'on retirement', 'on withdrawal' or "
      + "'qualify the top', but found 'then'"
  expect mistake_in("rank by highest 1\nrank by highest 2")
    == "2: expected 'matches are to', 'let', 'then by', 'on retirement', 'on withdrawal' or "
      + "'qualify the top', but found 'rank'"
}

test "mistakes in a criterion are explained" {
  expect mistake_in("rank highest 1") == "1: expected 'by', but found 'highest'"
  expect mistake_in("rank by games_won")
    == "1: expected 'highest' or 'lowest', but found 'games_won'"
  expect mistake_in("rank by highest 1 among us") == "1: expected 'tied', but found 'us'"
  expect mistake_in("rank by highest 1 when 1 tied") == "1: a tie has at least 2 players"
  expect mistake_in("rank by highest 1 tied") == "1: expected the end of the line, but found 'tied'"
}

test "mistakes in a retirement's rule are explained" {
  expect mistake_in("on retirement: ignore")
    == "1: expected 'void', 'keep the score', 'award' or 'play out', but found 'ignore'"
  expect mistake_in("on retirement: award " + each("0-3", "0-0"))
    == "1: an awarded score is a win for the opponent, such as 3-0"
  expect mistake_in("on retirement: award 1-0 (11-0, 11-0)")
    == "1: the score has 1 game, but points for 2"
  expect mistake_in("on retirement: play out to 0 games")
    == "1: the number of games that wins a match can't be 0"
  expect mistake_in("on retirement when games_won: void")
    == "1: expected =, !=, <, <=, > or >=, but found ':'"
  expect mistake_in("on retirement: void\non retirement: keep the score")
    == "2: this would never apply, since line 1 covers every retirement"
}

test "mistakes in a withdrawal's rule are explained" {
  expect mistake_in("on injury: void")
    == "1: expected 'retirement' or 'withdrawal', but found 'injury:'"
  expect mistake_in("on withdrawal: void")
    == "1: expected 'strike out' or 'walkovers', but found 'void'"
  expect mistake_in("on withdrawal: strike") == "1: expected 'out', but the line ends"
  expect mistake_in("on withdrawal: strike out\non retirement: void\non withdrawal: strike out")
    == "3: this would never apply, since line 1 covers every withdrawal"
}

test "a format line has three forms, and may be anywhere" {
  (ending, game) = each(
    ("", none),
    (" of 11 points", some(GameFormat { points_to_win: 11, margin: 1 })),
    (" of 11 points, win by 2", some(GameFormat { points_to_win: 11, margin: 2 })),
  )
  var lines: List<Text> = ["rank by highest 1", "then by highest 2", "on retirement: void"]
  at = each(0..4)
  lines.insert(at, "matches are to 3 games{ending}")
  expect parse(lines.join("\n")).format_line
    == FormatLine { line: at + 1, format: Format { games_to_win: 3, game } }
}

test "a format line is optional, and a figure can still be named matches" {
  expect parse("let matches = matches_played\nrank by highest matches").format_line is none
}

test "mistakes in a format line are explained" {
  expect mistake_in("matches to 3 games") == "1: expected 'are', but found 'to'"
  expect mistake_in("matches are to 0 games")
    == "1: the number of games that wins a match can't be 0"
  expect mistake_in("matches are to 3 games, win by 2")
    == "1: expected the end of the line, but found ','"
  expect mistake_in("matches are to 3 games\nrank by highest 1\nmatches are to {each(2, 3)} games")
    == "3: line 1 already gives the format of a match"
}

test "a play out that disagrees with the format line is a mistake, above it or below it" {
  format = "matches are to 3 games of 11 points, win by 2"
  other = each(
    "1 game",
    "4 games of 11 points, win by 2",
    "3 games of 21 points, win by 2",
    "3 games of 11 points, win by 3",
    "3 games of 11 points",
  )
  rest = """
    rank by highest 1
    on retirement when games_won = 0: play out to 3 games
    on retirement: play out to {other}
    """
  expect mistake_in("{format}\n{rest}") == "4: this plays out to {other}, but by line 1, {format}"
  expect mistake_in("{rest}\n{format}") == "3: this plays out to {other}, but by line 4, {format}"
}

test "points are only compared if both lines give them, and an award isn't compared at all" {
  (format, treatment) = each(
    ("3 games", "play out to 3 games of 11 points, win by 2"),
    ("3 games of 11 points, win by 2", "play out to 3 games"),
    ("3 games of 11 points", "play out to 3 games of 11 points, win by 1"),
    ("3 games of 11 points", "award 1-0 (21-0)"),
  )
  expect mistake_in("matches are to {format}\nrank by highest 1\non retirement: {treatment}")
    == "no mistake"
}

test "a qualify line may be anywhere" {
  var lines: List<Text> = ["rank by highest 1", "then by highest 2", "on retirement: void"]
  (at, places) = (each(0..4), each(1, 2, 999_999_999))
  lines.insert(at, "qualify the top {places}")
  expect parse(lines.join("\n")).qualify_line is some(given)
    and given.line == at + 1
    and given.places == places
}

test "a qualify line is optional, and a figure can still be named qualify" {
  expect parse("let qualify = matches_won\nrank by highest qualify").qualify_line is none
}

test "mistakes in a qualify line are explained" {
  expect mistake_in("qualify top 2") == "1: expected 'the', but found 'top'"
  expect mistake_in("qualify the top") == "1: expected a number of players, but the line ends"
  expect mistake_in("qualify the top -1") == "1: expected a number of players, but found '-1'"
  expect mistake_in("qualify the top 0") == "1: the number of players who qualify can't be 0"
  expect mistake_in("qualify the top 1,000") == "1: expected the end of the line, but found ',000'"
  number = each("1.5", "1000000000", "99999999999999999999")
  expect mistake_in("qualify the top {number}")
    == "1: {number} isn't a whole number below a billion"
  expect mistake_in("qualify the top 2\nrank by highest 1\nqualify the top {each(2, 3)}")
    == "3: line 1 already says how many players qualify"
}
