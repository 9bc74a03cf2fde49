fn mistake_in(text: Str) -> Text {
  _ = parse(text) catch e { return "{e.line else 0}: {e.message}" }
  "no mistake"
}

test "a chain is read in order, with the referee's words as its labels" {
  rules = parse("""
    # Club rules
    let lead = games_won - games_lost
    rank by highest   lead  # the main one
    then by lowest games_lost among tied when 2 tied
    """)
  expect rules.chain == [
    Criterion {
      line: 3,
      label: "highest lead",
      best: :highest,
      formula: :defined(0),
      scope: :whole_group,
      tie_size: none,
    },
    Criterion {
      line: 4,
      label: "lowest games_lost among tied when 2 tied",
      best: :lowest,
      formula: :statistic(:games_lost),
      scope: :among_tied,
      tie_size: 2,
    },
  ]
}

test "a chain starts once, with 'rank by'" {
  expect mistake_in("let a = 1") == "0: there's no 'rank by' line"
  expect mistake_in("then by highest 1")
    == "1: expected 'let', 'rank by' or 'on retirement', but found 'then'"
  expect mistake_in("rank by highest 1\nrank by highest 2")
    == "2: expected 'let', 'then by' or 'on retirement', but found 'rank'"
}

test "mistakes in a criterion are explained" {
  expect mistake_in("rank highest 1") == "1: expected 'by', but found 'highest'"
  expect mistake_in("rank by games_won")
    == "1: expected 'highest' or 'lowest', but found 'games_won'"
  expect mistake_in("rank by highest 1 among us") == "1: expected 'tied', but found 'us'"
  expect mistake_in("rank by highest 1 when 1 tied") == "1: a tie has at least 2 players"
  expect mistake_in("rank by highest 1 tied") == "1: expected the end of the line, but found 'tied'"
}

test "mistakes in a retirement's rule are explained" {
  expect mistake_in("on retirement: ignore")
    == "1: expected 'void', 'keep the score', 'award' or 'play out', but found 'ignore'"
  expect mistake_in("on retirement: award " + each("0-3", "0-0"))
    == "1: an awarded score is a win for the opponent, such as 3-0"
  expect mistake_in("on retirement: award 1-0 (11-0, 11-0)")
    == "1: the score has 1 game, but points for 2"
  expect mistake_in("on retirement: play out to 0 games")
    == "1: the number of games that wins a match can't be 0"
  expect mistake_in("on retirement when games_won: void")
    == "1: expected =, !=, <, <=, > or >=, but found ':'"
  expect mistake_in("on retirement: void\non retirement: keep the score")
    == "2: this would never apply, since line 1 covers every retirement"
}
