import ./results

// Counts one match between A and B, and shows it from A's side.
fn counted(rule_lines: Str, score_text: Str) -> Text {
  written = rules.parse("{rule_lines}\nrank by highest 1")
  group = results.parse("A vs B: {score_text}")
  both = outcomes(written, group.matches) catch e { return "{e.reason}" }
  own = both.first_where(outcome => outcome.player == 0) else return "void"
  points = own.points.map(pair => "{pair.won}-{pair.lost}") else "?"
  "{own.verdict.name} {own.games.won}-{own.games.lost} ({points})"
}

test "a finished match goes to whoever won more games" {
  expect counted("", "2-1 (11-9, 0-11, 11-9)") == "won 2-1 (22-29)"
  expect counted("", "1-3") == "lost 1-3 (?)"
  expect counted("", "0-0") == "drawn 0-0 (0-0)"
}

const leading = "1-0 (11-7, 5-3), A retired"

test "whoever retires loses, even when ahead" {
  expect counted("on retirement: keep the score", leading) == "retired 1-0 (16-10)"
  expect counted("on retirement: keep the score", "0-1 (7-11), B retired") == "won 0-1 (7-11)"
}

test "a retirement may be void, or be given a fixed score" {
  expect counted("on retirement: void", leading) == "void"
  expect counted("on retirement: award 2-0 (21-0, 21-0)", leading) == "retired 0-2 (0-42)"
  expect counted("on retirement: award 3-0", "0-2, B retired") == "won 3-0 (?)"
}

const to_eleven = "on retirement: play out to 3 games of 11 points, win by 2"

test "a match that's played out gives the opponent every point that's left" {
  expect counted(to_eleven, leading) == "retired 1-3 (16-40)"
  expect counted(to_eleven, "0-0 (0-0), B retired") == "won 3-0 (33-0)"
  expect counted(to_eleven, "0-2 (1-11, 2-11), A retired") == "retired 0-3 (3-33)"
  expect counted(to_eleven, "0-0 (12-11), A retired") == "retired 0-3 (12-36)"
  expect counted("on retirement: play out to 1 game of 11 points", "0-0 (10-10), A retired")
    == "retired 0-1 (10-11)"
  expect counted(to_eleven, "2-2, A retired") == "retired 2-3 (?)"
  expect counted("on retirement: play out to 3 games", leading) == "retired 1-3 (?)"
}

test "a match or a game that was already over can't be played out" {
  expect counted(to_eleven, each("3-0", "1-3", "0-0 (11-9)", "0-0 (3-11)") + ", A retired")
    == "{Reason.already_over(1)}"
}

test "the largest format doesn't overflow" {
  most = "999999999"
  rule = "on retirement: play out to {most} games of {most} points, win by {most}"
  expect counted(rule, "0-0 (999999998-0), A retired")
    == "retired 0-999999999 (999999998-999999998999999999)"
}

test "the first rule whose conditions all hold is used, from the retired player's side" {
  written = """
    let played = games_won + games_lost
    on retirement when played = 0: void
    on retirement when played < 3 and games_won > games_lost: award 3-0
    on retirement when games_won > 0: keep the score
    """
  expect counted(written, "0-0, A retired") == "void"
  expect counted(written, "2-0, A retired") == "retired 0-3 (?)"
  expect counted(written, "0-2, B retired") == "won 3-0 (?)"
  expect counted(written, "2-1, A retired") == "retired 2-1 (?)"
  expect counted(written, "1-1, A retired") == "retired 1-1 (?)"
  expect counted(written, "2-0, B retired") == "{Reason.no_rule}"
}

test "each relation means what it says" {
  games = each(0..3)
  (symbol, holds) = each(
    ("<", games < 1),
    ("<=", games <= 1),
    ("=", games == 1),
    ("!=", games != 1),
    (">=", games >= 1),
    (">", games > 1),
  )
  expect counted("on retirement when games_won {symbol} 1: void", "{games}-0, A retired")
    == if holds { "void" } else { "{Reason.no_rule}" }
}

test "a condition that can't be worked out doesn't fall through to the next rule" {
  otherwise = ": void\non retirement: keep the score"
  expect counted("on retirement when games_won / games_lost > 1" + otherwise, "0-0, A retired")
    == "{Reason.undefined(1)}"
  expect counted("on retirement when points_won = 0" + otherwise, "0-0, A retired")
    == "{Reason.needs_points(1)}"
}
