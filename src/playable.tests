import ./results
import ./rules

fn mistake_in(format: Str, score_text: Str) -> Text {
  (written, group) = (
    rules.parse("matches are to {format}\nrank by highest 1"),
    results.parse("A vs B: {score_text}"),
  )
  given = written.format_line else panic("the rules have a format line")
  check(given.format, group.matches) catch e { return e.message }
  "no mistake"
}

const by_two = "1 game of 11 points, win by 2"
const by_one = "1 game of 11 points"

test "a finished match has exactly the games to win, for just one player" {
  expect mistake_in("3 games", each("3-0", "2-3")) == "no mistake"

  why = "a match ends as soon as a player has won 3 games"
  for games in ["0-0", "2-2", "1-2"] {
    expect mistake_in("3 games", games) == "the games score {games} isn't a finished match; {why}"
  }

  for games in ["3-3", "4-3", "1-31"] {
    expect mistake_in("3 games", games) == "the games score {games} can't be reached; {why}"
  }
}

test "the winner takes the last game, but whoever leads at a retirement needn't have" {
  expect mistake_in("2 games", "1-2 (5-11, 5-11, 11-5)")
    == "game 3 (11-5) is after the match was won; the winner takes the last game"
  expect mistake_in("3 games", "1-2 (5-11, 5-11, 11-5), A retired") == "no mistake"
}

test "a game ends at the first point that gives a player the points and the lead" {
  expect mistake_in(by_two, each("1-0 (11-9)", "0-1 (12-14)")) == "no mistake"
  for points in ["11-10", "10-8"] {
    expect mistake_in(by_two, "1-0 ({points})")
      == "game 1 ({points}) isn't finished; games are to 11 points, win by 2"
  }

  expect mistake_in(by_two, "1-0 (13-10)")
    == "game 1 (13-10) would have ended before that score; games are to 11 points, win by 2"
  expect mistake_in(by_one, "1-0 (11-10)") == "no mistake"
  expect mistake_in(by_one, "1-0 (12-11)")
    == "game 1 (12-11) would have ended before that score; games are to 11 points"
}

test "a format with no points allows any game" {
  expect mistake_in("2 games", each("2-0 (111-9, 1-0)", "0-0 (99-0), A retired")) == "no mistake"
}

test "at a retirement, the match and its unfinished game are still in play" {
  expect mistake_in(by_two, each("0-0", "0-0 (0-0)", "0-0 (11-11)", "0-0 (20-21)") + ", A retired")
    == "no mistake"
  expect mistake_in(by_two, "1-0, {each("A", "B")} retired")
    == "the games score 1-0 leaves no match to retire from; "
      + "a match ends as soon as a player has won 1 game"
  expect mistake_in("2 games of 11 points", "1-0 (11-3, 9-11), A retired")
    == "game 2 (9-11) is finished, but the games score doesn't count it; games are to 11 points"
  expect mistake_in(by_one, "0-0 (11-11), A retired")
    == "game 1 (11-11) would have ended before that score; games are to 11 points"
}

test "the largest numbers don't overflow" {
  most = "999999999"
  format = "{most} games of {most} points, win by {most}"
  expect mistake_in(format, each("{most}-999999998", "1-0 ({most}-0, {most}-{most}), A retired"))
    == "no mistake"
}
