// These tests run the real main on a simulated machine. The files that they share come first, and
// then the tests, under a heading for each subject.
import server/scenarios { CommandResult, run_command, start_command }

fn run_with(rules: Str, results: Str, options: Str = "") -> CommandResult {
  var result = CommandResult {}
  scenarios.run(main, autostart: false, files: [("rules", rules), ("results", results)], () => {
    result = run_command("rules results {options}")
  })

  result
}

fn printed(lines: Str) -> CommandResult { CommandResult { stdout: "{lines}\n" } }
fn stopped(lines: Str) -> CommandResult { CommandResult { exit_code: 1, stderr: "{lines}\n" } }

// ---- Rule files ----

const by_wins = "rank by highest matches_won\nthen by highest games_won\n"
const strike_out = by_wins + "on withdrawal: strike out"
const walkovers = by_wins + "on withdrawal: walkovers\n"

const club_rules = """
  let game_ratio = games_won / games_lost
  rank by highest matches_won among tied
  then by highest game_ratio among tied
  then by highest points_won - points_lost among tied
  """

const knockout_rules = """
  rank by highest matches_won among tied
  then by highest games_won - games_lost among tied
  on retirement: award 2-0
  on withdrawal when 2 * retirements > matches_played: strike out
  on withdrawal: walkovers
  """

const badminton = """
  matches are to 2 games of 21 points, win by 2
  rank by highest matches_won
  then by highest matches_won among tied when 2 tied
  then by highest games_won - games_lost
  then by highest points_won - points_lost
  on retirement: play out to 2 games of 21 points, win by 2
  on withdrawal when 2 * retirements > matches_played: strike out
  on withdrawal: walkovers
  """

const table_tennis = """
  matches are to 3 games of 11 points, win by 2
  # Two match points for a win, one for a loss, and none for a retirement.
  let match_points = 2 * matches_won + matches_lost - retirements
  let game_ratio = games_won / games_lost
  let point_ratio = points_won / points_lost

  rank by highest match_points among tied
  then by highest game_ratio among tied
  then by highest point_ratio among tied

  on retirement: play out to 3 games of 11 points, win by 2
  """

const table_tennis_top_two = table_tennis + """

  on withdrawal when 2 * retirements > matches_played: strike out
  on withdrawal: walkovers
  qualify the top 2
  """

// ---- Results files ----

// Ben, Cy and Dee beat one another in a circle.
const circle = """
  Ana vs Ben: 3-0
  Ana vs Cy: 3-0
  Dee vs Ana: 2-3
  Ben vs Cy: 3-0
  Cy vs Dee: 3-1
  Dee vs Ben: 3-2
  """

const group_a = """
  # Group A
  Ana vs Ben: 3-0
  Ana vs Cy: 3-1
  Ana vs Dee: 3-2
  Ana vs Eli: 3-0
  Ben vs Cy: 3-1 (11-6, 8-11, 11-7, 11-7)
  Cy vs Dee: 3-1 (11-8, 5-11, 11-7, 11-8)
  Dee vs Ben: 3-1 (11-7, 7-11, 11-6, 11-9)
  Ben vs Eli: 3-1
  Cy vs Eli: 3-0
  Eli vs Dee: 1-0 (11-7, 5-3), Eli retired
  """

// Ana and Ben lost no games, and Dee neither won nor lost one.
const mostly_scoreless = """
  Ana vs Ben: 0-0
  Ana vs Cy: 3-0
  Ben vs Cy: 6-0
  Dee vs Ana: 0-0
  Dee vs Ben: 0-0
  Dee vs Cy: 0-0
  """

// ---- The chain ----

test "a tie that's partly split starts again among those who are left" with scenarios {
  rules = "rank by highest matches_won among tied\nthen by lowest games_lost among tied"
  results = circle.replace("Ben vs Cy: 3-0", "Ben vs Cy: 3-2").replace("3-1", "3-0")

  // Among the three, Cy lost 3 games, and Ben and Dee lost 5. Dee then has the match against Ben.
  expect run_with(rules, results) == printed("""
    Place  Player  Settled by                      Figure  Tie
    1      Ana     highest matches_won among tied  3       everyone
    2      Cy      lowest games_lost among tied    3       Ben, Cy, Dee
    3      Dee     highest matches_won among tied  1       Ben, Dee
    4      Ben     highest matches_won among tied  0       Ben, Dee
    """)
}

test "a ratio counts only the games among the tied players" with scenarios {
  expect run_with(club_rules, circle) == printed("""
    Place  Player  Settled by                      Figure       Tie
    1      Ana     highest matches_won among tied  3            everyone
    2      Ben     highest game_ratio among tied   5/3 (1.667)  Ben, Cy, Dee
    3      Dee     highest game_ratio among tied   4/5 (0.800)  Ben, Cy, Dee
    4      Cy      highest game_ratio among tied   3/4 (0.750)  Ben, Cy, Dee
    """)
}

test "players whom nothing separates are tied, in any order of input" with scenarios {
  var lines: List<Text> = ["Cy vs Ben: 1-0", "Ben vs ana: 1-0", "Cy vs ana: 0-1"]
  lines.swap(0, each(0..3))
  lines.swap(1, each(1..3))
  expect run_with("rank by highest matches_won", lines.join("\n")) == printed("""
    Place  Player  Settled by                         Figure  Tie
    1=     ana     tied: no criterion separates them          everyone
    1=     Ben     tied: no criterion separates them          everyone
    1=     Cy      tied: no criterion separates them          everyone
    """)
}

test "players who share a place are in alphabetical order, even with accents" with scenarios {
  results = "Zoe vs Émile: 1-1\nZoe vs Łukasz: 1-1\nŁukasz vs Émile: 1-1"
  expect run_with("rank by highest matches_won", results) == printed("""
    Place  Player  Settled by                         Figure  Tie
    1=     Émile   tied: no criterion separates them          everyone
    1=     Łukasz  tied: no criterion separates them          everyone
    1=     Zoe     tied: no criterion separates them          everyone
    """)
}

test "a draw may be worth half a win" with scenarios {
  rules = """
    let score = matches_won + 0.5 * matches_drawn
    rank by highest score
    then by lowest games_lost
    """
  results = """
    Ana vs Ben: 0-0
    Ana vs Cy: 1-1
    Ben vs Cy: 2-2
    Dee vs Ana: 0-1
    Dee vs Ben: 0-1
    Cy vs Dee: 0-0
    """
  expect run_with(rules, results) == printed("""
    Place  Player  Settled by         Figure       Tie
    1      Ana     lowest games_lost  1            Ana, Ben
    2      Ben     lowest games_lost  2            Ana, Ben
    3      Cy      highest score      3/2 (1.500)  everyone
    4      Dee     highest score      1/2 (0.500)  everyone
    """)
}

test "two infinite ratios are level, even for the only place in the draw" with scenarios {
  rules = "rank by highest games_won / games_lost else 1\nqualify the top 1"
  expect run_with(rules, mostly_scoreless) == printed("""
    Place  Player  Settled by                             Figure  Tie
    1=     Ana     tied: no criterion separates them              Ana, Ben
    1=     Ben     tied: no criterion separates them              Ana, Ben
    3      Dee     highest games_won / games_lost else 1  1       everyone
    4      Cy      highest games_won / games_lost else 1  0       everyone

    Qualified: nobody
    Tied for 1 open place: Ana, Ben
    """)
}

// ---- Figures that can't be worked out ----

test "points are asked for once a criterion needs them" with scenarios {
  expect run_with(club_rules, "A vs B: 1-0 (11-3)\nB vs C: 1-0\nC vs A: 1-0 (11-9)") == stopped("""
    results:2: 'highest points_won - points_lost among tied' needs the points of this match, and they aren't given
      2 | B vs C: 1-0
    """)
}

test "a figure that's undefined for only some stops the run, until the rules say what it's worth"
    with scenarios {
  results = "A vs B: 0-0\nA vs C: 0-0\nB vs C: 2-0"
  expect run_with("rank by highest games_won / games_lost", results) == stopped("""
    rules:1: this is undefined (as 0 / 0 is) for A, but not for all of A, B, C; use 'else' to say what it's worth
      1 | rank by highest games_won / games_lost
    """)
  expect run_with("rank by highest games_won / games_lost else 1", results) == printed("""
    Place  Player  Settled by                             Figure    Tie
    1      B       highest games_won / games_lost else 1  infinity  everyone
    2      A       highest games_won / games_lost else 1  1         everyone
    3      C       highest games_won / games_lost else 1  0         everyone
    """)
}

test "only the matches among the tied players are asked for their points" with scenarios {
  rules = "rank by highest matches_won\nthen by highest points_won / points_lost among tied"
  results = """
    Dee vs Ana: 1-0
    Dee vs Ben: 1-0
    Dee vs Cy: 1-0
    Ana vs Ben: 1-0 (11-3)
    Ben vs Cy: 1-0
    Cy vs Ana: 1-0 (11-9)
    """
  expect run_with(rules, results) == stopped("""
    results:5: 'highest points_won / points_lost among tied' needs the points of this match, and they aren't given
      5 | Ben vs Cy: 1-0
    """)
}

test "an undefined figure stops the run, though it isn't a leader's" with scenarios {
  rules = "qualify the top 1\nrank by highest games_won / games_lost"
  expect run_with(rules, mostly_scoreless) == stopped("""
    rules:2: this is undefined (as 0 / 0 is) for Dee, but not for all of Ana, Ben, Cy, Dee; use 'else' to say what it's worth
      2 | rank by highest games_won / games_lost
    """)
}

// ---- Retirements ----

test "the rule for a retirement decides the places" with scenarios {
  rules = "rank by highest games_won - games_lost\non retirement: "
  results = "Ana vs Ben: 2-0, Ana retired"
  expect run_with(rules + "keep the score", results).stdout.contains("\n1      Ana ")
  expect run_with(rules + "play out to 3 games", results).stdout.contains("\n1      Ben ")
  expect run_with(rules + "void", results).stdout.contains("\n1=     Ben ")
  expect run_with(rules + "play out to 2 games", results) == stopped("""
    results:1: Ana retired, and by line 2 of the rules, the match or its last game was already over
      1 | Ana vs Ben: 2-0, Ana retired
    """)
}

test "a retirement that the rules don't cover is pointed to" with scenarios {
  expect run_with(club_rules, circle.replace("3-1", "2-1, Cy retired")) == stopped("""
    results:5: Cy retired, and no rule says how to count this match
      5 | Cy vs Dee: 2-1, Cy retired
    """)
}

test "a retirement that no condition covers is pointed to, though another is covered"
    with scenarios {
  rules = club_rules + "\non retirement when games_won + games_lost = 0: award 3-0"
  results = circle.replace("Cy: 3-0", "Cy: 0-0, Cy retired").replace("3-2", "2-2, Ben retired")
  expect run_with(rules, results) == stopped("""
    results:6: Ben retired, and no rule says how to count this match
      6 | Dee vs Ben: 2-2, Ben retired
    """)
}

test "points that a retirement's rule leaves out aren't made up" with scenarios {
  rules = "rank by highest points_won\non retirement: award 3-0"
  expect run_with(rules, "A vs B: 0-0 (4-2), A retired") == stopped("""
    results:1: 'highest points_won' needs the points of this match, and they aren't given (check the rule for its retirement too)
      1 | A vs B: 0-0 (4-2), A retired
    """)
}

test "one retirement may be void and another kept, but each needs its rule" with scenarios {
  rules = """
    rank by highest matches_won
    then by highest games_won - games_lost
    on retirement when games_won + games_lost = 0: void
    """
  results = "Ana vs Cy: 3-2\nBen vs Cy: 0-0, Cy retired\nAna vs Ben: 2-0, Ana retired"
  expect run_with(rules + "\non retirement: keep the score", results) == printed("""
    Place  Player  Settled by                      Figure  Tie
    1      Ana     highest games_won - games_lost  3       Ana, Ben
    2      Ben     highest games_won - games_lost  -2      Ana, Ben
    3      Cy      highest matches_won             0       everyone
    """)
  expect run_with(rules, results) == stopped("""
    results:3: Ana retired, and no rule says how to count this match
      3 | Ana vs Ben: 2-0, Ana retired
    """)
}

// ---- The format line ----

test "scores that fit the format are ranked, with or without their points" with scenarios {
  results = """
    Ana vs Ben: 3-1 (11-9, 10-12, 14-12, 11-0)
    Cy vs Ben: 2-3
    Cy vs Ana: 2-0 (11-7, 11-9, 11-10), Cy retired
    """
  expect run_with(table_tennis, results) == printed("""
    Place  Player  Settled by                       Figure  Tie
    1      Ana     highest match_points among tied  4       everyone
    2      Ben     highest match_points among tied  3       everyone
    3      Cy      highest match_points among tied  1       everyone
    """)
}

test "a mistyped game is refused, but only if there's a format line" with scenarios {
  results = """
    Ben vs Cy: 3-0 (11-5, 11-5, 11-5)
    Ana vs Ben: 3-0 (11-9, 111-9, 11-9)
    Cy vs Ana: 3-0 (11-7, 11-7, 11-7)
    """
  expect run_with(table_tennis, results) == stopped("""
    results:2: game 2 (111-9) would have ended before that score; games are to 11 points, win by 2
      2 | Ana vs Ben: 3-0 (11-9, 111-9, 11-9)
    """)
  expect run_with("# " + table_tennis, results).stdout.contains("\n1      Ana ")
}

test "nobody retires from a match that's over, whatever the rules make of a retirement"
    with scenarios {
  rules = "matches are to 3 games\nrank by highest matches_won\n"
    + each("on retirement: keep the score", "on retirement: play out to 3 games", "")
  results = "Ben vs Cy: 3-2\nCy vs Ana: 0-3\nAna vs Ben: 3-0, Ana retired"
  expect run_with(rules, results) == stopped("""
    results:3: the games score 3-0 leaves no match to retire from; a match ends as soon as a player has won 3 games
      3 | Ana vs Ben: 3-0, Ana retired
    """)
}

test "the first bad score is pointed to, even in an unfinished group" with scenarios {
  results = "Ana vs Cy: 3-0\nAna vs Ben: 3-1 (11-5, 11-5, 11-5, 5-11)\nBen vs Dee: 31-1"
  expect run_with("matches are to 3 games\nrank by highest matches_won", results) == stopped("""
    results:2: game 4 (5-11) is after the match was won; the winner takes the last game
      2 | Ana vs Ben: 3-1 (11-5, 11-5, 11-5, 5-11)
    """)
}

test "a void match's score is checked too" with scenarios {
  rules = "matches are to 2 games of 11 points\nrank by highest matches_won\non retirement: void"
  results = """
    Ana vs Ben: 2-0 (11-10, 11-0)
    Ben vs Cy: 1-0 (11-3, 10-10), Ben retired
    Cy vs Ana: 0-0 (11-11), Cy retired
    """
  expect run_with(rules, results) == stopped("""
    results:3: game 1 (11-11) would have ended before that score; games are to 11 points
      3 | Cy vs Ana: 0-0 (11-11), Cy retired
    """)
}

test "a struck-out player's scores are still checked" with scenarios {
  results = "Ana vs Ben: 3-0\nCy withdrew\nAna vs Cy: 31-1"
  expect run_with("matches are to 3 games\n" + strike_out, results) == stopped("""
    results:3: the games score 31-1 can't be reached; a match ends as soon as a player has won 3 games
      3 | Ana vs Cy: 31-1
    """)
}

test "an award counts as written, whatever the format" with scenarios {
  rules = """
    matches are to 2 games
    rank by highest matches_won
    then by highest games_won
    on retirement: award 3-0
    """
  results = "Ana vs Ben: 2-1 (30-29, 19-21, 21-8)\nBen vs Cy: 0-0, Cy retired\nCy vs Ana: 2-1"
  expect run_with(rules, results) == printed("""
    Place  Player  Settled by         Figure  Tie
    1      Ben     highest games_won  4       everyone
    2      Ana     highest games_won  3       everyone
    3      Cy      highest games_won  2       everyone
    """)
}

test "rules that give two formats are refused" with scenarios {
  rules = """
    rank by highest matches_won
    on retirement: play out to 3 games of 11 points
    matches are to 3 games of 11 points, win by 2
    """
  expect run_with(rules, "Ana vs Ben: 3-0") == stopped("""
    rules:2: this plays out to 3 games of 11 points, but by line 3, matches are to 3 games of 11 points, win by 2
      2 | on retirement: play out to 3 games of 11 points
    """)

  twice = "matches are to 3 games\nrank by highest matches_won\nmatches are to 3 games"
  expect run_with(twice, "Ana vs Ben: 3-0") == stopped("""
    rules:3: line 1 already gives the format of a match
      3 | matches are to 3 games
    """)
}

// ---- Which rule counts a withdrawal ----

test "a condition strikes out a player who finished less than half of their matches"
    with scenarios {
  results = "Ana vs Ben: 2-1\nBen vs Cy: 2-0\nCy vs Ana: 2-1\nDee vs Ben: 2-0\nDee withdrew"
  expect run_with(badminton, results) == printed("""
    Place  Player          Settled by                      Figure  Tie
    1      Ben             highest games_won - games_lost  1       everyone
    2      Ana             highest games_won - games_lost  0       everyone
    3      Cy              highest games_won - games_lost  -1      everyone
    -      Dee (withdrew)  struck out

    Missed: Ana vs Dee
    Missed: Cy vs Dee
    """)
}

test "under the same rules, a player who finished more gives a walkover that's played out"
    with scenarios {
  results = """
    Dee withdrew
    Ana vs Ben: 2-0 (21-10, 21-10)
    Ben vs Cy: 2-0 (21-15, 21-15)
    Cy vs Ana: 2-0 (21-19, 21-19)
    Ana vs Dee: 2-0 (21-18, 21-18)
    Dee vs Ben: 0-2 (12-21, 12-21)
    """
  expect run_with(badminton, results) == printed("""
    Place  Player          Settled by                        Figure  Tie
    1      Cy              highest points_won - points_lost  34      Ana, Ben, Cy
    2      Ana             highest points_won - points_lost  24      Ana, Ben, Cy
    3      Ben             highest points_won - points_lost  8       Ana, Ben, Cy
    4      Dee (withdrew)  highest matches_won               0       everyone

    Missed: Cy vs Dee
    """)
}

test "a withdrawal that the rules don't cover is pointed to, even if no match was missed"
    with scenarios {
  expect run_with(club_rules, circle + "\nCy withdrew") == stopped("""
    results:7: Cy withdrew, and no rule says how to count this withdrawal
      7 | Cy withdrew
    """)
}

test "a withdrawal that no condition covers is reported ahead of a retirement" with scenarios {
  rules = by_wins + "on withdrawal when 2 * retirements > matches_played: strike out"
  results = "Ana vs Ben: 1-0, Ben retired\nAna vs Cy: 3-0\nCy withdrew\nBen vs Cy: 3-1"
  expect run_with(rules, results) == stopped("""
    results:3: Cy withdrew, and no rule says how to count this withdrawal
      3 | Cy withdrew
    """)
}

// ---- Striking out ----

test "a struck-out player's matches count for nobody, and they're in no tie" with scenarios {
  rules = "rank by highest games_won when 2 tied\non withdrawal: strike out"
  expect run_with(rules, "Al vs Ben: 2-3\nAl withdrew\nBen vs Cy: 1-3\nCy vs Al: 0-1, Cy retired")
    == printed("""
      Place  Player         Settled by                     Figure  Tie
      1      Cy             highest games_won when 2 tied  3       everyone
      2      Ben            highest games_won when 2 tied  1       everyone
      -      Al (withdrew)  struck out
      """)
}

test "striking out may leave one player, or none" with scenarios {
  results = "Cy withdrew\nAna vs Ben: 3-0\nBen vs Cy: 1-0, Cy retired\nAna withdrew"
  expect run_with(strike_out, results) == printed("""
    Place  Player          Settled by            Figure  Tie
    1      Ben             the only player left
    -      Ana (withdrew)  struck out
    -      Cy (withdrew)   struck out

    Missed: Ana vs Cy
    """)
  expect run_with(strike_out, results + "\nBen withdrew") == printed("""
    Place  Player          Settled by  Figure  Tie
    -      Ana (withdrew)  struck out
    -      Ben (withdrew)  struck out
    -      Cy (withdrew)   struck out

    Missed: Ana vs Cy
    """)
}

// ---- Walkovers ----

test "each missed match is a walkover, unless both players withdrew" with scenarios {
  results =
    "Ana vs Ben: 3-1\nBen vs Ana: 3-2\nCy vs Ana: 3-0\nCy withdrew\nBo withdrew without playing"
  expect run_with(walkovers + "on retirement: award 3-0", results) == printed("""
    Place  Player         Settled by           Figure  Tie
    1      Ben            highest matches_won  5       everyone
    2      Ana            highest matches_won  4       everyone
    3      Cy (withdrew)  highest matches_won  1       everyone
    4      Bo (withdrew)  highest matches_won  0       everyone

    Missed: Ana vs Bo (2 of 2)
    Missed: Ana vs Cy (1 of 2)
    Missed: Ben vs Bo (2 of 2)
    Missed: Ben vs Cy (2 of 2)
    Missed: Bo vs Cy (2 of 2)
    """)
}

test "a withdrawal is marked in the Player column only" with scenarios {
  results = "Ana vs Ben: 1-0\nAna vs Cy: 1-0\nBen withdrew\nCy withdrew"
  expect run_with(walkovers, results) == printed("""
    Place  Player          Settled by                         Figure  Tie
    1      Ana             highest matches_won                2       everyone
    2=     Ben (withdrew)  tied: no criterion separates them          Ben, Cy
    2=     Cy (withdrew)   tied: no criterion separates them          Ben, Cy

    Missed: Ben vs Cy
    """)
}

test "a walkover that can't be counted is on the withdrew line, and names the opponent"
    with scenarios {
  expect run_with(walkovers, "Ana vs Ben: 3-0\nCy withdrew\nAna vs Cy: 3-1") == stopped("""
    results:2: Cy withdrew, so the missed match against Ben is a retirement, and no rule says how to count this match
      2 | Cy withdrew
    """)
}

test "the earliest retirement is reported, whether its match was played or missed" with scenarios {
  (played, missed) = ("Ana vs Ben: 1-0, Ben retired", "Cy withdrew without playing")
  expect run_with(walkovers, "{played}\n{missed}").stderr.starts_with("results:1: Ben retired")
  expect run_with(walkovers, "{missed}\n{played}").stderr.starts_with("results:1: Cy withdrew")
}

test "a walkover that lacks points names the opponent, whoever's figure needs them" with scenarios {
  rules = "rank by highest points_won\non retirement: award 1-0\non withdrawal: walkovers"
  name = each("Al", "Zoe")
  results = "Ben vs Cy: 1-0 (11-3)\n{name} withdrew\n{name} vs Ben: 1-0 (11-5)"
  expect run_with(rules, results) == stopped("""
    results:2: 'highest points_won' needs the points of {name}'s missed match against Cy, and they aren't given (check the rule for its retirement too)
      2 | {name} withdrew
    """)
}

// ---- Missed matches ----

test "a withdrawal doesn't excuse those who stayed, whatever the rules say" with scenarios {
  results = "Ana vs Ben: 3-0\nAna vs Cy: 3-0\nAna vs Dee: 3-0\nDee withdrew"
  expect run_with(each(strike_out, by_wins), results)
    == stopped("results: Ben has no result against Cy")
}

test "a lost result that became a walkover is listed below the table" with scenarios {
  results = """
    Ana vs Ben: 3-0
    Ana vs Cy: 3-0
    Ana vs Dee: 3-0
    Ben vs Cy: 2-3
    Ben vs Dee: 3-0
    Dee withdrew
    """
  expect run_with(table_tennis_top_two, results) == printed("""
    Place  Player          Settled by                       Figure  Tie
    1      Ana             highest match_points among tied  6       everyone
    2      Cy              highest match_points among tied  5       everyone
    3      Ben             highest match_points among tied  4       everyone
    4      Dee (withdrew)  highest match_points among tied  2       everyone

    Missed: Cy vs Dee

    Qualified: Ana, Cy
    """)
}

test "a repeated result that made a double round robin shows in the missed matches" with scenarios {
  results = "Ana vs Ben: 3-2\nAna vs Ben: 3-2\nBen vs Cy: 3-0\nCy vs Ana: 3-0\nCy withdrew"
  expect run_with(table_tennis_top_two.replace("top 2", "top 1"), results) == printed("""
    Place  Player         Settled by                       Figure  Tie
    1      Ana            highest match_points among tied  7       everyone
    2      Ben            highest match_points among tied  6       everyone
    3      Cy (withdrew)  highest match_points among tied  3       everyone

    Missed: Ana vs Cy (1 of 2)
    Missed: Ben vs Cy (1 of 2)

    Qualified: Ana
    """)
}

// ---- Qualifying ----

test "the best-placed players qualify, in the table's order" with scenarios {
  results = """
    Dee vs Ana: 2-0
    Dee vs Ben: 2-1
    Dee vs Cy: 2-0
    Ana vs Ben: 2-1
    Ben vs Cy: 2-0
    Cy vs Ana: 2-1
    """
  expect run_with(knockout_rules + "\nqualify the top 2", results) == printed("""
    Place  Player  Settled by                                 Figure  Tie
    1      Dee     highest matches_won among tied             3       everyone
    2      Ben     highest games_won - games_lost among tied  1       Ana, Ben, Cy
    3      Ana     highest games_won - games_lost among tied  0       Ana, Ben, Cy
    4      Cy      highest games_won - games_lost among tied  -1      Ana, Ben, Cy

    Qualified: Dee, Ben
    """)
}

test "a group may have just one place in the draw" with scenarios {
  results = "Ana vs Ben: 0-2\nAna vs Fay Wu: 1-2\nBen vs Fay Wu: 1-2"
  expect run_with("qualify the top 1\n" + knockout_rules, results) == printed("""
    Place  Player  Settled by                      Figure  Tie
    1      Fay Wu  highest matches_won among tied  2       everyone
    2      Ben     highest matches_won among tied  1       everyone
    3      Ana     highest matches_won among tied  0       everyone

    Qualified: Fay Wu
    """)
}

test "a player who withdrew is passed over, even in first place" with scenarios {
  rules = knockout_rules.replace("then by", "qualify the top 2\nthen by")
  results = """
    Cy vs Ana: 2-0
    Cy vs Ben: 2-1
    Ana vs Ben: 2-0
    Ana vs Dee: 2-1
    Ben vs Dee: 2-0
    Cy withdrew
    """
  expect run_with(rules, results) == printed("""
    Place  Player         Settled by                      Figure  Tie
    1      Cy (withdrew)  highest matches_won among tied  1       Ana, Cy
    2      Ana            highest matches_won among tied  0       Ana, Cy
    3      Ben            highest matches_won among tied  1       Ben, Dee
    4      Dee            highest matches_won among tied  0       Ben, Dee

    Missed: Cy vs Dee

    Qualified: Ana, Ben
    """)
}

test "if there's room for all who stayed, they all qualify" with scenarios {
  rules = knockout_rules + "\nqualify the top {each(3, 4, 999_999_999)}"
  results = "Ana vs Ben: 1-2\nAna vs Cy: 2-0\nBen vs Cy: 2-1\nDee vs Ben: 2-0\nDee withdrew"
  expect run_with(rules, results) == printed("""
    Place  Player          Settled by                      Figure  Tie
    1      Ben             highest matches_won among tied  2       everyone
    2      Ana             highest matches_won among tied  1       everyone
    3      Cy              highest matches_won among tied  0       everyone
    -      Dee (withdrew)  struck out

    Missed: Ana vs Dee
    Missed: Cy vs Dee

    Qualified: Ben, Ana, Cy
    """)
}

test "if nobody stayed, nobody qualifies" with scenarios {
  results = "Ana vs Ben: 2-0\nAna withdrew\nBen withdrew"
  expect run_with(knockout_rules + "\nqualify the top 2", results) == printed("""
    Place  Player          Settled by                      Figure  Tie
    1      Ana (withdrew)  highest matches_won among tied  1       everyone
    2      Ben (withdrew)  highest matches_won among tied  0       everyone

    Qualified: nobody
    """)
}

test "a tie that straddles the cut is reported, and isn't settled by name" with scenarios {
  expect run_with("rank by highest matches_won\nqualify the top 2", circle) == printed("""
    Place  Player  Settled by                         Figure  Tie
    1      Ana     highest matches_won                3       everyone
    2=     Ben     tied: no criterion separates them          Ben, Cy, Dee
    2=     Cy      tied: no criterion separates them          Ben, Cy, Dee
    2=     Dee     tied: no criterion separates them          Ben, Cy, Dee

    Qualified: Ana
    Tied for 1 open place: Ben, Cy, Dee
    """)
}

test "players who share a place qualify if there's room for all of them who stayed" with scenarios {
  (criterion, places, withdrawal, ending) = each(
    ("matches_won", 1, "", "Qualified: Ana"),
    ("matches_won", 3, "", "Qualified: Ana\nTied for 2 open places: Ben, Cy, Dee"),
    ("matches_won", 4, "", "Qualified: Ana, Ben, Cy, Dee"),
    ("matches_won", 2, "Ben withdrew", "Qualified: Ana\nTied for 1 open place: Cy, Dee"),
    ("matches_won", 3, "Ben withdrew", "Qualified: Ana, Cy, Dee"),
    ("matches_played", 2, "", "Qualified: nobody\nTied for 2 open places: Ana, Ben, Cy, Dee"),
  )
  (rules, results) =
    ("rank by highest {criterion}\non withdrawal: walkovers", "{circle}\n{withdrawal}")
  expect run_with("{rules}\nqualify the top {places}", results)
    == printed("{run_with(rules, results).stdout}\n{ending}")
}

test "a wrong number or a second qualify line is pointed to" with scenarios {
  (chain, results) = ("rank by highest matches_won", "Ana vs Ben: 2-0")
  expect run_with("{chain}\nqualify the top 0", results) == stopped("""
    rules:2: the number of players who qualify can't be 0
      2 | qualify the top 0
    """)
  expect run_with("{chain}\n\nqualify the top 1.5", results) == stopped("""
    rules:3: 1.5 isn't a whole number below a billion
      3 | qualify the top 1.5
    """)
  expect run_with("qualify the top 2\n{chain}\nqualify the top 2", results) == stopped("""
    rules:3: line 1 already says how many players qualify
      3 | qualify the top 2
    """)
}

// ---- Slips that would change who's in the group ----

test "a misspelled withdrawal doesn't let the player who went home qualify" with scenarios {
  expect run_with(table_tennis_top_two, group_a + "\nAna withdrew").stdout
    .ends_with("\nQualified: Dee, Ben\n")
  (name, typed) = each(("Ana", "ana"), ("O'Neil", "O’Neil"))
  expect run_with(table_tennis_top_two, group_a.replace("Ana", name) + "\n{typed} withdrew")
    == stopped("""
      results:12: {typed} is in no match; check the spelling, or write '{typed} withdrew without playing' if they never turned up
        12 | {typed} withdrew
      """)
}

test "a player in any match didn't withdraw without playing, and that comes before the format"
    with scenarios {
  results = """
    Ana vs Ben: 31-1
    Cy withdrew without playing
    Ana and Ben withdrew
    Ana vs Cy: 0-0, Cy retired
    """
  expect run_with(table_tennis_top_two, results) == stopped("""
    results:2: Cy is in a match; check the name, or write just 'Cy withdrew'
      2 | Cy withdrew without playing
    """)
}

test "a player who's written as a seed doesn't vanish" with scenarios {
  expect run_with(table_tennis_top_two, group_a.replace("Ana", "#1 Ana")) == stopped("""
    results:2: a line can't start with '#' and a digit; remove the '#' from a name, or put a space after it for a comment
      2 | #1 Ana vs Ben: 3-0
    """)
}

test "a seed's withdrawal isn't a comment, though the comments around it still are" with scenarios {
  results = """
    # 1 Ana is the top seed
    #Ana vs Ben: 0-3
    Ana vs Ben: 3-0 #2 table
      #1 Ana withdrew
    """
  expect run_with("#2027 rules\n" + table_tennis_top_two, results) == stopped("""
    results:4: a line can't start with '#' and a digit; remove the '#' from a name, or put a space after it for a comment
      4 | #1 Ana withdrew
    """)
}

test "an invisible character doesn't make a second player" with scenarios {
  expect run_with(club_rules, circle.replace("Cy vs Dee", "Cy\u{200b} vs Dee")) == stopped("""
    results:5: Cy has an invisible character here that's not on line 2; type the name again
      5 | Cy\u{200b} vs Dee: 3-1
    """)
}

// ---- Lists of names ----

test "names with commas don't run together" with scenarios {
  results = """
    Li, Na vs Ma, Long: 3-0
    Li, Na vs Ana: 3-0
    Li, Na vs Ben: 3-0
    Li, Na vs Cy: 3-0
    Ma, Long vs Ana: 3-0
    Ma, Long vs Ben: 3-0
    Ma, Long vs Cy: 3-0
    Ana vs Ben: 3-0
    Ben vs Cy: 3-0
    Cy vs Ana: 3-0
    """
  expect run_with(walkovers + "on retirement: award 3-0\nqualify the top 3", results) == printed("""
    Place  Player    Settled by                         Figure  Tie
    1      Li, Na    highest matches_won                4       everyone
    2      Ma, Long  highest matches_won                3       everyone
    3=     Ana       tied: no criterion separates them          Ana; Ben; Cy
    3=     Ben       tied: no criterion separates them          Ana; Ben; Cy
    3=     Cy        tied: no criterion separates them          Ana; Ben; Cy

    Qualified: Li, Na; Ma, Long
    Tied for 1 open place: Ana; Ben; Cy
    """)
}

test "a message's list has semicolons too, even if the names with commas aren't in it"
    with scenarios {
  rules = "rank by highest games_won / games_lost\non withdrawal: strike out"
  results = "A vs B: 0-0\nA vs C: 0-0\nB vs C: 2-0\nLi,Na withdrew without playing"
  expect run_with(rules, results) == stopped("""
    rules:1: this is undefined (as 0 / 0 is) for A, but not for all of A; B; C; use 'else' to say what it's worth
      1 | rank by highest games_won / games_lost
    """)
  expect run_with(rules, results + "\nD vs A: 1-0")
    == stopped("results: D has no result against B; C")
}

// ---- Files and the command line ----

test "a mistake names its file, and its line if it has one" with scenarios {
  expect run_with("\u{feff}# Ours\r\n\r\nrank by most games_won\r\n", circle) == stopped("""
    rules:3: expected 'highest' or 'lowest', but found 'most'
      3 | rank by most games_won
    """)
  expect run_with(club_rules, "A vs B: 1-0\nA vs C: 1-0")
    == stopped("results: B has no result against C")
}

test "a mistake in the rule file comes before one in the results" with scenarios {
  rules = "matches are to 3 games\nrank by highest matches_won\non retirement: play out to 2 games"
  expect run_with(rules, "#1 Ana vs Ben: 3-0") == stopped("""
    rules:3: this plays out to 2 games, but by line 1, matches are to 3 games
      3 | on retirement: play out to 2 games
    """)
}

test "a comment doesn't swallow the lines after an unusual line break" with scenarios {
  expect run_with(club_rules, "A vs B: 1-0 # table 1\rB vs C: 1-0\rC vs A: 1-0\r") == stopped("""
    results:1: this has an unusual line break in it; end each line with LF or CR LF
      1 | A vs B: 1-0 # table 1\\x0dB vs C: 1-0\\x0dC vs A: 1-0
    """)
  expect run_with("rank by highest 1 # ours\u{2028}then by highest games_won", circle)
    == stopped("""
      rules:1: this has an unusual line break in it; end each line with LF or CR LF
        1 | rank by highest 1 # ours\\xe2\\x80\\xa8then by highest games_won
      """)
}

test "files that were saved with a byte order mark can be joined" with scenarios {
  joined = "\u{feff}" + circle.replace("Ben vs Cy", "\u{feff}Ben vs Cy")
  expect run_with(club_rules, joined) == run_with(club_rules, circle)
}

test "the command line, files that can't be read and a reader that goes away" with scenarios {
  scenarios.run(main, autostart: false, files: [("rules", club_rules), ("results", circle)], () => {
    expect run_command("rules x")
      == CommandResult { exit_code: 2, stderr: "tiebreak: \"x\": no such file or folder\n" }
    expect run_command("rules").exit_code == 2
    expect run_command("--help").stdout.contains("usage")

    process = start_command("rules results")
    process.close_output()
    expect process.wait_for_exit(1m) == 141
  })
}
