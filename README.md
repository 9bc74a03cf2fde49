# tiebreak

tiebreak ranks the players of a round robin group for a tournament's referee. You write your
tiebreak rules in one file and the group's results in another. It prints the standings, and says
which criterion settled each place.

## A first group
The rule file examples/club.rules has a chain of two criteria:

    rank by highest matches_won among tied
    then by lowest games_lost among tied

The results are in examples/club.results:

    Ana vs Ben: 3-0
    Ana vs Cy: 3-0
    Ana vs Dee: 3-2
    Ben vs Cy: 3-2
    Cy vs Dee: 3-0
    Dee vs Ben: 3-2

Run `stet build` once, which writes the program to tmp/main. Then give it the rules and the results:

    $ tmp/main examples/club.rules examples/club.results
    Place  Player  Settled by                      Figure  Tie
    1      Ana     highest matches_won among tied  3       everyone
    2      Cy      lowest games_lost among tied    3       Ben, Cy, Dee
    3      Dee     highest matches_won among tied  1       Ben, Dee
    4      Ben     highest matches_won among tied  0       Ben, Dee

Ana won the most matches, and the other three won one each. In the matches among those three, Cy
lost the fewest games, which left Ben and Dee level. Whenever a criterion only partly splits a tie,
each set of players who are still level starts again from the top of the chain. So Ben and Dee were
compared on their own match, which Dee won.

The last column is the tie that a place was settled in. Players whom nothing separates share a
place, such as `2=`, and are listed alphabetically. If any name in the group has a comma, every list
of names has semicolons between them, as in `Li, Na; Ma, Long`.

If either file has a mistake, such as a retirement that the rules don't cover, the program says what
and where it is, and exits with 1. It exits with 2 for a wrong command line or a file that can't be
read, and with 3 if output was lost. Before you use the standings, read about the
[slips that it can't catch](#slips-that-it-cant-catch).

## The results file
Each line is a match or a withdrawal, and the lines may be in any order.

| The line | What it says |
|-|-|
| `Ana vs Ben: 3-0` | Ana won by three games to none |
| `Ben vs Cy: 3-1 (11-6, 8-11, 11-7, 11-7)` | Ben won, and these were the points of each game |
| `Cy vs Ana: 1-0 (11-7, 5-3), Cy retired` | Cy quit during the second game |
| `Cy withdrew` | Cy left the group. This is refused if Cy is in no match |
| `Bo withdrew without playing` | Bo never turned up. This is refused if Bo is in any match, and is otherwise like any `withdrew` line |

The score is in finished games, and equal games are a draw. The points of each game are optional,
and are only asked for if the ranking comes to need them. After a retirement, they may end with the
unfinished game. Every pair was due to meet as often as the pair with the most results, and may only
fall short if one of them withdrew. The shortfall is their missed matches.

In both files, `#` starts a comment. But a results line that starts with `#` and a digit from 0 to 9
is refused, even after spaces, since it may be a player who's written as a seed, like `#1 Ana`.

## The rule file
Only the chain is required. The rules in examples/table_tennis.rules use most of the language:

    matches are to 3 games of 11 points, win by 2

    # Two match points for a win, one for a loss, and none for a retirement.
    let match_points = 2 * matches_won + matches_lost - retirements
    let game_ratio = games_won / games_lost
    let point_ratio = points_won / points_lost

    rank by highest match_points among tied
    then by highest game_ratio among tied
    then by highest point_ratio among tied

    on retirement: play out to 3 games of 11 points, win by 2

    # A player who leaves without finishing at least half of their matches is struck out.
    on withdrawal when 2 * retirements > matches_played: strike out
    on withdrawal: walkovers

Here they rank examples/group_a.results, which has points and a retirement:

    $ tmp/main examples/table_tennis.rules examples/group_a.results
    Place  Player  Settled by                       Figure         Tie
    1      Ana     highest match_points among tied  8              everyone
    2      Dee     highest match_points among tied  2              Ben, Dee
    3      Ben     highest match_points among tied  1              Ben, Dee
    4      Cy      highest point_ratio among tied   23/25 (0.920)  Ben, Cy, Dee
    5      Eli     highest match_points among tied  3              everyone

### The chain
The chain is one `rank by` line and any number of `then by` lines. Each has `highest` or `lowest`
and a formula, which may be followed by either or both of these, in this order:

- `among tied` counts only the matches among the players who are level. Otherwise all of a player's
  matches count. At the start, everyone is level.
- `when 2 tied` passes the criterion over unless exactly that many players are level.

### Formulas
A formula has numbers, `+ - * /`, parentheses, names from `let` lines above it, and these
statistics: `matches_played`, `matches_won`, `matches_drawn`, `matches_lost`, `games_won`,
`games_lost`, `points_won`, `points_lost` and `retirements` (the player's own).

Arithmetic is in exact fractions. `3 / 0` is infinity, and `0 / 0` is undefined. A criterion that's
undefined for all the tied players leaves them level, and one that's undefined for only some stops
the run. `games_won / games_lost else 1` says what an undefined figure is worth.

### Retirements
A retirement is counted by the first `on retirement` line that covers it. Unless the match is
void, the player who retired loses it.

| After the colon | The match counts as |
|-|-|
| `void` | nothing at all, not even in `retirements` |
| `keep the score` | its finished games, and all the points that were played |
| `award 2-0`, or `award 2-0 (21-0, 21-0)` | that score, for the opponent |
| `play out to 3 games` | if the opponent had won every game that was left |
| `play out to 3 games of 11 points, win by 2` | if the opponent had won every point that was left. Without `, win by 2`, a lead of 1 wins a game |

A line may have conditions, which compare formulas by `=`, `!=`, `<`, `<=`, `>` or `>=`, and are
joined by `and`. They see that one match as it stood, from the side of the player who retired. For
example, `on retirement when games_won + games_lost = 0: void` covers a match with no finished game.

### Withdrawals
A withdrawal is counted by the first `on withdrawal` line that covers it, and needs one even if
no match was missed.

| After the colon | What counts |
|-|-|
| `strike out` | None of the player's matches, for anyone, so their retirements need no rule. The player isn't ranked and is in no tie |
| `walkovers` | The matches that were played, and the player is ranked like anyone else. Each missed match is their retirement at `0-0 (0-0)`, counted by the `on retirement` lines. One that was missed between two players who both withdrew counts for neither |

Conditions work as for a retirement, but see all of the player's matches together, as they stood,
before any rule or any other withdrawal is applied. There, each missed match is the player's own
retirement at `0-0 (0-0)`, and whoever retired from a match lost it.

Two players withdrew from examples/group_b.results:

    # Group B
    Ana vs Ben: 3-1
    Ana vs Cy: 3-0
    Ana vs Dee: 3-2
    Ben vs Cy: 1-3
    Dee vs Ben: 3-0
    Eli vs Ana: 3-2
    Eli withdrew
    Cy withdrew

The table tennis rules count them differently:

    $ tmp/main examples/table_tennis.rules examples/group_b.results
    Place  Player          Settled by                       Figure  Tie
    1      Ana             highest match_points among tied  6       everyone
    2      Dee             highest match_points among tied  5       everyone
    3      Cy (withdrew)   highest match_points among tied  2       Ben, Cy
    4      Ben             highest match_points among tied  1       Ben, Cy
    -      Eli (withdrew)  struck out

    Missed: Ben vs Eli
    Missed: Cy vs Dee
    Missed: Cy vs Eli
    Missed: Dee vs Eli

Eli finished one match of four and is struck out, so Ana's defeat doesn't count. Cy finished two, so
those stand, and Dee gets a walkover. Those who are struck out come last, alphabetically. If just
one player is left to rank, their place is settled by `the only player left`.

Each pair that fell short has a `Missed:` line, even if one of them is struck out or both withdrew.
The two names are in alphabetical order, and the lines go by the first name, then the second. If
pairs were due to meet more than once, each line ends with how many that pair missed, of how many
were due, as in `Missed: Ana vs Cy (1 of 2)`.

### The format line
The format line is optional, and there may be one, anywhere in the file. With it, a score that
play couldn't have reached is refused, and the message points to the first.

| The line | What it asks of each score |
|-|-|
| `matches are to 3 games` | A finished match has 3 games for one player and fewer for the other, so it's never a draw. If points are listed, its winner took the last game. At a retirement, neither player has 3 games |
| `matches are to 3 games of 11 points` | That, and a game ends as soon as a player has 11. `11-10` is finished, and `11-11` and `12-11` can't happen |
| `matches are to 3 games of 11 points, win by 2` | The same, but a game goes on until the lead is 2. `11-9` and `14-12` are finished, and `11-10`, `10-8` and `13-10` aren't |

A sport with a points cap or a shorter deciding game uses the first form. In the other two, a
retirement's unfinished game has to stand at a score that can be reached and that doesn't end it.
Points stay optional, but those that are listed are checked, even if the ranking never needs them or
the match is void or struck out. A `play out` has to have the format line's games, and its points
and lead if both give points. An `award` counts as written, and isn't checked.

### Who goes through to the knockout
A line such as `qualify the top 3` says how many places the group has in the draw, from 1 to below a
billion. It's optional, and there may be one, anywhere in the file. This adds it for group B:

    $ (cat examples/table_tennis.rules; echo 'qualify the top 3') > tmp/knockout.rules
    $ tmp/main tmp/knockout.rules examples/group_b.results
    Place  Player          Settled by                       Figure  Tie
    1      Ana             highest match_points among tied  6       everyone
    2      Dee             highest match_points among tied  5       everyone
    3      Cy (withdrew)   highest match_points among tied  2       Ben, Cy
    4      Ben             highest match_points among tied  1       Ben, Cy
    -      Eli (withdrew)  struck out

    Missed: Ben vs Eli
    Missed: Cy vs Dee
    Missed: Cy vs Eli
    Missed: Dee vs Eli

    Qualified: Ana, Dee, Ben

A player who withdrew never qualifies, so Ben goes through in Cy's stead. If there's room for all
who stayed, they all qualify, and if nobody stayed, the line is `Qualified: nobody`.

Players who share a place qualify together, if there's room for all of them who stayed. If there's
room for only some, their names don't decide it. None of them qualifies, nor does anyone below them,
and one more line leaves it to the referee. The run still exits with 0. That happens to the first
group under examples/wins_only.rules:

    $ cat examples/wins_only.rules
    rank by highest matches_won
    qualify the top 3
    $ tmp/main examples/wins_only.rules examples/club.results
    Place  Player  Settled by                         Figure  Tie
    1      Ana     highest matches_won                3       everyone
    2=     Ben     tied: no criterion separates them          Ben, Cy, Dee
    2=     Cy      tied: no criterion separates them          Ben, Cy, Dee
    2=     Dee     tied: no criterion separates them          Ben, Cy, Dee

    Qualified: Ana
    Tied for 2 open places: Ben, Cy, Dee

If such a tie is at the top, the line above `Tied for` is `Qualified: nobody`.

## Slips that it can't catch
The program takes both files at their word, and the group is whoever the results name. A lost,
repeated or misspelled result is only noticed if what's left isn't a round robin. So check the
standings against the entry list, and **check the `Missed:` lines against the score sheets.**

- **A player with no lines** is left out without a warning.
- **A line that starts with `# 1 Ana` or `#Ana`** is a comment, and is ignored. So is a `#2` after a
  result, or in a rule file.
- **A lost result of a player who withdrew** looks like a match that they missed. Their opponent may
  get a walkover for a defeat, and qualify in someone else's stead. It shows as a `Missed:` line.
- **A result that's typed twice** can make the group a double round robin, and then counts twice. In
  a single round robin, a `Missed:` line that ends with `(1 of 2)` gives this away. Nothing shows it
  if every pair's result is repeated, as in a group of two or a file that's pasted in twice.
- **A `withdrew` line that's lost, or has another player's name,** can let a player who went home
  qualify. So can a misspelled name before `withdrew without playing`, which also adds a player who
  missed every match.
- **A mistyped score** counts as written, unless a format line rules it out. Without one, `111-9`
  counts in full, `0-0` for a match that's still to be played is a draw, and `Ana vs Ben: 2-1` is a
  win for Ana even if you only left off `, Ana retired`. So write a format line wherever your sport
  has a format.
- **A mistyped `award`,** such as `award 30-0`, counts as written even with a format line.

## What's proved, and what's tested
The proofs cover how the standings, the missed matches and the qualifiers are worked out from two
files that were read without a mistake. They don't cover a run that crashes or never ends. Below, a
player "stayed" if no `withdrew` line has their name.

### Proved
- **The chain.** Each player who isn't struck out is ranked once. Their place, with the criterion,
  the figure and the tie that settled it, is the one that the chain gives with its restarts. Players
  share a place exactly when no criterion that applies to their tie separates them.
- **Figures.** Each figure is what its formula gives for the player's matches. With `among tied`,
  those are just the matches against players who are level at that moment. Arithmetic on finite
  fractions is exact. (That a fraction was reduced without a remainder is checked on every call.)
- **Matches.** Each counts once for each of its players, unless it's void or one of them is struck
  out. A retirement or a withdrawal is counted by the first rule whose conditions hold, as the
  tables above say. Nobody wins or draws by retiring, nobody who stayed is struck out, and the only
  matches that are added are the walkovers.
- **Who's in the group.** A player is in no match exactly when their withdrawal was read as
  `withdrew without playing`.
- **Missed matches.** Just the pairs that met less often than was due are listed, once each, in
  order and with their counts.
- **The format line.** There are no standings unless every score could have been played in that
  format. If they all could, the line changes neither the standings nor whether there are any.
- **Qualifying.** A player qualifies exactly when they stayed, and there's room for all who stayed
  and are above them or level with them. A place is only left open if too few stayed, or if more are
  tied for it than fit, and just those are listed as tied. The `qualify` line changes neither the
  table nor whether there is one.
- **Refusals.** A group is refused only for a score that breaks the format line, a pair who stayed
  and fell short, a withdrawal or a retirement that the rules can't count, or a criterion that needs
  missing points or is undefined for only part of a tie. If the first of those that applies is a
  score, a withdrawal or a retirement, the message points to the first line with that problem.
- **Order.** If two results files are read as the same matches and withdrawals, in any order and
  with either name first, then both give the same text, or both are refused. If there are several
  problems, the order may decide which is mentioned.

### Only tested
- **Reading the two files** is only tested. That includes the operators' precedence, decimal
  numbers, whose side an `award` is for, which form a `withdrew` line has, and that a match is read
  the same way on any line and with either name first.
- **Mistakes in reading,** and their order, are only tested. They include a second format line or
  `qualify` line, a second `withdrew` line for a player, a wrong number of qualifiers, a `play out`
  that disagrees with the format line, and a results line that starts with `#` and a digit.
- **Division by zero** in a formula is only tested, and so is arithmetic on infinities.
- **Writing the answer as text** is only tested. That includes each cell of the table, the lines
  below it, the alphabetical order of names and the commas or semicolons between them. So are the
  words of each message, and the line that it points to, except as under Refusals above.
- **The command itself,** which opens the files, prints and sets the exit code, is only tested.

Whole runs are compared with a separate, slow model on 28,000 random groups. Between them, those
have retirements, withdrawals, lost results, missing points, mistyped scores and `qualify` lines.

## For programmers
Start at `run` in src/interpreter.stet, which calls each stage in turn. Its claims sum the proofs
up, along with src/interpreter_theorems.stet and the claims on `withdrawal.apply` and
`results.parse`. The files named `*_spec.stet` define most of their terms, and src/proofs/ has the
lemmas. The slow model and its random groups are in src/model/.

To check a change, run `stet prove --thorough` and then `stet test --thorough --scripts`.
