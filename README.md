# tiebreak

Ranks a round robin group by a written chain of tiebreak criteria, and says which criterion settled
each place. Whenever a criterion only partly splits a tie, each set of players who are still level
starts again from the top of the chain, with head-to-head figures among just themselves.

    stet build
    tmp/main examples/table_tennis.rules examples/group_a.results

    Place  Player  Settled by                       Figure         Tie
    1      Ana     highest match_points among tied  8              everyone
    2      Dee     highest match_points among tied  2              Ben, Dee
    3      Ben     highest match_points among tied  1              Ben, Dee
    4      Cy      highest point_ratio among tied   23/25 (0.920)  Ben, Cy, Dee
    5      Eli     highest match_points among tied  3              everyone

Ben, Cy and Dee were level until the point ratio put Cy last. Ben and Dee then started again, and
Dee had won their match. The last column is the tie that a place was settled in. Players whom nothing
separates share a place, such as `2=`, and are listed alphabetically.

If any name in the group has a comma, every list of names has semicolons between them, as in
`Li, Na; Ma, Long`. That goes for the table, the lines below it and messages. Names are never quoted.

It exits with 1 for a mistake in either file, such as a retirement that the rules don't cover, and
points to the line. It exits with 2 for a wrong command line or a file that can't be read, and with
3 if output was lost.

## Results
Each line is a match or a withdrawal. In both files, `#` starts a comment.

    Ana vs Ben: 3-0
    Ben vs Cy: 3-1 (11-6, 8-11, 11-7, 11-7)
    Cy vs Ana: 1-0 (11-7, 5-3), Cy retired
    Cy withdrew
    Bo withdrew without playing

The score is in finished games, and equal games are a draw. The points of each game are optional,
and are only asked for if the ranking comes to need them. After a retirement, they may end with the
unfinished game. Every pair was due to meet as often as the pair with the most results, and may only
fall short if one of them withdrew. The shortfall is their missed matches.

The group is whoever the results name. So a player with no lines is left out without a warning, and
a file that's pasted in twice is a double round robin.

Don't write a seed as `#1 Ana`. A results line that starts with `#` and then a digit from 0 to 9 is
refused, even after spaces. That's the only such slip that's caught: a line that starts with
`# 1 Ana` or `#Ana` is a comment, and is ignored. So is a `#2` after a result, or in a rule file.

A `withdrew` line may be anywhere, and is refused if its name is in no match. For someone who never
turned up, write `Bo withdrew without playing`. That's refused if Bo is in any match, and is
otherwise a `withdrew` line in every way. A misspelled name in that form still adds a player, who
missed every match, and the real player isn't withdrawn.

## Rules
    matches are to 3 games of 11 points, win by 2

    # Two match points for a win, one for a loss, and none for a retirement.
    let match_points = 2 * matches_won + matches_lost - retirements
    let game_ratio = games_won / games_lost
    let point_ratio = points_won / points_lost

    rank by highest match_points among tied
    then by highest game_ratio among tied
    then by highest point_ratio among tied

    on retirement: play out to 3 games of 11 points, win by 2

    # A player who leaves without finishing at least half of their matches is struck out.
    on withdrawal when 2 * retirements > matches_played: strike out
    on withdrawal: walkovers

**The format line** is optional, and there may be one, anywhere in the file. With it, a score that
play couldn't have reached is refused, and the message points to the first.

**Write a format line wherever your sport has a format.** Without it, a game that's mistyped as
`111-9` counts in full, `0-0` for a match that's still to be played is a draw, and
`Ana vs Ben: 2-1` is a win for Ana even if you only left off `, Ana retired`.

| The line | What it asks of each score |
|-|-|
| `matches are to 3 games` | A finished match has 3 games for one player and fewer for the other, so it's never a draw. If points are listed, its winner took the last game. At a retirement, neither player has 3 games |
| `matches are to 3 games of 11 points` | That, and a game ends as soon as a player has 11. `11-10` is finished, and `11-11` and `12-11` can't happen |
| `matches are to 3 games of 11 points, win by 2` | The same, but a game goes on until the lead is 2. `11-9` and `14-12` are finished, and `11-10`, `10-8` and `13-10` aren't |

A sport with a points cap or a shorter deciding game uses the first form. In the other two, a
retirement's unfinished game has to stand at a score that can be reached and that doesn't end it.
Points stay optional, but those that are listed are checked, even if the ranking never needs them or
the match is void or struck out. A `play out` has to have the format line's games, and its points
and lead if both give points. An `award` counts as written, and isn't checked.

**The chain** is one `rank by` line and any number of `then by` lines. Each has `highest` or `lowest`
and a formula, which may be followed by either or both of these, in this order:

- `among tied` counts only the matches among the players who are level. Otherwise all of a player's
  matches count. At the start, everyone is level.
- `when 2 tied` passes the criterion over unless exactly that many players are level.

**A formula** has numbers, `+ - * /`, parentheses, names from `let` lines above it, and these
statistics: `matches_played`, `matches_won`, `matches_drawn`, `matches_lost`, `games_won`,
`games_lost`, `points_won`, `points_lost` and `retirements` (the player's own).

Arithmetic is in exact fractions. `3 / 0` is infinity, and `0 / 0` is undefined. A criterion that's
undefined for all the tied players leaves them level, and one that's undefined for only some stops
the run. `games_won / games_lost else 1` says what an undefined figure is worth.

**A retirement** is counted by the first `on retirement` line that covers it. Unless the match is
void, the player who retired loses it.

| After the colon | The match counts as |
|-|-|
| `void` | nothing at all, not even in `retirements` |
| `keep the score` | its finished games, and all the points that were played |
| `award 2-0`, or `award 2-0 (21-0, 21-0)` | that score, for the opponent |
| `play out to 3 games` | if the opponent had won every game that was left |
| `play out to 3 games of 11 points, win by 2` | if the opponent had won every point that was left. Without `, win by 2`, a lead of 1 wins a game |

A line may have conditions, which compare formulas by `=`, `!=`, `<`, `<=`, `>` or `>=`, and are
joined by `and`. They see that one match as it stood, from the side of the player who retired.

    on retirement when games_won + games_lost = 0: void
    on retirement when games_lost >= 2 and games_won = 0: keep the score

**A withdrawal** is counted by the first `on withdrawal` line that covers it, and needs one even if
no match was missed.

| After the colon | What counts |
|-|-|
| `strike out` | None of the player's matches, for anyone, so their retirements need no rule. The player isn't ranked and is in no tie |
| `walkovers` | The matches that were played, and the player is ranked like anyone else. Each missed match is their retirement at `0-0 (0-0)`, counted by the `on retirement` lines. One that was missed between two players who both withdrew counts for neither |

Conditions work as for a retirement, but see all of the player's matches together, as they stood,
before any rule or any other withdrawal is applied. There, each missed match is the player's own
retirement at `0-0 (0-0)`, and whoever retired from a match lost it.

## A group with withdrawals
    Ana vs Ben: 3-1
    Ana vs Cy: 3-0
    Ana vs Dee: 3-2
    Ben vs Cy: 1-3
    Dee vs Ben: 3-0
    Eli vs Ana: 3-2
    Eli withdrew
    Cy withdrew

That's examples/group_b.results. Under the rules above, it gives:

    Place  Player          Settled by                       Figure  Tie
    1      Ana             highest match_points among tied  6       everyone
    2      Dee             highest match_points among tied  5       everyone
    3      Cy (withdrew)   highest match_points among tied  2       Ben, Cy
    4      Ben             highest match_points among tied  1       Ben, Cy
    -      Eli (withdrew)  struck out

    Missed: Ben vs Eli
    Missed: Cy vs Dee
    Missed: Cy vs Eli
    Missed: Dee vs Eli

Eli finished one match of four and is struck out, so Ana's defeat doesn't count. Cy finished two, so
those stand, and Dee gets a walkover. Those who are struck out come last, alphabetically. If just
one player is left to rank, their place is settled by `the only player left`.

Each pair that fell short has a `Missed:` line, even if one of them is struck out or both withdrew.
The two names are in alphabetical order, and the lines go by the first name, then the second.

**Check the `Missed:` lines against the score sheets before you use the standings.** If a result of
a player who withdrew was left out, the program can't tell it from a match that they missed. So
their opponent may get a walkover for a defeat, and qualify in someone else's stead.

If pairs were due to meet more than once, each line ends with how many that pair missed, of how many
were due, as in `Missed: Ana vs Cy (1 of 2)`. Check that too. If your group is a single round robin,
it means that a result was typed twice, and has been counted twice. If every pair's result is
repeated, as can happen in a group of two, no pair falls short and nothing shows it.

## Who goes through to the knockout
    qualify the top 3

This line says how many places the group has in the draw, from 1 to below a billion. It's optional,
and there may be one, anywhere in the rule file. Added to the rules above, it gives for group B:

    Place  Player          Settled by                       Figure  Tie
    1      Ana             highest match_points among tied  6       everyone
    2      Dee             highest match_points among tied  5       everyone
    3      Cy (withdrew)   highest match_points among tied  2       Ben, Cy
    4      Ben             highest match_points among tied  1       Ben, Cy
    -      Eli (withdrew)  struck out

    Missed: Ben vs Eli
    Missed: Cy vs Dee
    Missed: Cy vs Eli
    Missed: Dee vs Eli

    Qualified: Ana, Dee, Ben

A player who withdrew never qualifies, so Ben goes through in Cy's stead. If there's room for all
who stayed, they all qualify, and if nobody stayed, the line is `Qualified: nobody`.

Players who share a place qualify together, if there's room for all of them who stayed. If there's
room for only some, their names don't decide it. None of them qualifies, nor does anyone below them,
and one more line leaves it to the referee. The run still exits with 0.

    Qualified: Ana
    Tied for 2 open places: Ben, Cy, Dee

If that tie is at the top, the first of those lines is `Qualified: nobody`.

## What's proved, and what's tested
What's proved is how the standings, the missed matches and the qualifiers are worked out. Reading
the files, and writing the answer as text, are only tested. So the proofs start from two files that
were read without a mistake. They don't cover a run that crashes or never ends.

They also take the results at their word. A player "stayed" if no `withdrew` line has their name. So
a player who went home can still qualify if that line is lost, has another player's name, or has a
misspelled name and `without playing`.

Proved:

- **The chain.** Each place, with the criterion, the figure and the tie that settled it, is the one
  that the chain gives, with a restart for every tie that's left. Each player who isn't struck out
  is ranked once, nobody else is, and places are in order with no gaps. Players share a place
  exactly when no criterion that applies to their tie separates them.
- **Figures.** A figure `among tied` is worked out from just the player's matches against those who
  are level at that moment, and any other from all their matches. Each statistic counts what its
  name says, and a formula applies its operators, its `let` names and `else` to those counts.
- **Arithmetic.** Adding, subtracting, multiplying, dividing and comparing finite fractions is
  exact. (That a fraction was reduced without a remainder is checked on every call.)
- **Matches.** Each is counted once for each of its players, unless it's a void retirement or one of
  them is struck out. A retirement is counted by the first rule whose conditions hold, as its table
  above says, and nobody wins or draws a match by retiring from it.
- **Withdrawals.** Each is counted by the first rule whose conditions hold of the player's played
  and missed matches, as its table above says. Nobody who stayed is struck out, and no figure counts
  a struck-out player's match. The only matches that are added are the walkovers, one for each match
  that was missed against a player who stayed.
- **Who's in the group.** A player is in no match exactly when they `withdrew without playing`. So a
  plain `withdrew` line never adds one. Reading which form a line has is only tested.
- **Missed matches.** Every pair that met less often than was due is listed, once and in order, with
  how many they missed and how many were due. No other pair is. So every walkover is listed.
- **The format.** With a format line, there are no standings unless every score could have been
  played. No game may follow the one that won the match. If the line gives points, each listed game
  has to be reachable from 0-0, a point at a time. If every score passes, the line changes neither
  the standings nor whether the group is refused.
- **Qualifying.** A player qualifies exactly when they stayed, and there's room for them and for all
  who stayed and are above them or level with them. So no more qualify than the line allows, nobody
  who withdrew does, and nobody who stayed is passed over for a player who did no better. The
  qualifiers are in the table's order.
- **Open places.** A place in the draw is only left open if too few players stayed, or if more are
  tied for it than fit. Just those players are listed as tied for it.
- **The `qualify` line** never changes the table, or whether a group is refused.
- **Refusals.** Once both files have been read, a group is refused in just these cases:
  1. A score couldn't have been played under the format line.
  2. A pair who stayed hasn't met as often as the pair with the most results.
  3. The rules can't count a withdrawal.
  4. The rules can't count a retirement.
  5. A tie comes to a criterion that needs missing points, or is undefined for only some of its
     players.

  If the first case that applies is 1, 3 or 4, the message points to the first line with that
  problem. For a walkover, that's the `withdrew` line.
- **Order.** If two results files are read as the same matches and withdrawals, with the same names,
  in any order and with either name first, then both give the same text, or both are refused. If
  there are several problems, the order may decide which is mentioned.

Only tested:

- Reading the two files. That includes the operators' precedence, decimal numbers, whose side an
  `award` is for, and that a match is read the same way on any line and with either name first.
- Refusing a second format or `qualify` line, a second `withdrew` line for a player, a wrong number
  of qualifiers, and a `play out` that disagrees with the format line.
- Refusing a results line that starts with `#` and a digit, and the order of mistakes in reading.
- Division by zero in a formula, and arithmetic on infinities.
- Writing the table: that each row shows the right place, name, criterion, figure and tie. That
  includes the struck-out rows, the `(withdrew)` mark, `everyone`, `the only player left` and the
  alphabetical order of names.
- Writing the `Missed:`, `Qualified:` and `Tied for` lines, with their names and numbers.
- The commas or semicolons between names.
- The words of each message, and the line that it points to, except as under Refusals above.
- The command itself: opening the files, printing and the exit codes.

Whole runs are compared with a separate, slow model on 10,000 random groups, which have points,
retirements and missing points. That covers every cell of the standings and the message of each
refusal, and each group is run again in another order. So are 10,000 more, with withdrawals, lost
results and their `Missed:` lines. Another 3,000 groups are played a point at a time, with some
scores mistyped, to check what a format line refuses and that it changes no more. On 5,000 more, the
`Qualified:` and `Tied for` lines are compared with the model's. Some names have commas.

The claims on `run` in src/interpreter.stet, `apply` in src/withdrawal.stet and `parse` in
src/results.stet sum the proofs up. The files named `*_spec.stet` define most of their terms, and
src/proofs/ has the lemmas.
