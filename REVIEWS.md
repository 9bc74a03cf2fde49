# Reviews

## 2027-01-06, at 24a5e73: no bug found

### What was tried
- About 11,600 random groups, through the built program, against a model written for this review.
  They had draws, double round robins, each kind of retirement and withdrawal rule, missing points,
  and a qualify line at any position. Every place, criterion, figure, qualifier and refusal agreed.
  About 1,000 had a tie across the cut.
- The qualify line's edges: 0, 1, 999999999, a billion, signs, decimals, words and a second line.
  Also a group where everyone withdrew, and a withdrawn player in a shared place.
- Odd text: CR LF, a byte order mark, Latin-1, UTF-16, control and invisible characters, wide and
  accented names, and lines that only resemble a withdrawal.
- Both example groups cut short at every byte, and with each line lost or repeated. Files that were
  swapped, linked, piped or pasted in twice. 6,000 runs with random typos, none of which crashed.
- Infinities, deep nesting and the largest scores. 1,000 players, with a third of them withdrawn or
  with all of them tied, take under a second.

### Known gaps that could hurt a user, for the owner to decide
README.md or NOTES.md names each of these, so none is counted as a bug. The first three date from
before the program named qualifiers, and can now put the wrong player in the draw. Unless it says
otherwise, each uses examples/table_tennis.rules with `qualify the top 2` added, and exits with 0.

1. **A misspelled `withdrew` line lets the player who went home qualify.** Add `ana withdrew` to
   examples/group_a.results. It prints `Qualified: Ana, Dee`, where `Ana withdrew` gives
   `Qualified: Dee, Ben`. The only sign is an extra row, `ana (withdrew)  struck out`. The same
   happens with `Ana and Ben withdrew`, and with `O’Neil` for `O'Neil`, where the two rows look
   alike. It's caught only if the real player missed a match against someone who stayed. Should a
   `withdrew` line for a name with no matches give a warning?
2. **A lost result of a player who withdrew becomes a walkover.** These results give
   `Qualified: Ana, Ben`. Without the line `Cy vs Dee: 0-3`, Cy is given the match that Cy lost, and
   it's `Qualified: Ana, Cy`. Should the output list the walkovers that it counted?

       Ana vs Ben: 3-0
       Ana vs Cy: 3-0
       Ana vs Dee: 3-0
       Ben vs Cy: 2-3
       Ben vs Dee: 3-0
       Cy vs Dee: 0-3
       Dee withdrew

3. **A player who is written as a seed can vanish.** In examples/group_a.results, write `#1 Ana` for
   every `Ana`. Ana is always named first there, so all of her lines become comments. The
   group's winner is gone, and it's `Qualified: Dee, Ben`. Likewise `#1 Ana withdrew` is ignored,
   and Ana qualifies. Should a comment that reads as a result give a warning?
4. **A tie across the cut leaves the draw unfilled, and still exits with 0.** With
   `rank by highest matches_won among tied` and the top 2, three players who each won once give
   `Qualified: nobody`, then `Tied for 2 open places: Ana, Ben, Cy`. A person will see that. A
   script that copies the `Qualified:` line can't tell it from a group where nobody stayed. This is
   the open question in NOTES.md.
5. **Names with commas run together.** `Li, Na vs Ma, Long: 3-0` gives
   `Qualified: Li, Na, Ma, Long`. Surname first is a common way to write an entry list.

NOTES.md's 30 `let` lines that each square the one above were stopped after 40 s. No real rule file
would have them.

## 2027-01-06, second review, at 74ad4dc: no bug found

### What was tried
This looked where the review above didn't.
- 10,000 random rule files, through the built program, against a new model of formulas. They had
  precedence, minus signs, decimals, `else`, infinities, `when N tied`, and `let` names that resemble
  keywords. Every place and printed figure agreed, and so did the line of each undefined criterion.
- 3,000 pairs of the example files, most of them damaged, against a build from before the qualify
  line (d867547). Output, messages and exit codes were the same, byte for byte. With blank lines,
  comments and mixed line endings added, each message still numbered and quoted the right line.
- The command line: wrong arguments, `-`, a folder, empty files, a file name that isn't UTF-8, and a
  full or closed output. Terminal escapes in a quoted line are shown harmlessly.
- Alphabetical order with `Ł`, `Ø`, `Đ`, `Æ` and `İ`, right-to-left names, and players named
  `withdrew` or `retired`. Chess and tennis notation, an en dash or a no-break space in a score, are
  refused with their line.
- The largest `play out` with 20 withdrawals, which is exact past 64 bits. 8 players who met 5,000
  times take 0.2 s. A contrived chain that restarts after every place takes 0.6 s for 300 players,
  and 18 s for 1,000.

### More known gaps that could hurt a user, for the owner to decide
Each follows from a rule in README.md or NOTES.md, so none is counted as a bug. All exit with 0. The
five above still stand.

6. **If only two players stayed, their result typed twice changes who qualifies.** Under
   examples/table_tennis.rules with `qualify the top 1`, these results give `Qualified: Ben`. Repeat
   the first line, and it's `Qualified: Ana`. The group is taken for a double round robin, so Ana's
   win counts twice, and two walkovers are added. Nothing in the output says so. Without
   `Cy withdrew`, the repeat is refused. Should the rules say how often each pair meets?

       Ana vs Ben: 3-2
       Ben vs Cy: 3-0
       Cy vs Ana: 3-0
       Cy withdrew

The other three use these rules:

    rank by highest matches_won
    then by highest games_won - games_lost
    on retirement: award 3-0
    qualify the top 1

7. **Without a format line, a retirement that loses its remark can be a win for the player who
   quit.** `Ana vs Cy: 3-0`, `Ben vs Cy: 3-0` and `Ana vs Ben: 2-1, Ana retired` give
   `Qualified: Ben`. If the file is cut short just before the comma, it's `Qualified: Ana`. Should
   README.md urge a format line?
8. **Without a format line, `0-0` for a match that's still to be played is a draw.**
   `Ana vs Ben: 3-0`, `Ana vs Cy: 0-0` and `Ben vs Cy: 0-0` give `Qualified: Ana`, though Cy has yet
   to play. Should a finished match with no games be refused?
9. **A mistyped `award` gets past the format line.** Add `matches are to 3 games`. Then
   `Ana vs Ben: 0-0, Ben retired`, `Ben vs Cy: 3-2` and `Cy vs Ana: 3-0` give `Qualified: Cy`. With
   `award 30-0`, it's `Qualified: Ana`, and the only sign is a figure of 27. Should an award of more
   games than win a match be refused?
