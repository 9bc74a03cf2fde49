# Reviews

## 2027-01-06, at 24a5e73: no bug found

### What was tried
- About 11,600 random groups, through the built program, against a model written for this review.
  They had draws, double round robins, each kind of retirement and withdrawal rule, missing points,
  and a qualify line at any position. Every place, criterion, figure, qualifier and refusal agreed.
  About 1,000 had a tie across the cut.
- The qualify line's edges: 0, 1, 999999999, a billion, signs, decimals, words and a second line.
  Also a group where everyone withdrew, and a withdrawn player in a shared place.
- Odd text: CR LF, a byte order mark, Latin-1, UTF-16, control and invisible characters, wide and
  accented names, and lines that only resemble a withdrawal.
- Both example groups cut short at every byte, and with each line lost or repeated. Files that were
  swapped, linked, piped or pasted in twice. 6,000 runs with random typos, none of which crashed.
- Infinities, deep nesting and the largest scores. 1,000 players, with a third of them withdrawn or
  with all of them tied, take under a second.

### Known gaps that could hurt a user, for the owner to decide
README.md or NOTES.md names each of these, so none is counted as a bug. The first three date from
before the program named qualifiers, and can now put the wrong player in the draw. Unless it says
otherwise, each uses examples/table_tennis.rules with `qualify the top 2` added, and exits with 0.

1. **A misspelled `withdrew` line lets the player who went home qualify.** Add `ana withdrew` to
   examples/group_a.results. It prints `Qualified: Ana, Dee`, where `Ana withdrew` gives
   `Qualified: Dee, Ben`. The only sign is an extra row, `ana (withdrew)  struck out`. The same
   happens with `Ana and Ben withdrew`, and with `O’Neil` for `O'Neil`, where the two rows look
   alike. It's caught only if the real player missed a match against someone who stayed. Should a
   `withdrew` line for a name with no matches give a warning?
2. **A lost result of a player who withdrew becomes a walkover.** These results give
   `Qualified: Ana, Ben`. Without the line `Cy vs Dee: 0-3`, Cy is given the match that Cy lost, and
   it's `Qualified: Ana, Cy`. Should the output list the walkovers that it counted?

       Ana vs Ben: 3-0
       Ana vs Cy: 3-0
       Ana vs Dee: 3-0
       Ben vs Cy: 2-3
       Ben vs Dee: 3-0
       Cy vs Dee: 0-3
       Dee withdrew

3. **A player who is written as a seed can vanish.** In examples/group_a.results, write `#1 Ana` for
   every `Ana`. Ana is always named first there, so all of her lines become comments. The
   group's winner is gone, and it's `Qualified: Dee, Ben`. Likewise `#1 Ana withdrew` is ignored,
   and Ana qualifies. Should a comment that reads as a result give a warning?
4. **A tie across the cut leaves the draw unfilled, and still exits with 0.** With
   `rank by highest matches_won among tied` and the top 2, three players who each won once give
   `Qualified: nobody`, then `Tied for 2 open places: Ana, Ben, Cy`. A person will see that. A
   script that copies the `Qualified:` line can't tell it from a group where nobody stayed. This is
   the open question in NOTES.md.
5. **Names with commas run together.** `Li, Na vs Ma, Long: 3-0` gives
   `Qualified: Li, Na, Ma, Long`. Surname first is a common way to write an entry list.

NOTES.md's 30 `let` lines that each square the one above were stopped after 40 s. No real rule file
would have them.
