# Notes

## Open questions
None. The owner has settled these:
- A tie across the cut leaves places open, and the run exits with 0.
- An `award` counts as written, whatever the format line says.
- Without a format line, `0-0` is a draw.

## Rules that must always hold
1. Every player is in the standings exactly once. Unless they're struck out, their place is one more
   than the number of ranked players above them.
2. A tie is split by the first criterion that tells any of its players apart, and those who are
   still level start again from the top of the chain. The criterion shown is the one that left the
   player alone.
3. A head-to-head figure counts the matches among just the players who are level at that moment.
4. Players are shown as tied exactly when no criterion separates them.
5. The order of the results, `withdrew` lines included, and of the two names in a match, never
   changes the standings.
6. A retirement is counted only as the rules say. If they don't cover it, there are no standings,
   and the message points to the match. One in a struck-out player's match needs no rule.
7. Nobody gains or loses a place by rounding.
8. With a format line, no standings come from a score that couldn't have been played in that format.
9. The format check never refuses a score that could have been played, and never changes the
   standings of a group that passes it. Without a format line, there's no such check.
10. A struck-out player's matches never count toward a figure in the standings.
11. A withdrawal is counted only as the rules say. If they don't cover it, there are no standings,
    and the message points to the `withdrew` line.
12. A missing result between two players who stayed is never excused.
13. No more players qualify than the `qualify` line allows, and nobody who withdrew is among them.
14. If a player qualifies, so does everyone who stayed and is placed above them or level with them.
15. The `qualify` line never changes anyone's place.
16. A plain `withdrew` line never adds a player to the group.
17. Every missed match is listed below the table, and no other is, in any order of the results.

## Other rules that a user would notice
- Only one problem is reported. A mistake in reading either file comes first, then the first score
  that doesn't fit the format line, then a group that isn't a round robin, then a withdrawal that
  can't be counted, then a retirement that can't be counted, and last a tie that can't be ranked.
- A withdrawal that's wrong about whether its player is in a match comes after every other mistake
  in reading, and the earliest is reported. Any result is a match here, even a retirement at `0-0`.
- Of several withdrawals or retirements that can't be counted, the earliest line is reported. A
  missed match is on its `withdrew` line, and there the opponents are in alphabetical order.
- If a score breaks the format in several ways, the message is about its games score, or else its
  first wrong game, or else who took the last game.
- An unfinished group is refused. Every pair who stayed has to have met as often as the pair with
  the most results, even if one of that pair withdrew. So a double round robin is fine.
- A second `withdrew` line for a player is refused, and so is a file with no matches. A line with a
  colon is always a match, even if a name in it ends with `withdrew`.
- `3 / 0` is above every number, and level with `6 / 0`.
- A walkover is a retirement at `0-0`. A rule's condition can tell it from a match that was started.
- A figure's size has no limit, and every `let` is worked out, even if it's not used. So 30 `let`
  lines that each square the one above keep a run busy for over half a minute.
- The group is whoever the results name. A lost, repeated or misspelled line is only noticed if
  what's left isn't a round robin. A lost result of a player who withdrew is a missed match.
- Names are case-sensitive, so `ana` and `Ana` are two players. Extra spaces, and how an accent was
  typed, make no difference. A name can't hold `#`, `:`, the word `vs` or a control character.
- Alphabetical order ignores case and accents, so `Å` is listed with `A` in any language.
- Two names that differ only by invisible characters, such as a zero-width space, are refused. A
  byte order mark at the start of any line is ignored, so files can be joined.
- A line ends with LF or CR LF. Any other line break in the middle of a line, such as a lone CR, is
  refused, even in a comment.
- A number in a score or a match format is a whole number below a billion.
- Listed points have to agree with the games score, and a finished game can't be level.
- A retirement at `0-0` with no points listed has unknown points. `0-0 (0-0)` says none were played.
- A retirement's condition that's undefined, or needs points that aren't given, stops the run. So
  does `play out`, if by its format the match or the unfinished game was already over.
- A withdrawal's condition that's undefined, or needs points that aren't given, stops the run too.
  A withdrawal needs a rule even if no match was missed.
- An `on retirement` or `on withdrawal` line is refused below one of its kind with no conditions,
  since it could never apply.
- A `let` name has ASCII letters, digits and underscores. It can't be defined twice, or be a
  statistic, `among`, `and`, `else` or `when`.
- `else` binds more loosely than any other operator. Parentheses nest about 250 deep.
- A name isn't quoted even if it has a semicolon in it or is `nobody`. Only the ASCII comma gives a
  group's lists semicolons. A message about a pair has `and` between their names in any group.
