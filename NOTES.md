# Notes

## Rules that must always hold
1. Every player is in the standings exactly once. Unless they're struck out, their place is one more
   than the number of ranked players above them.
2. A tie is split by the first criterion that tells any of its players apart, and those who are
   still level start again from the top of the chain. The criterion shown is the one that left the
   player alone, and players are shown as tied exactly when no criterion separates them.
3. A head-to-head figure counts the matches among just the players who are level at that moment. No
   figure in the standings counts a struck-out player's match.
4. Nobody gains or loses a place by rounding.
5. The order of the results, `withdrew` lines included, and of the two names in a match, never
   changes the standings or the lines below them.
6. A retirement or a withdrawal is counted only as the rules say. If they don't cover it, there are
   no standings, and the message points to its line. A retirement in a struck-out player's match
   needs no rule.
7. A format line refuses exactly the scores that couldn't have been played in that format, and never
   changes the standings of a group that passes it.
8. A missing result between two players who stayed is never excused. Every missed match is listed
   below the table, and no other is.
9. A plain `withdrew` line never adds a player to the group.
10. No more players qualify than the `qualify` line allows, and nobody who withdrew is among them.
    If a player qualifies, so does everyone who stayed and is placed above them or level with them.
11. The `qualify` line never changes anyone's place.

## Other rules that a user would notice
- Only one problem is reported, which is the first of these:
  1. A mistake in reading the rule file, and then one in reading the results. The last of those is
     the earliest withdrawal that's wrong about whether its player is in a match. Any result is a
     match here, even a retirement at `0-0`.
  2. The earliest score that doesn't fit the format line. The message is about its games score, or
     else its first wrong game, or else who took the last game.
  3. A group that isn't a round robin.
  4. The earliest withdrawal that can't be counted.
  5. The earliest retirement that can't be counted. A player's walkovers are on their `withdrew`
     line, in the alphabetical order of their opponents.
  6. A tie that can't be ranked.
- A file with no matches is refused. A line with a colon is always a match, even if a name in it
  ends with `withdrew`.
- Names are case-sensitive, so `ana` and `Ana` are two players. Extra spaces, and how an accent was
  typed, make no difference. A name can't hold `#`, `:`, the word `vs` or a control character. Two
  names that differ only by invisible characters, such as a zero-width space, are refused.
- Alphabetical order ignores case and accents, so `Å` is listed with `A` in any language.
- A name isn't quoted even if it has a semicolon in it or is `nobody`. Only the ASCII comma gives a
  group's lists semicolons. A message about a pair has `and` between their names in any group.
- A line ends with LF or CR LF. Any other line break in the middle of a line, such as a lone CR, is
  refused, even in a comment. A byte order mark at the start of any line is ignored, so files can be
  joined.
- A number in a score or a match format is a whole number below a billion.
- Listed points have to agree with the games score, and a finished game can't be level.
- A retirement at `0-0` with no points listed has unknown points. `0-0 (0-0)` says none were played.
- A retirement's or a withdrawal's condition that's undefined, or needs points that aren't given,
  stops the run. So does `play out`, if by its format the match or the unfinished game was already
  over.
- An `on retirement` or `on withdrawal` line is refused below one of its kind with no conditions,
  since it could never apply.
- A `let` name has ASCII letters, digits and underscores. It can't be defined twice, or be a
  statistic, `among`, `and`, `else` or `when`.
- `else` binds more loosely than any other operator. Parentheses nest about 250 deep.
- `3 / 0` is above every number, and level with `6 / 0`.
- A figure's size has no limit, and every `let` is worked out, even if it's not used. So 30 `let`
  lines that each square the one above keep a run busy for over half a minute.
