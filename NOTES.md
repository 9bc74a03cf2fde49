# Notes

## Open questions
SPEC.md is silent on these. Each has the answer that the program gives today.

- **May a group be ranked before it's finished?** No. Every pair has to have met, and equally
  often, so a double round robin is fine.
- **Should the results say who is in the group, and how often they meet?** They don't, so a lost,
  repeated or misspelled line is only noticed if what's left isn't a round robin. A file that's
  pasted in twice is ranked as a double round robin. A player with no lines at all is left out
  without warning, as is a seed written `#1 Ana vs Ben: 3-0` on every line, since that's a comment.
- **What is a ratio with nothing lost?** `3 / 0` is infinite: above every number, and level with
  `6 / 0`. `0 / 0` is undefined. If it's undefined for all the tied players, they stay level. If it's
  undefined for only some, the program stops, and the rules have to say what it's worth.
- **Is a walkover a retirement?** It's written as one, at `0-0 (0-0)`. A rule's condition can tell
  it from a match that was started.
- **Should scores be checked against the sport's format?** Only `play out` checks, and only that the
  match and its last game weren't over. So under `keep the score`, `Ana vs Ben: 3-0, Ana retired` is
  a loss for Ana, and a game that was mistyped as `111-7` counts in full.
- **Should a figure's size be limited?** It isn't, and every `let` is worked out, even if it's not
  used. So 30 `let` lines that each square the one above keep a run busy for over half a minute.

## Rules that must always hold
1. Every player is in the standings exactly once, and their place is one more than the number of
   players above them.
2. A tie is split by the first criterion that tells any of its players apart, and those who are
   still level start again from the top of the chain. The criterion shown is the one that left the
   player alone.
3. A head-to-head figure counts the matches among just the players who are level at that moment.
4. Players are shown as tied exactly when no criterion separates them.
5. The order of the results, and of the two names in a match, never changes the standings.
6. A retirement is counted only as the rules say. If they don't cover it, there are no standings,
   and the message points to the match.
7. Nobody gains or loses a place by rounding.

## Other rules that a user would notice
- Names are case-sensitive, so `ana` and `Ana` are two players. Extra spaces, and how an accent was
  typed, make no difference. A name can't hold `#`, `:`, the word `vs` or a control character.
- Alphabetical order ignores case and accents, so `Å` is listed with `A` in any language.
- Two names that differ only by invisible characters, such as a zero-width space, are refused. A
  byte order mark at the start of any line is ignored, so files can be joined.
- A line ends with LF or CR LF. Any other line break in the middle of a line, such as a lone CR, is
  refused, even in a comment.
- A number in a score or a match format is a whole number below a billion.
- Listed points have to agree with the games score, and a finished game can't be level.
- A retirement at `0-0` with no points listed has unknown points. `0-0 (0-0)` says none were played.
- A retirement's condition that's undefined, or needs points that aren't given, stops the run. So
  does `play out`, if by its format the match or the unfinished game was already over.
- An `on retirement` line below one with no conditions is refused, since it could never apply.
- A `let` name has ASCII letters, digits and underscores. It can't be defined twice, or be a
  statistic, `among`, `and`, `else` or `when`.
- `else` binds more loosely than any other operator. Parentheses nest about 250 deep.
