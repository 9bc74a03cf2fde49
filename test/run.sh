#!/bin/sh
# Tests the output and exit codes of the built program, $PROGRAM. It runs in an empty folder.
set -eu

# Runs a command, saves what it prints in the files out and err, and checks its exit code.
expect_exit() {
  expected_code=$1
  shift
  code=0
  "$@" > out 2> err || code=$?
  if [ "$code" != "$expected_code" ]; then
    echo "$*: expected exit code $expected_code, but got $code: $(cat err)"
    exit 1
  fi
}

expect_text() {
  grep -qF -- "$2" "$1" || { echo "expected '$2' in $1, but got: $(cat "$1")"; exit 1; }
}

examples=$(dirname "$0")/../examples

# The first group in README.md.
cat > expected <<'END'
Place  Player  Settled by                      Figure  Tie
1      Ana     highest matches_won among tied  3       everyone
2      Cy      lowest games_lost among tied    3       Ben, Cy, Dee
3      Dee     highest matches_won among tied  1       Ben, Dee
4      Ben     highest matches_won among tied  0       Ben, Dee
END
expect_exit 0 "$PROGRAM" "$examples/club.rules" "$examples/club.results"
diff expected out

# The same group, with README.md's tie for the last places in the draw.
cat > expected <<'END'
Place  Player  Settled by                         Figure  Tie
1      Ana     highest matches_won                3       everyone
2=     Ben     tied: no criterion separates them          Ben, Cy, Dee
2=     Cy      tied: no criterion separates them          Ben, Cy, Dee
2=     Dee     tied: no criterion separates them          Ben, Cy, Dee

Qualified: Ana
Tied for 2 open places: Ben, Cy, Dee
END
expect_exit 0 "$PROGRAM" "$examples/wins_only.rules" "$examples/club.results"
diff expected out

# The table tennis group in README.md.
cp "$examples/table_tennis.rules" rules
cp "$examples/group_a.results" results
cat > expected <<'END'
Place  Player  Settled by                       Figure         Tie
1      Ana     highest match_points among tied  8              everyone
2      Dee     highest match_points among tied  2              Ben, Dee
3      Ben     highest match_points among tied  1              Ben, Dee
4      Cy      highest point_ratio among tied   23/25 (0.920)  Ben, Cy, Dee
5      Eli     highest match_points among tied  3              everyone
END
expect_exit 0 "$PROGRAM" rules results
diff expected out

grep -v '^on retirement' rules > strict
expect_exit 1 "$PROGRAM" strict results
expect_text err 'results:11: Eli retired, and no rule says how to count this match'
test ! -s out

sed 's/(11-8,/(111-8,/' results > mistyped
expect_exit 1 "$PROGRAM" rules mistyped
expect_text err 'mistyped:7: game 1 (111-8) would have ended before that score'
test ! -s out

# The group with withdrawals in README.md.
cp "$examples/group_b.results" withdrawals
cat > expected <<'END'
Place  Player          Settled by                       Figure  Tie
1      Ana             highest match_points among tied  6       everyone
2      Dee             highest match_points among tied  5       everyone
3      Cy (withdrew)   highest match_points among tied  2       Ben, Cy
4      Ben             highest match_points among tied  1       Ben, Cy
-      Eli (withdrew)  struck out

Missed: Ben vs Eli
Missed: Cy vs Dee
Missed: Cy vs Eli
Missed: Dee vs Eli
END
expect_exit 0 "$PROGRAM" rules withdrawals
diff expected out

# The same group with README.md's qualify line.
{ cat rules; echo 'qualify the top 3'; } > knockout
printf '\nQualified: Ana, Dee, Ben\n' >> expected
expect_exit 0 "$PROGRAM" knockout withdrawals
diff expected out

expect_exit 2 "$PROGRAM" rules missing
expect_text err 'no such file or folder'

# Standings that couldn't be written aren't reported as a success.
if [ -w /dev/full ]; then
  expect_exit 3 sh -c '"$PROGRAM" rules results > /dev/full'
  expect_text err 'the output is incomplete'
fi

expect_exit 0 "$PROGRAM" --help
expect_text out usage
