#!/bin/sh
# Runs groups that are far larger than real ones through the built program, $PROGRAM.
set -eu

# Prints a group in which each player beats all those with a higher number.
ladder() {
  awk -v n="$1" 'BEGIN {
    for (i = 1; i <= n; i++) for (j = 1; j < i; j++) print "P" i " vs P" j ": 0-1"
  }'
}

# Checks that place N went to player PN, for all N up to $1.
expect_ladder_order() {
  awk -v n="$1" 'NR > 1 && ($1 != NR - 1 || $2 != "P" $1) { bad = 1 } END { exit bad || NR != n + 1 }' out
}

# Half a million matches.
ladder 1000 > results
echo 'rank by highest matches_won' > rules
"$PROGRAM" rules results > out
expect_ladder_order 1000

# The same, with the points of every game checked against a format.
sed 's/0-1$/2-3 (11-9, 9-11, 14-12, 0-11, 10-12)/' results > with_points
echo 'matches are to 3 games of 11 points, win by 2' >> rules
"$PROGRAM" rules with_points > out
expect_ladder_order 1000

# The last 500 players withdraw, after meeting only the first 250. The rules strike them all out, or
# count 125,000 walkovers.
awk 'substr($1, 2) + 0 <= 500 || substr($3, 2) + 0 <= 250' results > fewer
awk 'BEGIN { for (i = 501; i <= 1000; i++) print "P" i " withdrew" }' >> fewer

# Either way, the table is followed by the 249,750 pairs who didn't meet.
echo > missed
awk 'BEGIN {
  for (i = 251; i <= 1000; i++) for (j = 251; j <= 1000; j++)
    if ((i > 500 || j > 500) && ("P" i) < ("P" j)) print "Missed: P" i " vs P" j
}' | LC_ALL=C sort >> missed

cat > rules <<'END'
rank by highest matches_won
on retirement: award 1-0
on withdrawal when 2 * retirements > matches_played: strike out
END
"$PROGRAM" rules fewer > all
test "$(grep -c '^- .*(withdrew) *struck out$' all)" = 500
tail -n +1002 all | cmp - missed
head -n 1001 all | grep -v 'struck out$' > out
expect_ladder_order 500

sed 's/strike out/walkovers/' rules > lenient
"$PROGRAM" lenient fewer > all
test "$(grep -c '^501= .*(withdrew) *tied' all)" = 500
tail -n +1002 all | cmp - missed
head -n 1001 all | grep -v '(withdrew)' > out
expect_ladder_order 500

# The draw has room for more than the 500 who stayed, so they all qualify, and nobody else does.
echo 'qualify the top 999999999' >> lenient
"$PROGRAM" lenient fewer > out
{ cat all; echo; echo "Qualified: $(seq -f 'P%g' -s ', ' 500)"; } | cmp - out

# The most restarts there can be: this criterion only ever picks out the one unbeaten player.
ladder 300 > results
echo 'rank by highest 0 / matches_lost else 1 among tied' > rules
"$PROGRAM" rules results > out
expect_ladder_order 300
