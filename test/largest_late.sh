#!/bin/sh
# Records a change late on round 1 of a finished piece of the most stitches and rounds that a
# pattern may have, so that every round and a weighing are counted afresh.
set -eu

cat > pattern.txt <<'END'
color . Moorit
color x Fawn
chart seeds
  x . . x x . .
  . x x . . . x
piece blanket
  cast on 10000
  knit seeds for 10000 rounds
END

"$PROGRAM" done blanket --through 10000 > /dev/null
"$PROGRAM" weigh Fawn 4 > /dev/null
"$PROGRAM" change blanket decrease 1 at end --round 1 |
  grep -qF 'blanket is finished: 10000 rounds, ending with 9999 stitches.'
"$PROGRAM" weigh Fawn 40 | grep -qF 'This corrects the weighing of 4 g.'

# Forgetting the change gives the weighing and its correction the count of the pattern's own rounds.
"$PROGRAM" unravel blanket 0 > /dev/null
"$PROGRAM" forget 1 > /dev/null
"$PROGRAM" done blanket --through 10000 > /dev/null
"$PROGRAM" weigh Fawn 41 | grep -qF 'This corrects the weighing of 40 g.'
