#!/bin/sh
# Runs the commands on a piece of the most stitches and rounds that a pattern may have.
set -eu

cat > pattern.txt <<'END'
color . Moorit
color x Fawn
chart seeds
  x . . x x . .
  . x x . . . x
piece blanket
  cast on 10000
  knit seeds for 10000 rounds
  decrease 1 at both ends every 100 rounds from round 100, 100 times
END

"$PROGRAM" weigh Fawn 1000x1000 > /dev/null
"$PROGRAM" done blanket --through 9999 | grep -qF '(9800 stitches, from 9802)'
"$PROGRAM" weigh Fawn 1 | grep -qF 'Warning: Fawn will be about'
"$PROGRAM" unravel blanket 5000 | grep -qF 'round 5001 of 10000: seeds row 1'
"$PROGRAM" change blanket add 1 round --round 10001 > /dev/null
"$PROGRAM" change blanket skip 1 round | grep -qF 'Warning: change 1 now misses blanket'
