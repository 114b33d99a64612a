#!/bin/sh
# Joins a piece of the most stitches and rounds that a pattern may have, and then a long run of
# pieces that part and meet again, which has 2^40 paths from its first piece to its last.
set -eu

cat > pattern.txt <<'END'
color . Moorit
color x Fawn
chart seeds
  x . . x x . .
  . x x . . . x
piece blanket
  cast on 10000
  knit seeds for 10000 rounds
piece border
  join blanket holding 5 + 10
  knit seeds for 2 rounds
END

"$PROGRAM" change blanket skip 1 round | grep -qF 'will have it, for 9999 rounds'
"$PROGRAM" done blanket --through 9999 > /dev/null
"$PROGRAM" done border | grep -qF 'border, round 2 of 2: seeds row 1'
"$PROGRAM" unravel blanket 5000 2>&1 | grep -qF 'Unravel border to round 0'

rm progress.json
printf 'color x Fawn\npiece ring0\ncast on 9 + 9\nknit x\n' > pattern.txt
for n in $(seq 40); do
  printf 'piece front%s\njoin ring%s panel 1\nknit x\n' "$n" $((n - 1))
  printf 'piece back%s\njoin ring%s panel 2\nknit x\n' "$n" $((n - 1))
  printf 'piece ring%s\njoin front%s + back%s\nknit x\n' "$n" "$n" "$n"
done >> pattern.txt

"$PROGRAM" change ring0 increase 1 at end in panel 1 | grep -qF "ring40's last round from 18 to 19"
"$PROGRAM" status | grep -q 'ring40 .* waiting'
