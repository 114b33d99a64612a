# A child's Shetland sweater, knitted in the round.

color . Moorit
color x Fawn
color o Madder

chart rib
  x x . .

chart peerie
  . . o .
  . o . o
  . . o .
  . . . .

chart oxo
  . . . . . . . . . . . .
  x . . . . x . . . . x x
  x x . . x x x . . x x .
  . x x . x . x . x x . .
  . . . x x . x x . . . x
  . x x . x . x . x x . .
  x x . . x x x . . x x .
  x . . . . x . . . . x x
  . . . . . . . . . . . .

# The two panels are the front and the back.
piece body
  cast on 88 + 88
  knit rib for 14 rounds
  knit peerie for 8 rounds
  knit oxo centered for 63 rounds
  increase 9 evenly in each panel on round 15
  decrease 1 at both ends in each panel every 12 rounds from round 30, 3 times

piece left-sleeve and right-sleeve
  cast on 40
  knit rib for 14 rounds
  knit peerie for 8 rounds
  knit oxo centered for 72 rounds
  increase 5 evenly on round 15
  increase 1 at both ends every 5 rounds from round 20, 14 times

# The body and sleeves, less the stitches that are held for the underarms. Each panel ends at a
# raglan line.
piece yoke
  join body panel 1 holding 5 + left-sleeve holding 5 + body panel 2 holding 5 + right-sleeve holding 5
  knit oxo centered for 45 rounds
  knit Moorit
  knit rib for 8 rounds
  decrease 1 at both ends in each panel every 2 rounds from round 2, 22 times
  decrease 5 evenly in panel 1 on round 46
  decrease 5 evenly in panel 3 on round 46
  decrease 3 evenly in panel 2 on round 46
  decrease 3 evenly in panel 4 on round 46
