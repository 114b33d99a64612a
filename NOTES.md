# Notes

## Open questions
- SPEC.md gives no format for charts or shaping, so README.md defines one. It covers knitting in
  the round. A yoke is a piece of its own, and nothing ties its stitch count to the pieces it joins.
- Should unraveling also undo the deliberate changes in those rounds? Here they stay recorded, since
  most unraveling mends a slip. A change that's no longer wanted is forgotten separately.
- Is unraveled yarn used again? Here it is. If it's thrown away, the next weighing corrects the stock.

## Rules that must always hold
1. Each round that I'm given uses exactly the stitches that the round before left on my needles.
2. Shaping never shifts a motif: a stitch stays in the chart column of the stitch below it.
3. Unraveling to a round puts me exactly where I was after that round, with the same counts.
4. My second sleeve gets the changes that I made to the first, on the same rounds.
5. A shortage warning counts every unfinished piece, including those that I haven't begun.
6. My place is never lost or quietly moved, by a crash, a refused command or an edit to the pattern.
