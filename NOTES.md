# Notes

## Open questions
- Should a late change also recount a weighing's later rounds while they're unraveled? Weigh at round 30,
  unravel to 28, record an increase late on round 20, knit to 30 and weigh again. That should be a
  correction (rules 7 and 13), but gives a wild rate (bug 4 in REVIEWS.md). The ticket says that such a
  weighing "recounts as today", so README.md gives this as a limit.

## Rules that must always hold
1. Each round that I'm given uses exactly the stitches that the round before left on my needles.
2. Shaping never shifts a motif: a stitch stays in the chart column of the stitch below it.
3. Unraveling to a round puts me exactly where I was after that round, with the same counts.
4. My second sleeve gets the changes that I made to the first, on the same rounds.
5. A shortage warning counts every unfinished piece, including those that I haven't begun.
6. My place is never lost or quietly moved, by a crash, a refused command or an edit to the pattern.
7. Correcting a weighing gives the same projections as weighing rightly the first time.
8. Splitting like pieces takes no recorded change from either.
9. No `change` or `forget` makes another change miss without telling me.
10. Each stitch of a joined panel is either worked in round 1 or held, exactly once.
11. Joining never shifts a motif: unless it's shaped `evenly`, a stitch stays in the column that it
    had in its source.
12. No piece has a round knitted while one of its sources is unfinished.
13. A change that's recorded late leaves its piece with the same rounds and counts as if I'd recorded
    it just before knitting that round.
14. No change alters how many rounds any piece has done.
15. Recording a new late change, unraveling and forgetting it leaves every weighing as it was.
16. A late change never alters a weighing from before its round was last knitted.
17. Recording a shared change late on each like piece gives it to each once.

## Other rules
- A pattern covers knitting in the round.
- Whether a join holds a whole panel goes by the source with its changes, so it counts as a round to
  come that can't be knitted.
- A joined piece whose rounds are all skipped needs no yarn, but as a source it's unfinished while
  it's waiting.
- A skip or a shortened pattern can end a source just where it's unraveled to. Under a joined piece
  that's begun, that's allowed only if the joined piece's round 1 still fits.
- There's no warning when a join cuts off a chart other than its first `knit` line's, or when a change
  skips the whole of that line.
- Turning a begun piece's `cast on` into a `join` moves the place, unless its columns stay the same.
- So that a mistyped number can't fill the memory, a count in a pattern or a change is at most
  10,000, as are a panel's stitches and a piece's planned rounds. A weighing is at most 1,000 kg,
  and has up to two decimal places.
- Colors are saved by symbol and can be renamed. Pieces and charts are saved by name, so renaming
  one that's been knitted is an edit that moves the place.
- A pattern is refused if it has lost the piece that a change was made on, or a panel or either color
  that a change needs on a round to come. Undoing the edit or forgetting the change mends it.
- A lost piece that a change was only copied to is taken to be dropped. A piece that's renamed or added
  after a change has it only while it's like one that the change was recorded for.
- An edit may recolor a chart's rows that are already knitted. Those rounds keep their saved counts.
  A `knit` line that names a color is known by that color, so giving one of its knitted rounds another
  color, or another symbol, is an edit that moves the place.
- A pattern or a change is refused if any round still to come can't be knitted, in any piece.
  Unraveling, listing changes and forgetting one still work then, since they're how it's mended.
- A piece that's made like another, or joined to it again, shares all of that one's changes that
  aren't `--only`, for as long as they're alike.
- A change is also refused if a piece couldn't be finished after unraveling back past it, or if a
  piece that's joined from that one then couldn't. That's tried for each piece that the change is for,
  one at a time. So unraveling a source can leave a joined piece to be mended, and then says so.
- Only `increase`, `decrease`, `skip shaping` and `note` can be recorded late, on a round that's knitted.
  A late note alters no count. The others are refused if a round that they recount was knitted with a
  `use` whose color has left the pattern.
- When a late change is matched with one that its piece was knitted without, shaping `in each panel` is
  the same as shaping that names no panel, even if only one of the two pieces has several.
- A change can't be forgotten while any piece has it knitted, even if it was recorded late.
  A skip that ends a piece is in none of its rounds, so forgetting it reopens the piece.
- A change's round is the piece's own, as printed, and doesn't move if rounds are added or skipped
  before it. The pattern's shaping does move.
- A new change that misses a like piece says so in its own lines, and gets no warning as well.
- If `unravel` or an edit makes a change miss, only `changes` shows it.
- Skips on one round count as one, which hasn't missed while it takes off any round at all.
- A `skip shaping` is listed as having none to skip even where the round was knitted without it.
- Rounds that are added and skipped on the same round cancel out, and added rounds that are still to
  come are the first to be skipped. A chart that's reached by skipping starts at its first row.
- Every chart keeps to the columns of the cast-on, or of the last even shaping. A centered one has
  its middle above the middle stitch of that round, leaving out any shaping at its ends, and not of
  the stitches that the panel has now.
- Several decreases at one end of a panel are worked as one, such as k3tog.
- Unraveled yarn is used again. If it's thrown away, the next weighing puts the stock right.
- A float takes a quarter of a stitch's yarn, and each color in a round is carried all the way round.
  Casting on and off aren't counted.
- Once they're corrected, two weighings count toward a rate only if more of the color was knitted and
  its weight didn't rise. A color with no rate of its own goes by the other colors' weighings alone.
- A weighing isn't recounted if the rounds that it had now hold more yarn than it counted in all. An
  older weighing doesn't list its rounds, so all the knitting since is taken to be in the piece that's
  changed.
- A `forget` is refused if it would leave a weighing with less than nothing knitted, because another
  late change took off yarn that this one added. That one has to be forgotten first.
- Yarn that's needed is rounded up to a tenth of a gram for each piece, and what's left is rounded down.
