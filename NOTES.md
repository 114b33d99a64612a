# Notes

## Rules that must always hold
1. Each round that I'm given uses exactly the stitches that the round before left on my needles. At a
   join, each stitch of a joined panel is either worked in round 1 or held, exactly once.
2. Neither shaping nor joining shifts a motif. Unless its panel is shaped `evenly`, a stitch stays in
   the chart column of the stitch below it, even if that one is in a source.
3. Unraveling to a round puts me exactly where I was after that round, with the same counts.
4. My second sleeve gets each change that I share with it once, on the same round as the first.
   Splitting the two takes no change from either, and recording one late on each doesn't double it.
5. A shortage warning counts every unfinished piece, including those that I haven't begun.
6. My place is never lost or quietly moved, by a crash, a refused command or an edit to the pattern.
   No change alters how many rounds any piece has done.
7. Correcting a weighing gives the same projections as weighing rightly the first time. The limit is
   that if rule 10 left some of a weighing's rounds with their old counts, weighing again at the same
   round may not be taken as a correction.
8. No `change` or `forget` makes another change miss without telling me.
9. No piece has a round knitted while one of its sources is unfinished.
10. A change that's recorded late leaves its piece with the same rounds and counts as if I'd recorded
    it just before knitting that round. The limit is that a weighing keeps its old counts for any of
    its rounds that are unraveled when I record the change, even if I then knit them again.
11. A late change never alters a weighing from before its round was last knitted. Recording a new
    one, unraveling and forgetting it leaves every weighing as it was.

## Other rules
Patterns and edits:
- So that a mistyped number can't fill the memory, a count in a pattern or a change is at most
  10,000, as are a panel's stitches and a piece's planned rounds. A weighing is at most 1,000 kg,
  and has up to two decimal places.
- Every chart keeps to the columns of the cast-on, or of the last even shaping.
- Several decreases at one end of a panel are worked as one, such as k3tog.
- A pattern or a change is refused if any round still to come can't be knitted, in any piece. That
  includes a join that would hold the whole of a panel, as its source will end with its changes.
  Unraveling, listing changes and forgetting one still work then, since they're how it's mended.
- A pattern is refused if it has lost the piece that a change was made on, or a panel or either color
  that a change needs on a round to come. Undoing the edit or forgetting the change mends it.
- These edits move the place: renaming a piece or a chart that's been knitted, giving a knitted plain
  round another color or symbol, and turning a begun piece's `cast on` into a `join` with other columns.
- An edit may rename a color, or recolor a chart's knitted rows. Those rounds keep their saved counts.

Joins:
- A joined piece whose rounds are all skipped needs no yarn, but as a source it's unfinished while
  it's waiting.
- A skip or a shortened pattern can end a source just where it's unraveled to. Under a joined piece
  that's begun, that's allowed only if the joined piece's round 1 still fits.
- There's no warning when a join cuts off a chart other than its first `knit` line's, or when a change
  skips the whole of that line.

Changes:
- A piece that a change wasn't recorded for, such as one that's renamed, added or made like another,
  shares it only while it's like a piece that it was recorded for, and never if it's `--only`. A lost
  piece that a change was only copied to is taken to be dropped. A change in an older progress.json
  was recorded for one piece alone.
- A change is refused if a piece couldn't be finished after unraveling back past it, or if a piece
  that's joined from that one then couldn't. That's tried for each piece that the change is for, one
  at a time. So unraveling a source can leave a joined piece to be mended, and then says so.
- A change can't be forgotten while any piece has it knitted. A skip that ends a piece is in none of
  its rounds, so forgetting it reopens the piece.
- A change's round is the piece's own, as printed. The pattern's shaping moves with the rounds that
  are added or skipped before it.
- Rounds that are added and skipped on the same round cancel out, and added rounds that are still to
  come are the first to be skipped. A chart that's reached by skipping starts at its first row.
- Skips on one round count as one, which hasn't missed while it takes off any round at all.
- A new change that misses a like piece says so in its own lines, and gets no warning as well. If
  `unravel` or an edit makes a change miss, only `changes` shows it.
- A `skip shaping` is listed as having none to skip even where the round was knitted without it.
- Late shaping is refused if a round that it recounts was knitted with a `use` whose color has left the
  pattern.
- When a late change is matched with one that its piece was knitted without, shaping `in each panel` is
  the same as shaping that names no panel, even if only one of the two pieces has several.

Yarn:
- A float takes a quarter of a stitch's yarn, and each color in a round is carried all the way round.
  Casting on and off aren't counted.
- Once they're corrected, two weighings count toward a rate only if more of the color was knitted and
  its weight didn't rise. A color with no rate of its own goes by the other colors' weighings alone.
- Yarn that's needed is rounded up to a tenth of a gram for each piece, and what's left is rounded down.
- A weighing isn't recounted if the rounds that it had now hold more yarn than it counted in all. An
  older weighing doesn't list its rounds, so all the knitting since is taken to be in the piece that's
  changed.
- A `forget` is refused if it would leave a weighing with less than nothing knitted, because another
  late change took off yarn that this one added. That one has to be forgotten first.
