# Colorwork Place Keeper

`colorwork` is a command for knitters who work stranded colorwork in the round, as in a Shetland
sweater. It keeps your place through repeating charts and shaping, and prints each round as runs of
colors. It also copies your changes from one sleeve to the other, joins the pieces into a yoke, and
warns you if a color will run short.

## Getting started

Build it with `stet release -o out/colorwork`, and put out/ on your PATH. A project is a folder with
a pattern.txt. Run the command there, or name the folder with `-C`. Your place is kept beside the
pattern, in progress.json.

To try it, make a copy of example/, which is a child's sweater, and go into that folder. Weigh a color
before you begin, here two balls of 25 g, and ask for a piece's `next` round:

    $ colorwork weigh Fawn 2x25
    You have 50 g of Fawn in all.
    Fawn: 50 g when weighed. Knit some, and weigh it again.
    $ colorwork next left-sleeve
    left-sleeve, round 1 of 94: rib row 1
      First cast on 40, and join.
      10 times: k2 Moorit, k2 Fawn
      (40 stitches)

When you've knitted that round, `done` records it and prints the one after. You can record several at
once:

    $ colorwork done left-sleeve
    left-sleeve, round 2 of 94: rib row 1
      10 times: k2 Moorit, k2 Fawn
      (40 stitches)
    $ colorwork done left-sleeve --through 24
    left-sleeve, round 25 of 94: oxo row 3
      M1 Fawn, k1 Fawn
      3 times: k2 Moorit, k2 Fawn, k1 Moorit, k2 Fawn, k2 Moorit, k3 Fawn
      k2 Moorit, k2 Fawn, k1 Moorit, k2 Fawn, k2 Moorit, k1 Fawn, M1 Fawn
      (49 stitches, from 47)

`k3` is knit three, `M1` is make one, and `k2tog` is knit two together, leaning whichever way you like.

Weigh the balls again now and then, to learn whether they'll last. If you go wrong, `unravel` puts an
earlier round back on your needles. `status` shows where every piece stands.

    $ colorwork weigh Fawn 22 25
    You have 47 g of Fawn in all.
    Warning: Fawn will be about 82.1 g short (47 g left, 129.1 g needed).
      Still to knit: body 56.1 g, left-sleeve 16.4 g, right-sleeve 19.4 g, yoke 37.2 g
    $ colorwork unravel left-sleeve 20
    Unraveled left-sleeve to round 20.
    left-sleeve, round 21 of 94: peerie row 3
      23 times: k1 Moorit, k1 Madder
      k1 Moorit
      (47 stitches)
    Warning: Fawn will be about 82.2 g short (47.1 g left, 129.3 g needed).
      Still to knit: body 56.1 g, left-sleeve 16.6 g, right-sleeve 19.4 g, yoke 37.2 g
    $ colorwork status
    Piece         Rounds done  Stitches now  Next
    body              0 of 85             -  rib row 1
    left-sleeve      20 of 94            47  peerie row 3
    right-sleeve      0 of 94             -  rib row 1
    yoke              0 of 54             -  waiting
    Warning: Fawn will be about 82.2 g short (47.1 g left, 129.3 g needed).
      Still to knit: body 56.1 g, left-sleeve 16.6 g, right-sleeve 19.4 g, yoke 37.2 g

`colorwork --help` lists all the commands. The exit code is 1 if a command or the pattern is refused, 2
for a wrong option or a file that can't be read or saved, and 3 if the command was carried out but its
output was lost.

## The pattern

pattern.txt lists the colors, the charts and the pieces. This one shows most of what it can say:

    color . Moorit       # A symbol for the charts, and a name of one word.
    color x Fawn

    chart cross          # Drawn as it will look, so it's knitted from the bottom right.
      . x . .
      x x x .
      . x . .

    piece body
      cast on 88 + 88    # Two panels, with a marker between. Each starts the chart afresh.
      knit Moorit for 10 rounds
      knit cross for 60 rounds
      increase 8 evenly in each panel on round 11
      decrease 1 at start in panel 2 every round from round 68, 3 times

    piece left and right # Two pieces that are alike, and share their changes.
      cast on 41
      knit cross centered for 66 rounds
      knit cross centered     # Once through.
      increase 1 at both ends every 5 rounds from round 4, 12 times

- Colors and charts come before the lines that use them.
- `centered` puts the chart's middle stitch (the 3rd of 4 or of 5, from the right) above the
  middle stitch that the panel was cast on with, or that its last shaping `evenly` left. That stacks
  each band's motifs over the last, even if shaping at one end has since moved the panel's middle.
  Cast on 21 and decrease 10 at the start, and a centered chart has its middle on stitch 1 of the 11.
- Shaping goes `at start`, `at end`, `at both ends` or `evenly`. Its rounds count from the piece's
  cast-on, whatever charts they fall in, and instructions on the same round add up.
- Shaping `evenly` moves every stitch, so it's only allowed where a `knit` line begins, on a plain
  round, or on a chart's first row if that's all one color.
- You can edit the pattern as you go. An edit that would move your place is refused. Inserting a chart
  row is allowed and keeps your row number, so if it goes below your place, you're given the row that
  you just knitted again. It's refused only if a knitted round would come to have another row number,
  as it would once you've knitted into the chart's second repeat.

## Joins

A piece may begin with `join` in place of `cast on`:

    piece yoke
      join body panel 1 holding 5 + left holding 4 and 5 + 8
      knit cross centered for 30 rounds

Each term makes one panel. A number casts on new stitches. Any other term takes a panel from a piece
above, its *source*, as that will really end, with your changes. `holding 4 and 5` leaves out its first
4 and last 5 stitches. Either may be 0, and `holding 5` means 5 and 5. `panel` is optional if the source
has only one. A join needs a source, which may be joined itself. It can't take a panel that's already
taken, hold a whole panel, or be for pieces that are alike.

- Joined stitches keep their chart columns and their panel's middle. A source's `use` doesn't carry over.
- The first `knit` line starts at row 1, unless every source ends partway through that chart, on the
  same row, centered or not as that line is. Then it carries on from the next row, which can't be
  shaped `evenly`. Otherwise, until the piece is begun, `status` and `change` warn of each source that
  ends partway through it: `Warning: yoke will cut off left's cross after row 2.`
- The piece is *waiting* until every source is finished, and `done` is refused. Meanwhile it takes
  changes, and counts in the projections at the size that it will have.
- A change to a source is refused if a joined piece then couldn't be knitted. If it alters the stitches
  that one ends with, it says so.
- Once the piece is begun, an `unravel`, `change`, `forget` or edit that would leave a source unfinished
  is refused, and so is a late change to a source if the piece's round 1 would no longer fit. Unravel
  the joined piece to round 0 first, which undoes the join.

## Changes

A *change* departs from the pattern, as `colorwork change left-sleeve add 9 rounds` does. It's made on
the next round, or on `--round N`. Pieces that are alike get it on the same round, whichever you knit
first, unless you add `--only`. A change stays with each piece that it was recorded for, by name, even
if you later give each its own `piece` block. Changes that you make after that go to their own piece
alone.

| Words | What happens |
|-|-|
| `increase 1 at end`, `decrease 4 evenly` … | The round gets this as well as the pattern's shaping. |
| `skip shaping` | The pattern's shaping is left out of the round. |
| `add 5 rounds` | The chart in hand goes on for longer, and all that follows waits. |
| `skip 5 rounds` | Those rounds and their shaping are left out. The chart goes on from its next row. |
| `use Madder for Fawn` | One color stands in for another, until `use Fawn for Fawn`. |
| `note smaller needles` | The note is shown with the round. |

`increase`, `decrease`, `skip shaping` and `note` can be recorded *late*, on a round that's knitted,
even in a finished piece. It means that you really knitted that round that way. If you left out the
increase on round 20, run `colorwork change left-sleeve skip shaping --round 20`.

The piece keeps its number of rounds done, and its stitches and yarn are counted afresh from there, in
the weighings since as well (see Yarn). Those rounds keep the other changes that they were knitted with,
and gain no others. A late note alters no count. A like piece that has knitted that round is left as it is.
The change is refused if the shaping doesn't fit that round, if there's none to skip, or if a later round
then couldn't be worked.

Late shaping is also refused if you've redrawn a chart so that its round, or a later one that's knitted,
would have other counts of its colors. Restore the chart, record the change and redraw it again, or else
unravel. A late note is still taken. A redrawing that keeps each round's counts isn't noticed, so the
recount then goes by the new chart.

If you made the same slip on both sleeves, record it on each. A late change with the same round and words,
as `changes` prints them, as one that the piece "was knitted without" is no new change, even with
`--only`. The piece gets that one, or the earliest of several. Other words for the same stitches make a
new change, and so does typing a change again on a piece that has it, or after an `--only` on the other.

`colorwork changes` lists your changes, and says if a piece was knitted without one. They outlast
unraveling, so drop one that you regret with `colorwork forget NUMBER`.

A change keeps its round number if rounds are added or skipped before it. It *misses* a piece that
ends before that round, or that has nothing there for a `skip shaping` to skip, and `changes` says so.
A skip that takes off a piece's last rounds hasn't missed. A `change` or `forget` that makes another
change miss is carried out, with a line for each piece:

    Warning: change 1 now misses left-sleeve (round 95: add 9 rounds).

## Yarn

Record the rounds that you've knitted, and then list the weight of **every** ball of a color:
`colorwork weigh Moorit 12.5 4x25`. Put balls that you've just bought last, after `--new`, as in
`12.5 --new 25 26`, or `0 --new 2x25` if the old ones are used up. Two weighings with some knitting
between them give a rate, and from then on a color that's short, or has under a tenth to spare, is
shown with every round. With no rate yet, a color is short only if it weighed nothing. `colorwork yarn`
shows all the colors.

To correct a weighing, up or down, weigh again with just as much of that color knitted. However many
come in a row, every rate goes by the last total, and the `--new` balls of them all still count as
new. So yarn that you give away counts as used, and balls that you list after `--new` twice count
twice. `colorwork unweigh COLOR` takes back only the latest weighing, so the one before stands again.

Late shaping *recounts* how much had been knitted at each weighing that was made after its round.
- It leaves a weighing alone if that round has been unraveled since. Every `unravel` is taken as real,
  even a slip that you put right with `done`. If you unraveled the round and knitted it again with an
  older `colorwork`, that isn't known, and the weighing is recounted.
- If only later rounds were unraveled, those that you've knitted again are recounted as they are now.
  The rest keep their old counts (see Limits).
- `forget` takes off each weighing just what that change added to it, and a correction of such a
  weighing stays one. Any other weighing that you made after recording the change keeps its count, so
  `unweigh` it if the change was a slip. A recount that an older `colorwork` saved isn't undone.

While a weighed color's symbol is missing from the pattern, `status`, `next`, `done`, `change`,
`weigh` and `yarn` are refused, and `unravel` prints no round. Put the symbol back. If the color is to
be dropped or given another symbol, `unweigh` it until it has no weighing left.

The same goes for a symbol that's in a knitted round, until you put it back or unravel those rounds. Any
other refusal of the edit comes first.

## Limits

Each of these can mislead you, and none is refused.

- **A late change while later rounds are unraveled** leaves a weighing of those rounds with its old
  counts, so weighing again can give a wild rate. Record them as `done`, record the change, and `unravel`
  them again. If it's too late for that, `unweigh` the color back through that weighing, and weigh afresh.
- **Rounds that you add after a skip has ended a piece** can be lost, if the skip was of more rounds than
  the piece now has left. `forget` both changes, skip just the rounds that are left, and add them again.
- **A chart that's one stitch wide and named `plain`** starts again at a join, with no warning. Give it
  another name before you knit it.
- **Swapping two colors' symbols** swaps their weighings too, and so can hide a shortage. Once a color is
  weighed or knitted, keep its symbol, and give that to no other. If you've swapped them, swap them back.
- **Deleting a chart row below your place** keeps your row number, so you pass over a row. Unravel to
  before that row first, or leave the row in.
- **Making two pieces alike again, when each had the same change,** gives both of them that change twice.
  Look at `changes`, and `forget` one of the two before you knit its round.
- **A mistyped `--new`** isn't put right by weighing again, though that prints "This corrects". `unweigh`
  the color back through the slip, and then weigh again.
- **A weighing that's too high** "doesn't count toward the rate", but the next weighing is measured from
  it, and shows a wild shortage. Weigh again before you knit on, or later `unweigh` back through it.
- **Throwing unraveled yarn away** spoils the rate, since that yarn is taken to be used again. Weigh the
  color just before you unravel, and again without that yarn before you knit on.
- **A progress.json that's a broken link** looks like a project that isn't begun, and `done` may start
  again from round 1. If `status` shows nothing knitted, mend the link before you record anything.

## What's proved, and what's only tested

What's *proved* has been shown by a computer to hold for every possible pattern and history. The proofs
begin once your files have been read, and are about commands that are carried out.

- **Stitches.** The round that `next`, `done` or `change` gives you uses exactly the stitches on your
  needles, and `done` records that same round. At a join, the stitches that you work and those that you
  hold add up to those of the source's last knitted round.
- **Motifs.** Each stitch has its chart's color, or the yarn that you use for it. Unless a panel is shaped
  `evenly`, its stitches stay in their chart columns, through shaping and through a join.
- **Your place.** Knitting on and then unraveling gives back the same place, counts and next round. Only
  `done` and `unravel` alter how many rounds a piece has done, and only for the piece that you name.
- **The second sleeve.** A new change is recorded for both sleeves, unless it's `--only`, and stays with
  both if you split them. Until any `--only` change, each round of the second has the same place, changes
  and number of stitches in each color as the first had.†
- **Late changes.** Late shaping gives a piece the same rounds and counts as if you'd recorded it in
  time.† A weighing from before its round was last knitted keeps its count, unless an older `colorwork`
  recorded that round. A new late change never has the round and words of one that its piece was knitted
  without.
- **Yarn.** If a weighed color that you still need will run short at its rate, `status`, `next`, `done`,
  `change` and `yarn` warn you, counting every unfinished piece, begun or not. A slip and its correction
  give the same rate as one weighing with the last total and the new balls of both. All this trusts the
  record of how much had been knitted at each weighing, whose recounts are only tested.

† These two hold only while a piece's knitted rounds are just what today's pattern and changes give. They
leave out a joined piece, one that was knitted without one of its changes, one with a late note or a
redrawn chart, and a progress.json that you've edited by hand.

Some rules are *checked as a command runs*, and it's proved that the command is refused if they fail.
Every command but `unravel` checks that the pattern still leads to your place, and that no begun piece has
an unfinished source. `status`, `next`, `done`, `change`, `weigh` and `yarn` check that no weighed or
knitted symbol is missing. Late shaping checks that a redrawn chart wouldn't alter a knitted round's counts.

Everything else is *only tested*, on examples and against a separate model of a sweater. That includes:
- reading your pattern, your changes and your weights, and accepting a fair command;
- how many stitches the shaping adds or removes, where a chart is centered, and which row a join starts on;
- putting a round into words, the printed grams, and what `unravel` and `weigh` print;
- finding the changes that miss a piece, and that forgetting a late change leaves no trace;
- that a refused command saves nothing, and that a crash, a power cut or two commands at once leave you
  the old place or the new one.

A projection is still an estimate, which is as good as your scale and as steady as your tension.
