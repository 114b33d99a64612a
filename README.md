# Colorwork Place Keeper

`colorwork` keeps your place through repeating color charts and shaping, prints each round as runs
of colors, copies your changes from one sleeve to the other, and warns if a color will run short.

Build it with `stet release -o out/colorwork`, and put out/ on your PATH. A project is a folder with
a pattern.txt. Run the command there, or name the folder with `-C`. Your place is kept beside the
pattern, in progress.json. To try it, go to a copy of example/:

    $ colorwork weigh Fawn 2x25                  # two balls of 25 g
    $ colorwork next left-sleeve                 # print the round to knit
    $ colorwork done left-sleeve                 # record it, and print the one after
    $ colorwork done left-sleeve --through 24
    left-sleeve, round 25 of 94: oxo row 3
      M1 Fawn, k1 Fawn
      3 times: k2 Moorit, k2 Fawn, k1 Moorit, k2 Fawn, k2 Moorit, k3 Fawn
      k2 Moorit, k2 Fawn, k1 Moorit, k2 Fawn, k2 Moorit, k1 Fawn, M1 Fawn
      (49 stitches, from 47)
    $ colorwork weigh Fawn 22 25
    You have 47 g of Fawn in all.
    Warning: Fawn will be about 82.1 g short (47 g left, 129.1 g needed).
      Still to knit: body 56.1 g, left-sleeve 16.4 g, right-sleeve 19.4 g, yoke 37.2 g
    $ colorwork change left-sleeve add 9 rounds  # right-sleeve will do the same
    $ colorwork unravel left-sleeve 20           # round 20 is on the needles again
    $ colorwork status

`k3` is knit three, `M1` is make one, and `k2tog` is knit two together, leaning whichever way you
like. The exit code is 1 if a command or the pattern is refused, 2 for a wrong option or a file that
can't be read or saved, and 3 if the command was carried out but its output was lost.

## The pattern

    color . Moorit       # A symbol for the charts, and a name of one word.
    color x Fawn

    chart cross          # Drawn as it will look, so it's knitted from the bottom right.
      . x . .
      x x x .
      . x . .

    piece body
      cast on 88 + 88    # Two panels, with a marker between. Each starts the chart afresh.
      knit Moorit for 10 rounds
      knit cross for 60 rounds
      increase 8 evenly in each panel on round 11
      decrease 1 at start in panel 2 every round from round 68, 3 times

    piece left and right # Two pieces that are alike, and share their changes.
      cast on 41
      knit cross centered for 66 rounds
      knit cross centered     # Once through.
      increase 1 at both ends every 5 rounds from round 4, 12 times

- Colors and charts come before the lines that use them.
- `centered` puts the chart's middle stitch (the 3rd of 4 or of 5, from the right) above the
  middle stitch that the panel was cast on with, or that its last shaping `evenly` left. That stacks
  each band's motifs over the last, even if shaping at one end has since moved the panel's middle.
  Cast on 21 and decrease 10 at the start, and a centered chart has its middle on stitch 1 of the 11.
- Shaping goes `at start`, `at end`, `at both ends` or `evenly`. Its rounds count from the piece's
  cast-on, whatever charts they fall in, and instructions on the same round add up.
- Shaping `evenly` moves every stitch, so it's only allowed where a `knit` line begins, on a plain
  round, or on a chart's first row if that's all one color.
- You can edit the pattern as you go. An edit that would move your place is refused.

## Changes

`colorwork change PIECE …` departs from the pattern on the next round, or on `--round N`. Pieces that
are alike get it on the same round, whichever you knit first, unless you add `--only`.

| Words | What happens |
|-|-|
| `increase 1 at end`, `decrease 4 evenly` … | The round gets this as well as the pattern's shaping. |
| `skip shaping` | The pattern's shaping is left out of the round. |
| `add 5 rounds` | The chart in hand goes on for longer, and all that follows waits. |
| `skip 5 rounds` | Those rounds and their shaping are left out. The chart goes on from its next row. |
| `use Madder for Fawn` | One color stands in for another, until `use Fawn for Fawn`. |
| `note smaller needles` | The note is shown with the round. |

`colorwork changes` lists them, and says if a piece was knitted without one. They outlast
unraveling, so drop one that you regret with `colorwork forget NUMBER`.

## Yarn

Record the rounds that you've knitted, and then list the weight of **every** ball of a color:
`colorwork weigh Moorit 12.5 4x25`. Put balls that you've just bought after `--new`, as in
`--new 2x25`. Two weighings with some knitting between them give a rate, and from then on a color
that's short, or has under a tenth to spare, is shown with every round. `colorwork yarn` shows all
the colors, and `colorwork unweigh COLOR` takes back a mistyped weighing.

## What's proved, and what's tested

Proved:
- In each panel, a round that's worked out uses exactly the stitches that your place has, and leaves
  exactly those that it makes. Folding them into runs and repeats changes no stitch.
- On any row of a chart but the first, a stitch whose column was there in the round before is worked
  into the stitch in that column. Shaping at a panel's ends never shifts a row's colors, on any row.
- Recording a round adds just that round, and unraveling keeps just the rounds up to the one that
  you name. Neither touches another piece's rounds.
- Pieces that are alike are given the same changes on a round, unless one on that round is `--only`.
- A projection covers every piece in the pattern that has rounds left. If a color is still needed,
  and at the measured rate the knitting since its weighing and all that's left take more than was
  weighed, the projection says that it's short.

Only tested:
- Reading the pattern, finding the rounds that a piece has left, choosing each one's chart row and
  shaping, what each change does, and the printed words. These are compared with a separate model,
  through knitting, changes and unraveling.
- Counting the yarn in a round, measuring the rate, and showing the warning. A projection is an
  estimate, which is as good as your scale and as steady as your tension.
- A crash, a power cut or a second command at the same time leaves the old place or the new one.

Each command but `unravel` also checks, as it runs, that the pattern still leads to your place.
