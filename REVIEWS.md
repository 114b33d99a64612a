# Reviews

## 2027-01-07, at 90d3ed0

I tried late changes against weighings, unraveling, `forget`, edits, like pieces and joins. I also
tried rounds at each edge, odd notes and weights, CRLF, 24 commands at once, and a progress.json that's
cut short, empty or behind a link. With three pieces of the largest size, a late change took 8 to 11 s.

About 76,000 random commands on 600 random patterns with joins gave no panic, no refusal that saved,
and no printed round whose runs didn't add up. Half of the runs had no unraveling or `forget`. Replayed
with each late change (all `--only`) made in time, those gave the same rounds, weighings and projections.

### Bugs
The first three each hide a real shortage. Each starts in a fresh copy of example/.

**1. A late change that's been forgotten still counts in the yarn.**

    weigh Fawn 160
    done body --through 60
    weigh Fawn 110          # 12 g short (110 g left, 122 g needed)
    change body increase 40 evenly in each panel --round 15    # a slip
    unravel body 14         # as `forget 1` says to
    forget 1
    done body --through 60
    yarn

- Right: 12 g short again. The rounds and weights are as they were, and no change is recorded. The
  ticket makes a late change "like any other" for `unravel` and `forget`.
- Got: "Fawn: enough (121.3 g left, 94.5 g needed)", which is more than the scale showed. Weighing
  again doesn't mend it: `weigh Fawn 110` says "enough (110 g left, 94.5 g needed)".

**2. A late change alters a weighing that was made before its round was knitted.** The body is too
tight, so it's knitted again, wider:

    weigh Fawn 185
    done body --through 60
    weigh Fawn 135
    unravel body 14
    done body --through 60
    change body increase 24 evenly in each panel --round 15
    yarn

- Right: "about 14.9 g short (126.3 g left, 141.2 g needed)", as when the `change` comes before the
  second `done` (rule 13). The 50 g went into the narrow body, and README.md recounts only "weighings
  since".
- Got: "Fawn: enough (135 g left, 120.2 g needed)". NOTES.md says that a weighing knows its rounds by
  number, but not that this can hide a shortage.

**3. Late shaping recolors knitted rounds, if their chart has since been redrawn.**

    weigh Madder 7
    done left-sleeve --through 24
    weigh Madder 6
    # Swap . and o in the chart peerie, for the pieces to come. Madder is now 5.4 g short.
    change left-sleeve increase 1 at end --round 10
    yarn

- Right: "about 5.1 g short (6 g left, 11.1 g needed)", as when the `change` comes before `done`
  (rule 13). One more stitch can't halve the yarn that's needed.
- Got: "Madder: enough (6 g left, 5.2 g needed)". The true counts are overwritten without a word.
  NOTES.md describes this, but the ticket's "must hold" makes no exception for it.

**4. A late change while a piece is unraveled turns a correction into a wild rate.**

    done left-sleeve --through 30
    weigh Fawn 200
    unravel left-sleeve 28
    change left-sleeve increase 1 at end --round 20
    done left-sleeve --through 30
    weigh Fawn 199.9

- Right: "This corrects the weighing of 200 g", and no rate yet, as when the `change` comes first.
  Both weighings are of the same knitting (rules 7 and 13).
- Got: "Fawn will be about 1077.3 g short (199.9 g left, 1277.2 g needed)".

**5. A join restarts a one-stitch chart that's named `plain`.** This is minor. With this pattern, run
`done p --through 3` and `next y`:

    color . A
    color x B
    chart plain
      x
      .
    piece p
      cast on 4
      knit plain for 3 rounds
    piece y
      join p
      knit plain

- Right: row 2, `k4 B`, since the source ends partway through the chart. That's what it gives if the
  chart is named `stripe`.
- Got: `k4 A`, and `status` doesn't warn that the chart is cut off.

### For the owner to decide
These follow a ticket, README.md or NOTES.md, but could hurt a knitter. I saw each one.

- **The same slip on both sleeves.** Knit both to round 30, and record `increase 1 at end --round 22`
  on each. They match, but each "was knitted without it. To match, unravel …". Doing so gives that sleeve
  the increase twice. There's no way to say that the second was knitted with the first's change.
- **A true late change can be refused.** Take `piece l and r`, with `cast on 20`, 12 rounds and
  `decrease 1 at both ends every round from round 4, 9 times`, and finish both.
  `change l decrease 1 at end --round 2` is recorded. The same for r, even with `--only`, is refused:
  "r, round 12: the shaping would leave no stitches". That's so only if r were unraveled, which the
  message doesn't say and the ticket doesn't list.
- **A slip in a sleeve can't be recorded under a begun yoke,** without unraveling the yoke in the
  program. This is NOTES.md's first open question.
- **A late change that's typed twice is taken twice,** even `skip shaping`, and can be forgotten only by
  unraveling. For an `increase` or a `decrease`, that's the way into bug 1.
- **A weighing from an older progress.json can be recounted wrongly.** Weigh 150 g of Fawn, knit the body
  to round 60, weigh 100 g and finish both sleeves. Then bug 2's change gives 49.7 g short, where
  weighings that list their rounds give 20.2 g.
- **A mistyped `--new` isn't corrected by weighing again,** though it prints "This corrects". After 100 g
  of Fawn and 30 rounds of the body, `90 --new 500` and then `90 --new 50` give "2911 g short".
- **An edit can drop a change without a warning.** After `change left-sleeve add 9 rounds --round 30`,
  split the sleeves and rename the right one: it has 94 rounds against 103. Likewise `status` says
  nothing when a shortened sleeve ends before a change's round.
- **Late shaping is refused** if a later knitted round had a `use` whose color has left the pattern.

One more is in none of those pages: if progress.json is a link whose target is missing, `status` shows a
project that's not begun. If the target's folder is there, `done` starts again from round 1.

## 2027-01-07, a second look, at 9a96107

The code is as it was above, so those five bugs stand. I looked elsewhere: at edits to symbols, charts
and like pieces, skips that meet, odd symbols, encodings and options, links, another program's
progress.json, one saved by the build at 1ea2753, lost output, and commands that are killed as they run.
Commands took under a second with 400 pieces, a chart 10,000 wide, or a progress.json of 100 MB.

I also wrote a separate model, and ran 70 random steps on each of 600 patterns with joins of joins. The
steps were `done`, `unravel`, `forget`, `weigh` and every kind of change. It agreed on the colors and the
stitches used in 13,682 printed rounds, and on the grams in 41,881 projections. It made no edits, took
back all weighings after a late change, and didn't judge why an `unravel`, `forget` or change other than
a note was refused. It nets skips against added rounds as NOTES.md does, so it shares bug 7.

### Bugs
Each starts in a fresh copy of example/, and neither needs a late change.

**6. After a color is given a new symbol, unraveling hides a shortage.**

    done body --through 60
    # Change Fawn's symbol from x to f, in its color line and in the charts.
    weigh Fawn 110
    unravel body 40
    done body --through 70
    weigh Fawn 100

- Right: "about 21.3 g short (100 g left, 121.3 g needed)", as without the edit. The knitting and the
  weights are the same, unraveled yarn is used again (NOTES.md), and README.md lets a color with no
  weighing have another symbol.
- Got: "Fawn: enough (100 g left, 42.8 g needed)", and no warning from `status`.
- Rule 7 fails too. Knit back only to round 60, and `weigh Fawn 109` should correct the 110 g. It says
  "enough (109 g left, 7.3 g needed)".

**7. A piece that a skip has ended can lose rounds that are then added to it.** This is minor, since
the output shows the total.

    change body skip 9 rounds --round 77    # the last repeat
    change body skip 4 rounds --round 5     # a shorter rib
    done body --through 76                  # body is finished
    change body add 3 rounds

- Right: 79 rounds, with round 77 printed. The body has 76, and README.md says that the chart in hand
  goes on for longer. Only five rounds were left for the first skip to take off.
- Got: exit code 0 and a recorded change, but "body ends before that round, with 76 rounds", and `done`
  is refused. `add 9 rounds` in its place says "will have it", and adds five.
- One skip is enough. After round 76, `skip 9 rounds`, and edit the body's 63 rounds of oxo to 54 to
  match. Then `add 5 rounds` adds none.
- NOTES.md says that rounds added and skipped on one round cancel out. I count this as a bug because
  here they're canceled by skipped rounds that the piece doesn't have.

### For the owner to decide
I saw each of these, and none is in the list above.

- **Swapping two colors' symbols swaps their weighings,** without a word. Weigh 200 g of Fawn and 2 g of
  Madder, knit left-sleeve to round 24, and weigh 197 g and 1 g. Madder is 4.3 g short. Swap x and o
  throughout, and it's "Madder: enough (197 g left, 5.9 g needed)". Colors are saved by symbol.
- **Deleting a chart row below your place passes over a row.** Knit the body to round 26, and delete oxo's
  row 2. You're given the old row 6, and never row 5, with no warning. The owner allowed inserting a
  row, and README.md describes only that.
- **Throwing away unraveled yarn spoils the rate.** Knit the body to round 30, weigh 200 g of Fawn,
  unravel to 14, knit to 33 with fresh yarn and weigh 190 g: "1295.3 g short". NOTES.md says only that
  the next weighing puts the stock right.
- **A weighing that "doesn't count toward the rate" counts toward the next one.** Weigh 200 g of Fawn, a
  mistyped 1790 g at the body's round 30, and 155 g at round 60: "7688.3 g short". The message suggests
  that the slip can be left.
- **Making two pieces alike again doubles a change that each had.** Split the sleeves, give each
  `add 9 rounds --round 30`, and put them back in one block. Both go from 103 rounds to 112, unannounced.
- **Shaping that's written into the pattern after a skip can vanish.** After
  `change body skip 9 rounds --round 32`, add an increase `on round 38`. It's never given, since the
  pattern's round 38 is skipped, though a round 38 is printed.
- **Adding rounds after a skip to the end may not give the chart in hand.** After the yoke's round 45,
  `skip 9 rounds` and `add 3 rounds` give rib, and not oxo, without the neck's decreases.
- **A pattern.txt that links to a file outside the project is refused** when you run the command in that
  project, as two sweaters from one pattern might. So is saving through such a progress.json. Nothing is
  lost, but the message tells the knitter to edit package.stet.
