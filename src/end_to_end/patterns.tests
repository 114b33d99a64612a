// The patterns that the end-to-end tests knit.

// A body of two panels, and two sleeves.
pub const sweater = """
  color . Moorit
  color x Fawn

  chart cross
    . . x .
    . x x x
    . . x .

  piece body
    cast on 20 + 20
    knit Moorit for 2 rounds
    knit cross for 3 rounds
    decrease 1 at both ends in each panel on round 4

  piece left and right
    cast on 16
    knit cross for 6 rounds
    knit Fawn for 2 rounds
    increase 1 at both ends every 3 rounds from round 2, 2 times
  """

// Two plain pieces that are alike, whose yarn is easy to count.
pub const cuffs = """
  color . Moorit
  color x Fawn

  piece left and right
    cast on 20
    knit Fawn for 10 rounds
  """

pub const shaped_cuffs = cuffs + "\nincrease 1 at both ends on round 6"

// Moorit is knitted plain, and Fawn only in a chart.
pub const checked_hat = """
  color . Moorit
  color x Fawn
  chart check
    x .
  piece hat
    cast on 20
    knit Moorit for 2 rounds
    knit check for 8 rounds
  """

// Two pieces that are alike, with a centered chart and shaping on a rhythm of its own.
pub const trees = """
  color . Moorit
  color x Fawn
  chart tree
    . x . .
    x x x .
    . x . x
  piece left and right
    cast on 9
    knit tree centered for 8 rounds
    increase 1 at both ends every 3 rounds from round 2, 3 times
  """

// A piece to put after `trees`, with few stitches to spare.
pub const crown = """
  piece hat
    cast on 11
    knit tree centered for 6 rounds
    decrease 1 at both ends every round from round 2, 4 times
  """

// A body and two sleeves, joined into a yoke.
pub const yoked = """
  color . Moorit
  color x Fawn
  chart tree
    . . . .
    . x . .
    x x x .
    . x . x
  piece body
    cast on 11 + 11
    knit tree centered for 5 rounds
    decrease 1 at start in panel 2 on round 3
  piece left and right
    cast on 7
    knit tree centered for 5 rounds
    increase 1 at both ends on round 2
  piece yoke
    join body panel 1 holding 2 + left holding 1 and 2 + body panel 2 + right holding 3 + 3
    knit tree centered for 4 rounds
    decrease 1 at both ends in each panel on round 2
  """

// The yoke is a source in its turn.
pub const collared =
  yoked + "\npiece collar\njoin yoke panel 2 holding 0 and 1\nknit Fawn for 2 rounds"

pub const example: Str = embed "../../example/pattern.txt"
