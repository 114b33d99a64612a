import ./pattern_file

const charts = """
  color . Moorit
  color x Fawn
  chart cross
    . . x .
    . x x x
    . . x .
  chart dots
    x . .
    . . .
  piece sample

  """

// Returns each round's colors as they're knitted, with a bar between panels.
fn knit(instructions: Str) -> List<Text> {
  plan = pattern_file.parse(charts + instructions).pieces[0].plan
  var place = cast_on(plan), rounds = List<Text>()
  while next_round(plan, place) is some(round) {
    panels = round.stitches.map(panel => panel.map(stitch => "{stitch.color}").join(""))
    rounds.push(panels.join("|"))
    place = round.place
  }

  rounds
}

test "a chart repeats until its band ends, and the next starts at its first row" {
  expect knit("cast on 6\nknit cross for 4 rounds\nknit dots\nknit Fawn")
    == [".x...x", "xxx.xx", ".x...x", ".x...x", "......", "..x..x", "xxxxxx"]
}

test "motifs stay aligned while shaping runs on a rhythm of its own" {
  rounds = knit("""
    cast on 7
    knit cross for 6 rounds
    increase 1 at both ends every 2 rounds from round 2, 2 times
    decrease 2 at start on round 6
    """)
  expect rounds.map(round => round.size) == [7, 9, 9, 11, 11, 9]
  expect "  {rounds[0]}" == "  .x...x."
  expect " {rounds[1]}" == " .xxx.xxx."
  expect " {rounds[2]}" == " ..x...x.."
  expect rounds[3] == "...x...x..."
  expect rounds[4] == "x.xxx.xxx.x"
  expect "  {rounds[5]}" == "  .x...x..."
}

test "each panel has its own columns and shaping" {
  expect knit("cast on 5 + 6\nknit cross\ndecrease 1 at start in panel 2 on round 2")
    == [".x...|.x...x", "xxx.x|xx.xx", ".x...|x...x"]
}

test "shaping evenly is allowed only between motifs" {
  round = each(1..=9)
  text = "cast on 12\nknit cross for 4 rounds\nknit dots for 3 rounds\nknit x for 2 rounds\n"
    + "decrease 2 evenly on round {round}"
  if [1, 5, 7, 8, 9].has(round) {
    expect knit(text).last()?.size == 10
  } else {
    expect knit(text) fails Refusal { .. }
  }
}

test "a panel can't be decreased away" {
  expect knit(
    "cast on 9 + 2\nknit x\ndecrease 1 at both ends in each panel on round 1"
  ) fails Refusal { message: "the shaping would leave no stitches in panel 2" }
}
