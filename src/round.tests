import ./pattern_file

const charts = """
  color . Moorit
  color x Fawn
  chart cross
    . . x .
    . x x x
    . . x .
  chart dots
    x . .
    . . .
  piece sample

  """

// Returns each round's colors as they're knitted, with a bar between panels.
fn knit(instructions: Str, changes: [(Int, Str)] = []) -> List<Text> {
  pattern = pattern_file.parse(charts + instructions)
  plan = pattern.pieces[0].plan
  :cast_on(counts) = plan.beginning else panic("the sample is cast on")
  var place = cast_on(counts), rounds = List<Text>()
  loop {
    due = changes.filter(change => change.0 == rounds.size + 1)
    alterations = due.map(change => alteration.parse(change.1, pattern, plan))
    round = work_out(plan, place, alterations) else break
    panels = round.stitches.map(panel => panel.map(stitch => "{stitch.color}").join(""))
    rounds.push(panels.join("|"))
    place = round.place
  }

  rounds
}

test "a chart repeats until its band ends, and the next starts at its first row" {
  expect knit("cast on 6\nknit cross for 4 rounds\nknit dots\nknit Fawn")
    == [".x...x", "xxx.xx", ".x...x", ".x...x", "......", "..x..x", "xxxxxx"]
}

test "motifs stay aligned while shaping runs on a rhythm of its own" {
  rounds = knit("""
    cast on 7
    knit cross for 6 rounds
    increase 1 at both ends every 2 rounds from round 2, 2 times
    decrease 2 at start on round 6
    """)
  expect rounds.map(round => round.size) == [7, 9, 9, 11, 11, 9]
  expect "  {rounds[0]}" == "  .x...x."
  expect " {rounds[1]}" == " .xxx.xxx."
  expect " {rounds[2]}" == " ..x...x.."
  expect rounds[3] == "...x...x..."
  expect rounds[4] == "x.xxx.xxx.x"
  expect "  {rounds[5]}" == "  .x...x..."
}

test "a centered chart stands above the middle of the cast-on, or of the last even shaping" {
  tapered = "cast on 21\nknit . for 11 rounds\nknit cross centered\n"
    + "decrease 1 at start every round from round 1, 10 times\n"

  // The middle of the cross's four stitches is the one after its x.
  expect knit(tapered)[11] == "...x...x..."
  expect knit(tapered + "decrease 1 at start on round 11")[11] == "..x...x..."
  expect knit(tapered + "increase 2 at end on round 11")[11] == "...x...x...x."
  expect knit(tapered + "increase 2 evenly on round 11")[11] == ".x...x...x..."
}

test "each panel has its own columns and shaping" {
  expect knit("cast on 5 + 6\nknit cross\ndecrease 1 at start in panel 2 on round 2")
    == [".x...|.x...x", "xxx.x|xx.xx", ".x...|x...x"]
}

test "shaping evenly is allowed only between motifs" {
  round = each(1..=9)
  text = "cast on 12\nknit cross for 4 rounds\nknit dots for 3 rounds\nknit x for 2 rounds\n"
    + "decrease 2 evenly on round {round}"
  if [1, 5, 7, 8, 9].has(round) {
    expect knit(text).last()?.size == 10
  } else {
    expect knit(text) fails Refusal { .. }
  }
}

test "a panel can't be decreased away" {
  expect knit(
    "cast on 9 + 2\nknit x\ndecrease 1 at both ends in each panel on round 1"
  ) fails Refusal { message: "the shaping would leave no stitches in panel 2" }
}

const sleeve =
  "cast on 4\nknit cross for 2 rounds\nknit x for 2 rounds\nincrease 1 at end on round 3"

test "added rounds carry on with the chart in hand, and put off the shaping" {
  expect knit(sleeve) == [".x..", "xxx.", "xxxxx", "xxxxx"]
  round = each(1..=3)
  expect knit(sleeve, [(round, "add 1 round"), (round, "add 1 round")])
    == [".x..", "xxx.", ".x..", ".x..", "xxxxx", "xxxxx"]
  expect knit(sleeve, [(5, "add 1 round")]) == [".x..", "xxx.", "xxxxx", "xxxxx", "xxxxx"]
}

test "skipped rounds take their shaping with them, but no row of a motif" {
  expect knit(sleeve, [(2, "skip 2 rounds")]) == [".x..", "xxxx"]
  expect knit(sleeve, [(2, "skip 3 rounds")]) == [".x.."]
  expect knit(sleeve, [(1, "add 3 rounds"), (2, "skip 2 rounds")]).size == 5
  expect knit("cast on 4\nknit cross for 5 rounds", [(2, "skip 2 rounds")])
    == [".x..", "xxx.", ".x.."]
  expect knit("cast on 4\nknit x\nknit cross", [(2, "skip 1 round")]) == ["xxxx", ".x..", "xxx."]
}

test "shaping can be added to a round, or left out of it" {
  expect knit(sleeve, [(3, "skip shaping"), (4, "increase 1 at end")])
    == [".x..", "xxx.", "xxxx", "xxxxx"]
  expect knit(sleeve, [(2, "increase 1 at start")]) == [".x..", ".xxx.", "xxxxxx", "xxxxxx"]
  expect knit(sleeve, [(2, "increase 2 evenly")]) fails Refusal { .. }
}

test "a color stands in for another until it's changed back" {
  changes = [(2, "use . for x"), (2, "use x for ."), (4, "use x for x")]
  expect knit(sleeve, changes) == [".x..", "...x", ".....", "xxxxx"]
}
