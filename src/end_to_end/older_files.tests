// A progress.json that an older build saved, which lacks some of today's fields.
import server/scenarios { write_file }
import ../main { output_of, run_all, with_pattern, yarn_after }
import ./patterns { cuffs, shaped_cuffs, trees }

// Each round, change and weighing is JSON that's spelled out below, so that it can't follow a
// change to today's format.
pub data OlderFile {
  pieces: List<(Text, List<Text>)> = [],
  changes: List<Text> = [],
  weighings: List<Text> = [],
}

pub fn OlderFile.write(self) {
  pieces = @pieces.map(((name, rounds)) => "\"{name}\":[{rounds.join(",")}]").join(",")
  contents = """
    \{"pieces":\{{pieces}},"changes":[{@changes.join(",")}],"weighings":[{@weighings.join(",")}]}
    """
  write_file("progress.json", contents)
}

// It has no stamp.
fn older_round(number: Int, chart_row: Str, panel: Str, colors: Str) -> Text {
  """
    \{"place":\{"pattern_round":{number},"extra_rounds":0,"yarns":[],
    "chart_row":\{{chart_row}},"panels":[\{{panel}}]},"colors":[{colors}],"changes":[]}
    """
}

// It's made on the left piece, and doesn't name those that it's copied to.
fn older_change(number: Int, round: Int, alteration: Str) -> Text {
  """
    \{"number":{number},"piece":"left","round":{round},"alteration":{alteration},"is_copied":true}
    """
}

// It's of Fawn, and has no stamp or recounts. The oldest don't list the rounds done either.
fn older_weighing(grams: Int, lengths: Int, left_rounds: Int? = none) -> Text {
  weight = """
    "color":"x","grams":{grams},"new_grams":0,"lengths_knitted":{lengths}
    """
  done = left_rounds else return "\{{weight}}"
  """
    \{{weight},"rounds_done":[\{"piece":"left","rounds":{done}},\{"piece":"right","rounds":0}]}
    """
}

// Two changes to `shaped_cuffs`.
pub fn older_changes() -> OlderFile {
  OlderFile {
    changes: [older_change(1, 11, `{"add_rounds":3}`), older_change(2, 6, `"skip_shaping"`)],
  }
}

// These many rounds of `cuffs`, with 50 g of Fawn weighed before them and `grams` after.
fn older_cuffs(rounds_done: [(Str, Size)], grams: Int) -> OlderFile {
  row = `"chart":"plain","number":1,"width":1,"is_centered":false`
  panel = `"stitches":20,"first_column":0,"middle_column":10`
  colors = `{"color":"x","stitches":20}`
  pieces = rounds_done.map(((name, count)) => {
    (copy name, List.filled_by(count, at => older_round(at + 1, row, panel, colors)))
  })

  lengths = 80 * rounds_done.sum(piece => piece.1)
  OlderFile { pieces, weighings: [older_weighing(50, 0), older_weighing(grams, lengths)] }
}

// Six rounds of the left piece of `trees`, with Fawn weighed before and after.
pub fn older_trees() -> OlderFile {
  var rounds = List<Text>()
  for at, (fawn, moorit) in [(5, 4), (9, 2), (3, 8), (5, 6), (9, 4), (3, 10)] {
    row = """
      "chart":"tree","number":{at % 3 + 1},"width":4,"is_centered":true
      """
    panel = """
      "stitches":{fawn + moorit},"first_column":{-(at + 2) / 3},"middle_column":4
      """
    colors = """
      \{"color":"x","stitches":{fawn}},\{"color":".","stitches":{moorit}}
      """
    rounds.push(older_round(at + 1, row, panel, colors))
  }

  weighings = [older_weighing(28, 0, left_rounds: 0), older_weighing(18, 170, left_rounds: 6)]
  OlderFile { pieces: [("left", rounds)], weighings }
}

test "a change in an older file still goes to like pieces" with scenarios {
  with_pattern(shaped_cuffs, () => {
    older_changes().write()
    expect output_of("done right --through 13")
      == "right is finished: 13 rounds, ending with 20 stitches."
  })
}

test "an older weighing is recounted as if only the changed piece had been knitted since"
    with scenarios {
  with_pattern(cuffs, () => {
    change = "change left increase 10 at end --round 2 --only"
    weighed_after = each(1..=4)
    in_time = yarn_after([
      change,
      "weigh Fawn 50",
      "done right",
      "done left --through {weighed_after}",
      "weigh Fawn 40",
      "done left --through 5",
    ])

    older_cuffs([("right", 1), ("left", weighed_after)], 40).write()
    knit = "done left --through 5"
    run_all(if each(true, false) { [change, knit] } else { [knit, change] })
    expect output_of("yarn") == in_time
  })
}

test "an older slip stays corrected through a late change" with scenarios {
  with_pattern(cuffs, () => {
    older_cuffs([("left", 2)], 4).write()
    run_all(["weigh Fawn 40", "done right", "change left increase 10 at end --round 2 --only"])
    expect output_of("yarn").contains("(36 g left, 84 g needed)")
  })
}

test "an older file's weighing is recounted, restored, and then left alone" with scenarios {
  with_pattern(trees, () => {
    older_trees().write()
    expect output_of("change left increase 8 at end --round 3") == """
      Change 1 on left, round 3: increase 8 at end
        left has it.
        right will have it, for 8 rounds in all, ending with 23 stitches.
        This takes left's last round from 15 to 23 stitches.
      left, round 7 of 8: tree row 1
        10 times: k1 Fawn, k1 Moorit
        k1 Fawn
        (21 stitches)
      Warning: Fawn will be about 2.6 g short (18 g left, 20.6 g needed).
        Still to knit: left 5.3 g, right 15.3 g
      """
    expect output_of("unravel left 2") == """
      Unraveled left to round 2.
      left, round 3 of 8: tree row 3
        Change 1: increase 8 at end
        k1 Moorit, k1 Fawn, k3 Moorit, k1 Fawn, k3 Moorit, k1 Fawn, k1 Moorit,
        M2 Moorit, M1 Fawn, M3 Moorit, M1 Fawn, M1 Moorit
        (19 stitches, from 11)
      Warning: Fawn will be about 2.7 g short (25.4 g left, 28.1 g needed).
        Still to knit: left 12.8 g, right 15.3 g
      """
    expect output_of("forget 1") == "Forgot change 1."
    expect output_of("done left --through 6") == """
      left, round 7 of 8: tree row 1
        6 times: k1 Fawn, k1 Moorit
        k1 Fawn
        (13 stitches)
      Warning: Fawn will be about 1.8 g short (18 g left, 19.8 g needed).
        Still to knit: left 4.9 g, right 14.9 g
      """
    expect output_of("change left increase 4 at end --round 3") == """
      Change 1 on left, round 3: increase 4 at end
        left has it.
        right will have it, for 8 rounds in all, ending with 19 stitches.
        This takes left's last round from 15 to 19 stitches.
      left, round 7 of 8: tree row 1
        8 times: k1 Fawn, k1 Moorit
        k1 Fawn
        (17 stitches)
      Warning: Fawn will be about 8.8 g short (15.8 g left, 24.6 g needed).
        Still to knit: left 6.2 g, right 18.4 g
      """
  })
}
