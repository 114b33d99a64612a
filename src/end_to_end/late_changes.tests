// Changes that are recorded on a round that's knitted. recounts.tests has what they do to
// weighings.
import server/scenarios { read_file, write_file }
import ../main {
  finish_sources, output_of, refusal_of, run_all, undo_join, with_pattern, yarn_after,
}
import ./older_files { older_trees }
import ./patterns { checked_hat, collared, crown, cuffs, example, trees, yoked }

test "a change can be recorded on a round that's knitted, and is then like any other"
    with scenarios {
  with_pattern(trees, () => {
    _ = output_of("done left --through 6")
    expect output_of("change left skip shaping --round 5") == """
      Change 1 on left, round 5: skip shaping
        left has it.
        right will have it, for 8 rounds in all, ending with 13 stitches.
        This takes left's last round from 15 to 13 stitches.
      left, round 7 of 8: tree row 1
        5 times: k1 Moorit, k1 Fawn
        k1 Moorit
        (11 stitches)
      """
    expect refusal_of("forget 1") == "change 1 is knitted into left. Unravel left to round 4 first"
    expect output_of("unravel left 4") == """
      Unraveled left to round 4.
      left, round 5 of 8: tree row 2
        Change 1: skip shaping
        k3 Fawn, k1 Moorit, k3 Fawn, k1 Moorit, k3 Fawn
        (11 stitches)
      """
    expect output_of("forget 1") == "Forgot change 1."
  })
}

test "a late change saves the same as one that's made in time" with scenarios {
  with_pattern(trees, () => {
    (words, round) = each(
      ("increase 3 evenly", 1),
      ("skip shaping", 2),
      ("decrease 2 at start", 4),
      ("note smaller needles", 3),
      ("increase 1 at both ends", 7),
    )
    change = "change left {words} --round {round}"
    knit = "done left --through {each(7, 9)}"
    run_all(["change left add 1 round --round 4", "change left use Fawn for Moorit --round 6"])
    start = read_file("progress.json") else panic("the file is there")
    run_all([change, knit])
    in_time = read_file("progress.json")
    write_file("progress.json", start)
    run_all([knit, change])
    expect read_file("progress.json") == in_time
  })
}

test "a late change is refused if it doesn't fit its round, or leaves one that can't be worked"
    with scenarios {
  with_pattern("{trees}\n{crown}", () => {
    _ = output_of("done hat --through {each(3, 6)}")
    expect refusal_of("change hat decrease 3 at start --round 3")
      == "hat, round 5: the shaping would leave no stitches"
    expect refusal_of("change hat decrease 9 at end --round 2")
      == "hat, round 2: the shaping would leave no stitches"
    expect refusal_of("change hat increase 2 evenly --round 2")
      .starts_with("hat, round 2: shaping evenly would break the motifs")
    expect refusal_of("change hat skip shaping --round 1")
      == "hat has no shaping to skip on round 1"
    expect refusal_of("change hat skip shaping --round 6")
      == "hat has no shaping to skip on round 6"
  })
}

test "rounds and yarns can't be changed late" with scenarios {
  with_pattern("{trees}\n{crown}", () => {
    change = each(
      "add 2 rounds --round 3",
      "skip 1 round --round 3",
      "use Fawn for Moorit --round 3",
      "note x --round 0",
      "skip shaping --round=-1",
    )
    _ = output_of("done hat --through 3")
    expect refusal_of("change hat {change}") == "hat has rounds 4 to 6 left to knit"
    _ = output_of("done hat --through 6")
    expect refusal_of("change hat {change}") == "hat is finished"
  })
}

test "a late change leaves a like piece as it was knitted, and brings no other change with it"
    with scenarios {
  with_pattern(trees, () => {
    run_all(["done left --through 8", "done right --through 6"])
    expect output_of("change left decrease 1 at start --round 3") == """
      Change 1 on left, round 3: decrease 1 at start
        left has it.
        right was knitted without it. To match, unravel right to round 2.
        This takes left's last round from 15 to 14 stitches.
      left is finished: 8 rounds, ending with 14 stitches.
      """
    expect output_of("change right increase 2 at end --round 2 --only") == """
      Change 2 on right, round 2: increase 2 at end
        right has it.
        This takes right's last round from 15 to 17 stitches.
      right, round 7 of 8: tree row 1
        7 times: k1 Fawn, k1 Moorit
        k1 Fawn
        (15 stitches)
      """
  })
}

test "the same slip on both sleeves is one change" with scenarios {
  with_pattern(example, () => {
    run_all([
      "done left-sleeve --through 40",
      "done right-sleeve --through 40",
      "change left-sleeve increase 1 at end --round 27",
      "change right-sleeve increase 1 at end --round 27",
    ])

    expect output_of("changes") == """
      Change 1 on left-sleeve, round 27: increase 1 at end
        left-sleeve has it.
        right-sleeve has it.
      """
    printed = output_of("status")
    expect printed.count(" 56 ") == 2
    run_all(["unravel right-sleeve 26", "done right-sleeve --through 40"])
    expect output_of("status") == printed
  })
}

test "a piece gets the change that it was knitted without, however that's worded" with scenarios {
  with_pattern(trees, () => {
    run_all(["done left --through 6", "done right --through 6"])
    _ = output_of("change left increase 2 at end --round 3")
    words = each("increase 2 at end", "increase 2 at end --only", "increase 2 at end in each panel")
    expect output_of("change right {words} --round 3") == """
      Change 1 on left, round 3: increase 2 at end
        left has it.
        right has it.
        This takes right's last round from 15 to 17 stitches.
      right, round 7 of 8: tree row 1
        7 times: k1 Fawn, k1 Moorit
        k1 Fawn
        (15 stitches)
      """
  })
}

test "a piece gets the earliest change that it lacks, and after those a new one" with scenarios {
  with_pattern(cuffs, () => {
    change = "increase 1 at end --round 2"
    run_all(["done right --through 4", "change left {change}", "change left {change}"])
    for words in ["increase 1 at end --round 3", "increase 1 at end in panel 1 --round 2"] {
      expect output_of("change right {words}").lines()[0].contains(" on right, ")
    }

    for heading in ["Change 1 on left", "Change 2 on left", "Change 5 on right"] {
      expect output_of("change right {change}").starts_with(heading)
    }
  })
}

test "a change that a piece lacks is refused if that piece can't take it now" with scenarios {
  with_pattern(yoked, () => {
    finish_sources()
    run_all(["change left increase 1 at start --round 4", "done yoke"])
    expect refusal_of("change right increase 1 at start --round 4")
      == "that would alter how right ends, {undo_join}"
  })
}

test "a late change can't alter the stitches that a begun join was knitted into" with scenarios {
  with_pattern(yoked, () => {
    finish_sources()
    _ = output_of("done yoke")
    change = "change left increase 1 at start --round 4 --only"
    expect refusal_of(change) == "that would alter how left ends, {undo_join}"
    _ = output_of("unravel yoke 0")
    expect output_of(change).contains("This takes yoke's last round from 19 to 20 stitches.")
    expect output_of("next yoke").contains("7 from left, holding its first 1 and last 2")
    expect refusal_of("change right skip shaping --round 2")
      == "yoke, round 2: the shaping would leave no stitches in panel 4"
  })
}

test "a late change that leaves a begun join as it was is recorded" with scenarios {
  with_pattern(collared, () => {
    finish_sources()
    _ = output_of("done yoke --through 4")
    printed = output_of("done collar")
    run_all(["change left note x --round 4", "change yoke increase 1 at end in panel 1 --round 1"])
    expect output_of("next collar") == printed
    expect refusal_of("change yoke skip shaping --round 2")
      .starts_with("that would alter how yoke ends, but collar is begun")
  })
}

test "a late note keeps the counts of a chart that has been redrawn" with scenarios {
  with_pattern(trees, () => {
    run_all(["weigh Fawn 20", "done left --through 2", "weigh Fawn 16", "done left --through 6"])
    write_file("pattern.txt", trees.replace(". x . .", "x x x x"))
    printed = output_of("yarn")
    _ = output_of("change left note tight --round 3")
    expect output_of("yarn") == printed
  })
}

fn redrawn(piece: Str, round: Int) -> Text {
  "{piece}, round {round}: its chart has been redrawn since it was knitted. "
    + "To record this change, restore the chart, or unravel {piece} to round {round - 1}"
}

test "late shaping doesn't recolor the rounds of a chart that has been redrawn" with scenarios {
  with_pattern(example, () => {
    run_all(["weigh Madder 7", "done left-sleeve --through 24", "weigh Madder 6"])
    peerie = ". . o .\n  . o . o\n  . . o .\n  . . . ."
    swapped = example.replace(peerie, "o o . o\no . o .\no o . o\no o o o")
    write_file("pattern.txt", swapped)
    expect output_of("yarn").contains("Madder will be about 5.4 g short")
    change = "change left-sleeve increase 1 at end --round 10"
    expect refusal_of(change) == redrawn("left-sleeve", 15)

    write_file("pattern.txt", example)
    _ = output_of(change)
    write_file("pattern.txt", swapped)
    expect output_of("yarn").contains("Madder will be about 5.1 g short")
  })
}

test "only a redrawn round that's recounted, and has other counts, stops late shaping"
    with scenarios {
  with_pattern(trees.replace("x x x .", ". . . x"), () => {
    older_trees().write()
    for words in ["increase 1 at end --round 3", "skip shaping --round 5"] {
      expect refusal_of("change left {words}") == redrawn("left", 5)
    }

    run_all(["change left note tight --round 3", "change left increase 1 at end --round 6"])

    write_file("pattern.txt", checked_hat)
    _ = yarn_after(["done hat --through 4"])
    write_file("pattern.txt", checked_hat.replace("x .", ". x"))
    _ = output_of("change hat increase 2 at end --round 1")
  })
}
