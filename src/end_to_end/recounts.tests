// What recording a late change, or forgetting one, does to the weighings.
import server/scenarios
import ../main { output_of, refusal_of, run_all, with_pattern, yarn_after }
import ./patterns { cuffs, example, trees }

test "a late change has its yarn counted afresh" with scenarios {
  with_pattern(trees, () => {
    run_all(["weigh Fawn 20", "done left --through 2", "weigh Fawn 16", "done left --through 6"])
    expect output_of("change left increase 4 at end --round 4 --only") == """
      Change 1 on left, round 4: increase 4 at end
        left has it.
        This takes left's last round from 15 to 19 stitches.
      left, round 7 of 8: tree row 1
        8 times: k1 Fawn, k1 Moorit
        k1 Fawn
        (17 stitches)
      Warning: Fawn will be about 16.1 g short (7 g left, 23.1 g needed).
        Still to knit: left 6.8 g, right 16.3 g
      """
  })
}

test "weighings project the same after a late change as after one that's made in time"
    with scenarios {
  with_pattern(trees, () => {
    change = "change left {each("increase 9 at end", "decrease 5 at start")} --round 3 --only"
    sittings: List<Str> = [
      "weigh Fawn 30",
      "done left --through 2",
      "weigh Fawn 27",
      "done left --through 5",
      "weigh Fawn 21",
      "weigh Moorit 9",
      "done right --through 4",
      "done left",
      "weigh Fawn 15",
      "done right",
    ]

    late = each(4..=sittings.size)
    expect yarn_after(sittings[..late] + [change[..]] + sittings[late..])
      == yarn_after([change[..]] + sittings)
  })
}

test "a slip can still be corrected after a late change" with scenarios {
  with_pattern(cuffs, () => {
    run_all(["weigh Fawn 50", "done left --through 2", "weigh Fawn 4"])
    _ = output_of("change left increase 10 at end --round 2 --only")
    expect output_of("weigh Fawn 40") == """
      You have 40 g of Fawn in all.
      This corrects the weighing of 4 g. A weighing has to list every ball.
      Warning: Fawn will be about 48 g short (40 g left, 88 g needed).
        Still to knit: left 48 g, right 40 g
      """
  })
}

test "a late note keeps what late shaping added to a weighing" with scenarios {
  with_pattern("color x Fawn\npiece left and right\ncast on 20\nknit Fawn for 4 rounds", () => {
    run_all(["weigh Fawn 20", "done left --through 2", "weigh Fawn 15"])
    _ = output_of("change left increase 10 at end --round 2")
    expect output_of("change left note smaller needles --round 1") == """
      Change 2 on left, round 1: note smaller needles
        left has it.
        right will have it, for 4 rounds in all, ending with 30 stitches.
      left, round 3 of 4: plain
        k30 Fawn
        (30 stitches)
      Warning: Fawn will be about 2 g short (15 g left, 17 g needed).
        Still to knit: left 6 g, right 11 g
      """
  })
}

test "a weighing is recounted if only rounds after the late change's were knitted again"
    with scenarios {
  with_pattern(cuffs, () => {
    change = "change left increase 10 at end --round 2"
    sittings: List<Str> = [
      "weigh Fawn 50",
      "done left --through 4",
      "done right",
      "weigh Fawn 40",
      "unravel left 2",
      "unravel right 0",
      "done left --through 5",
    ]
    expect yarn_after(sittings + [change]) == yarn_after([change] + sittings)
  })
}

test "a late change leaves a weighing of rounds that have since been knitted again" with scenarios {
  with_pattern(example, () => {
    (change, knit) =
      ("change body increase 24 evenly in each panel --round 15", "done body --through 60")
    run_all(["weigh Fawn 185", knit, "weigh Fawn 135", "unravel body 14"])
    run_all(each([change, knit], [knit, change]))
    expect output_of("yarn").contains("about 14.9 g short (126.3 g left, 141.2 g needed)")
  })
}

test "a late change leaves a weighing of smaller rounds that were unraveled" with scenarios {
  with_pattern(cuffs, () => {
    run_all(["weigh Fawn 50", "done left --through 2", "weigh Fawn 40", "unravel left 0"])
    printed = output_of("yarn")
    run_all(["change left increase 90 at end --only", "done left --through 2"])
    run_all(["change left decrease 90 at end --round 1 --only", "unravel left 0"])
    expect output_of("yarn") == printed
  })
}

test "a weighing isn't recounted by rounds that now hold more than it counted in all"
    with scenarios {
  with_pattern(cuffs, () => {
    run_all(["weigh Fawn 50", "done left --through 2", "weigh Fawn 40", "unravel left 1"])
    run_all(["change left increase 90 at end --only", "done left"])
    expect output_of("change left decrease 9 at end --round 1 --only").ends_with("right 50 g")
  })
}

test "a late change that's forgotten no longer counts in the yarn" with scenarios {
  with_pattern(example, () => {
    slip: Str = "change body increase 40 evenly in each panel --round 15"
    run_all(["weigh Fawn 160", "done body --through 60"])
    run_all(
      each(
        ["weigh Fawn 110", slip, "yarn"],
        ["weigh Fawn 11", "weigh Fawn 110", slip],
        ["weigh Fawn 11", slip, "weigh Fawn 110"],
      )
    )
    run_all(["unravel body 14", "forget 1", "done body --through 60"])
    expect output_of("yarn").contains("Fawn will be about 12 g short (110 g left, 122 g needed)")
  })
}

test "forgetting a late change leaves other changes' recounts, and a later weighing's count"
    with scenarios {
  with_pattern(cuffs, () => {
    run_all(["weigh Fawn 50", "done left --through 2", "weigh Fawn 40"])
    run_all(["change left increase 5 at end --round 2", "done left", "weigh Fawn 30"])
    run_all(["change left increase 10 at end --round 1", "unravel left 1", "forget 1", "done left"])

    // That's 20 g for 100 stitches, and then 10 g for the 60 that are on the needles.
    expect output_of("yarn").contains("(38 g left, 108 g needed)")
    _ = output_of("unweigh Fawn")
    expect output_of("yarn").contains("(40 g left, 90 g needed)")
  })
}

test "forgetting a change undoes its recount for each piece, and keeps a correction between them"
    with scenarios {
  with_pattern(cuffs, () => {
    start: List<Str> = ["weigh Fawn 50", "done left", "done right", "weigh Fawn 4"]
    end: List<Str> = ["unravel left 0", "unravel right 0"]
    slips: List<Str> = [
      "change left increase 5 at end --round 1",
      "weigh Fawn 40",
      "change right increase 5 at end --round 1",
    ]
    expect yarn_after(start + slips + end + ["forget 1"]) == yarn_after(start + [slips[1]] + end)
  })
}

test "forgetting can't leave a weighing with less than nothing knitted" with scenarios {
  with_pattern(cuffs, () => {
    run_all(["weigh Fawn 50", "done left --through 2", "weigh Fawn 40"])
    printed = output_of("yarn")
    run_all([
      "change left increase 90 at end --round 1",
      "change left decrease 90 at end --round 1",
    ])
    run_all(["unravel left 0", "change left increase 80 at end"])
    expect refusal_of("forget 1")
      == "another late change took off yarn that change 1 added to a weighing. Forget that one first"
    run_all(["forget 2", "forget 1", "forget 3", "done left --through 2"])
    expect output_of("yarn") == printed
  })
}
