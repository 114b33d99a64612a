// Pieces that are joined from others.
import server/scenarios { check_concurrent, write_file }
import ../main { finish_sources, output_of, refusal_of, run_all, undo_join, with_pattern }
import ./patterns { collared, yoked }

test "a join takes its sources' stitches as they really end, but not their yarns" with scenarios {
  with_pattern(collared, () => {
    run_all(["change left increase 2 at end", "change yoke use Moorit for Fawn"])
    finish_sources()
    _ = output_of("done yoke --through 4")
    expect output_of("next collar") == """
      collar, round 1 of 2: plain
        First join these, with a marker between:
          5 from yoke panel 2, holding its first 0 and last 1
        k5 Fawn
        (5 stitches)
      """
  })
}

test "joined stitches keep their columns, and their chart carries on" with scenarios {
  with_pattern(yoked, () => {
    _ = output_of("change left increase 1 at start --round 4")
    finish_sources()
    expect output_of("next yoke") == """
      yoke, round 1 of 4: tree row 2
        First join these, with a marker between:
          7 from body panel 1, holding its first 2 and last 2
          7 from left, holding its first 1 and last 2
          10 from body panel 2
          4 from right, holding its first 3 and last 3
          3 cast on
        k1 Fawn, k1 Moorit, k3 Fawn, k1 Moorit, k1 Fawn
        slip marker
        k2 Fawn, k1 Moorit, k3 Fawn, k1 Moorit
        slip marker
        k2 Fawn, k1 Moorit, k3 Fawn, k1 Moorit, k3 Fawn
        slip marker
        k1 Moorit, k3 Fawn
        slip marker
        k3 Fawn
        (31 stitches)
      """
    expect output_of("done yoke") == """
      yoke, round 2 of 4: tree row 3
        k2tog Moorit, k1 Moorit, k1 Fawn, k1 Moorit, k2tog Moorit
        slip marker
        k2tog Moorit, k2 Moorit, k1 Fawn, k2tog Moorit
        slip marker
        k2tog Moorit, k2 Moorit, k1 Fawn, k3 Moorit, k2tog Fawn
        slip marker
        k2tog Moorit, k2tog Fawn
        slip marker
        k3tog Fawn
        (21 stitches, from 31)
      """
  })
}

test "a join can't hold a whole panel, as that will really end" with scenarios {
  with_pattern(yoked, () => {
    _ = output_of("change right increase 1 at end")
    write_file(
      "pattern.txt",
      yoked.replace("holding 3", "holding 4 and 5").replace("in each panel", "in panel 1"),
    )
    _ = output_of("status")
    write_file("pattern.txt", yoked.replace("holding 3", "holding 5"))
    expect refusal_of(each("status", "next body", "done left", "yarn"))
      == "yoke would hold the whole of right, which ends with 10 stitches"
  })
}

test "a chart that carries on can't be shaped evenly" with scenarios {
  with_pattern(yoked + "\nincrease 2 evenly in panel 1 on round 1", () => {
    expect refusal_of("status").starts_with("yoke, round 1: shaping evenly would break the motifs")
  })
}

test "a motif that will be cut off is warned of until the join is knitted" with scenarios {
  with_pattern(yoked.replace("centered for 4", "for 4"), () => {
    _ = output_of("weigh Fawn 0")
    expect output_of(each("status", "change body note x")).ends_with("""
      Warning: yoke will cut off body's tree after row 1.
      Warning: yoke will cut off left's tree after row 1.
      Warning: yoke will cut off right's tree after row 1.
      Warning: Fawn has run out.
        Still to knit: body, left, right, yoke
      """)
    finish_sources()
    printed = output_of("next yoke")
    expect printed.starts_with("yoke, round 1 of 4: tree row 1") and not printed.contains("cut off")
    _ = output_of("done yoke")
    expect not output_of("status").contains("cut off")
  })
}

test "there's no warning if the chart carries on, is complete or isn't the first" with scenarios {
  text = each(
    copy yoked,
    yoked.replace("for 5", "for 8"),
    yoked.replace("tree centered for 4", "Fawn for 4"),
    yoked.replace("tree centered for 5", "Fawn for 5").replace("tree", "plain"),
  )
  with_pattern(text, () => { expect not output_of("status").contains("Warning") })
}

test "a joined piece waits for its sources, and its yarn is counted meanwhile" with scenarios {
  with_pattern(yoked, () => {
    expect refusal_of("done yoke") == "yoke is waiting for body, left, right"
    _ = output_of("change left increase 1 at start --round 4")
    run_all(["weigh Fawn 10", "done left --through 5", "weigh Fawn 8"])
    waiting = """
      yoke is waiting for body, right.
      Warning: Fawn will be about 3.4 g short (8 g left, 11.4 g needed).
        Still to knit: body 4.9 g, right 2 g, yoke 4.5 g
      """
    expect output_of("next yoke") == waiting
    expect output_of("change yoke note x").ends_with("ending with 21 stitches.\n{waiting}")
  })
}

test "status shows a waiting piece, and each source that ends partway" with scenarios {
  with_pattern(yoked, () => {
    run_all([
      "done body --through 5",
      "change left add 1 round --round 4",
      "change right add 2 rounds --round 5 --only",
    ])
    expect output_of("status") == """
      Piece  Rounds done  Stitches now  Next
      body        5 of 5            21  finished
      left        0 of 6             -  tree row 1
      right       0 of 8             -  tree row 1
      yoke        0 of 4             -  waiting
      Warning: yoke will cut off body's tree after row 1.
      Warning: yoke will cut off left's tree after row 2.
      """
  })
}

test "skipping all of a waiting piece doesn't finish it" with scenarios {
  with_pattern(collared, () => {
    expect output_of("change yoke skip 4 rounds")
      .ends_with("yoke is waiting for body, left, right.")
    expect refusal_of("done collar") == "collar is waiting for yoke"
    finish_sources()
    expect output_of("done collar").ends_with("(5 stitches)")
    expect refusal_of(each("unravel body 4", "forget 1")).contains("Unravel collar to round 0")
  })
}

test "no command reopens a source until the join is undone" with scenarios {
  with_pattern(yoked.replace("left and right", "left and right and spare"), () => {
    _ = output_of("change left skip 1 round --round 5")
    run_all([
      "done body --through 5",
      "done left --through 4",
      "done right --through 4",
      "done yoke",
    ])
    (reopening, sources) = each(
      ("unravel left 3", "left"),
      ("change body add 1 round", "body"),
      ("change spare add 1 round --round 5", "left, right"),
      ("forget 1", "left, right"),
    )
    expect refusal_of(reopening) == "that would leave {sources} unfinished, {undo_join}"
    run_all(["unravel yoke 0", reopening])
    expect output_of("next yoke") == "yoke is waiting for {sources}."
  })
}

test "an edit that reopens a source is refused until the join is undone" with scenarios {
  with_pattern(yoked, () => {
    finish_sources()
    _ = output_of("done yoke --through 2")
    write_file("pattern.txt", yoked.replace("for 5", "for 9"))
    why = "the edit to pattern.txt would leave body, left, right unfinished, {undo_join}"
    expect refusal_of(each("status", "done left", "done yoke", "changes", "weigh x 5")) == why
    expect output_of("unravel yoke 1").ends_with("To go on: {why}.")
    expect output_of("unravel yoke 0").ends_with("yoke is waiting for body, left, right.")
  })
}

test "an edit can't move the stitches that are held once the join is knitted" with scenarios {
  with_pattern(yoked, () => {
    finish_sources()
    _ = output_of("done yoke")
    write_file("pattern.txt", yoked.replace("1 and 2", "2 and 1"))
    expect refusal_of("next yoke").starts_with("pattern.txt no longer matches round 1 of yoke")
  })
}

test "a source can be unraveled to a new end only if the join still fits" with scenarios {
  with_pattern(yoked.replace("5 rounds\n  decrease", "9 rounds\n  decrease"), () => {
    finish_sources()
    _ = output_of("done body --through 9")
    printed = output_of("done yoke")
    write_file("pattern.txt", yoked.replace("5 rounds\n  decrease", "6 rounds\n  decrease"))
    expect refusal_of("unravel body 6") == "that would alter how body ends, {undo_join}"
    write_file("pattern.txt", yoked)
    _ = output_of("unravel body 5")
    expect output_of("next yoke") == printed
  })
}

test "a join isn't begun while its source is being unraveled" with scenarios {
  with_pattern(yoked, () => {
    finish_sources()
    late_change = "change left increase 1 at end --round 3"
    check_concurrent("done yoke", each("unravel left 3", "change body add 1 round", late_change))
  })
}

test "a change says how it alters each joined piece's last round" with scenarios {
  with_pattern(yoked, () => {
    expect output_of("change left increase 1 at start --round 4") == """
      Change 1 on left, round 4: increase 1 at start
        left will have it, for 5 rounds in all, ending with 10 stitches.
        right will have it, for 5 rounds in all, ending with 10 stitches.
        This takes left's last round from 9 to 10 stitches.
        This takes yoke's last round from 19 to 21 stitches.
      left, round 1 of 5: tree row 1
        First cast on 7, and join.
        3 times: k1 Moorit, k1 Fawn
        k1 Moorit
        (7 stitches)
      """
    write_file("pattern.txt", collared)
    printed = output_of("change yoke increase 1 at end in panel 2")
    expect printed.lines().filter(line => line.contains("This takes")) == [
      "  This takes yoke's last round from 21 to 22 stitches.",
      "  This takes collar's last round from 4 to 5 stitches.",
    ]
    expect not output_of("change body increase 1 at end in panel 1").contains("collar")
  })
}

test "a change to a source is refused if a joined piece then couldn't be knitted" with scenarios {
  with_pattern(collared, () => {
    _ = output_of("change left increase 1 at start --round 4")
    expect refusal_of("change right decrease 2 at end --round 5 --only")
      == "yoke, round 2: the shaping would leave no stitches in panel 4"
    _ = output_of("change left decrease 3 at end --only")
    expect refusal_of(each("change left decrease 1 at end --only", "forget 1"))
      == "collar would hold the whole of yoke panel 2, which ends with 1 stitch"
  })
}

test "a change is refused if the join would fail once a sleeve was unraveled" with scenarios {
  with_pattern(yoked, () => {
    _ = output_of("done right --through 5")
    expect refusal_of("change left decrease 3 at end")
      == "yoke would hold the whole of right, which ends with 6 stitches"
    _ = output_of("change left decrease 3 at end --only")
  })
}

test "forget guards a join that fits the sleeves only as they were knitted" with scenarios {
  with_pattern(yoked, () => {
    run_all([
      "done right --through 5",
      "change yoke increase 2 at end in panel 4",
      "change left increase 1 at end",
      "change left decrease 2 at start",
      "change yoke decrease 2 at end in panel 4",
      "change yoke decrease 2 at end in panel 2",
    ])

    expect refusal_of("forget 2") == "yoke, round 2: the shaping would leave no stitches in panel 2"
    expect output_of("unravel right 0").contains("To go on: yoke, round 2")
    run_all(["forget 4", "status"])
  })
}
