// Changes that are recorded in time, and how like pieces share them.
import server/scenarios { write_file }
import ../main { output_of, refusal_of, run_all, with_pattern }
import ./patterns { cuffs, shaped_cuffs, sweater }

test "a change says so if it alters the stitches that a piece ends with" with scenarios {
  with_pattern(sweater, () => {
    expect output_of("change left skip 2 rounds")
      .contains("This takes left's last round from 20 to 18 stitches.")
  })
}

test "a finished piece can be lengthened, and a piece can be ended early" with scenarios {
  with_pattern(sweater, () => {
    _ = output_of("done body --through 5")
    expect refusal_of("change body note x") == "body is finished"
    expect output_of("change body add 2 rounds").contains("body, round 6 of 7: cross row 1")
    _ = output_of("done left --through 6")
    expect output_of("change left skip 2 rounds").contains("left is finished: 6 rounds")
  })
}

test "a change outlasts unraveling, and can be forgotten only while it isn't knitted"
    with scenarios {
  with_pattern(sweater, () => {
    first = output_of("done left")
    run_all(["change left add 1 round", "done right --through 2"])
    expect refusal_of("forget 1")
      == "change 1 is knitted into right. Unravel right to round 1 first"
    expect output_of("unravel right 1").contains("Change 1, copied from left")
    expect output_of("forget 1") == "Forgot change 1."
    expect output_of("next left") == first
    expect output_of("changes") == "No changes are recorded."
    expect refusal_of("forget 1") == "there's no change 1"
  })
}

test "a change is refused if it can't be knitted, or leaves a round that can't" with scenarios {
  with_pattern(sweater, () => {
    _ = output_of("done body --through 2")
    expect refusal_of("change body decrease 18 at end in panel 2")
      == "body, round 4: the shaping would leave no stitches in panel 2"
    expect refusal_of("change body skip shaping") == "body has no shaping to skip on round 3"
    expect refusal_of("change body skip 4 rounds") == "body has only 3 rounds left from round 3"
    expect refusal_of("change body {each("add 1 round --round 2", "note x --round 6")}")
      == "body has rounds 3 to 5 left to knit"
    _ = output_of("change right decrease 10 at end --only")
    expect refusal_of("change left decrease 10 at start")
      == "right, round 1: the shaping would leave no stitches"
    run_all(["change right increase 9 at end --only", "change left decrease 10 at start"])
    expect refusal_of("forget 2") == "right, round 1: the shaping would leave no stitches"
  })
}

test "the second sleeve copies the changes that were made to the first" with scenarios {
  with_pattern(sweater, () => {
    _ = output_of("done left --through 2")
    expect output_of("change left use Moorit for Fawn") == """
      Change 1 on left, round 3: use Moorit for Fawn
        left will have it, for 8 rounds in all, ending with 20 stitches.
        right will have it, for 8 rounds in all, ending with 20 stitches.
      left, round 3 of 8: cross row 3
        Change 1: use Moorit for Fawn
        k18 Moorit
        (18 stitches)
      """
    run_all([
      "change left add 2 rounds --round 4",
      "change left skip shaping --round 7",
      "done left --through 10",
    ])
    expect output_of("done right --through 2") == """
      right, round 3 of 10: cross row 3
        Change 1, copied from left: use Moorit for Fawn
        k18 Moorit
        (18 stitches)
      """
    expect output_of("done right --through 10")
      == "right is finished: 10 rounds, ending with 18 stitches."
    expect output_of("next body").contains("round 1 of 5")
  })
}

test "a change can be for one sleeve alone" with scenarios {
  with_pattern(sweater, () => {
    _ = output_of("change right skip 3 rounds --only")
    expect output_of("next right").contains("round 1 of 5")
    expect output_of("next left").contains("round 1 of 8")
  })
}

test "a sleeve that's past a change keeps its place, and gets it once unraveled" with scenarios {
  with_pattern(sweater, () => {
    printed = output_of("done right --through 4")
    _ = output_of("change left increase 1 at end --round 3")
    expect output_of("next right") == printed
    expect output_of("changes") == """
      Change 1 on left, round 3: increase 1 at end
        left will have it, for 8 rounds in all, ending with 21 stitches.
        right was knitted without it. To match, unravel right to round 2.
      """
    expect output_of("unravel right 2").contains("(19 stitches, from 18)")
  })
}

test "a change is refused if the other sleeve couldn't be knitted once unraveled" with scenarios {
  with_pattern(sweater, () => {
    run_all(["done right --through 4", "change left increase 10 at end --only"])
    expect refusal_of("change left decrease 20 at end --round 2")
      == "right, round 2: the shaping would leave no stitches"
    _ = output_of("change left decrease 20 at end --round 2 --only")
  })
}

test "pieces that are split keep the changes that they shared, and share no more" with scenarios {
  with_pattern(shaped_cuffs, () => {
    expect output_of("change left add 2 rounds --round 3") == """
      Change 1 on left, round 3: add 2 rounds
        left will have it, for 12 rounds in all, ending with 22 stitches.
        right will have it, for 12 rounds in all, ending with 22 stitches.
      left, round 1 of 12: plain
        First cast on 20, and join.
        k20 Fawn
        (20 stitches)
      """
    right = """
      piece right
        cast on 20
        knit Fawn for 8 rounds
        knit Moorit for 2 rounds
        increase 1 at both ends on round 6
      """
    write_file("pattern.txt", "{shaped_cuffs.replace(" and right", "")}\n{right}")
    expect output_of("change right add 1 round --round 12") == """
      Change 2 on right, round 12: add 1 round
        right will have it, for 13 rounds in all, ending with 22 stitches.
      right, round 1 of 13: plain
        First cast on 20, and join.
        k20 Fawn
        (20 stitches)
      """
    expect output_of("next left").starts_with("left, round 1 of 12")
  })
}

test "a piece that's made like another shares that one's changes" with scenarios {
  with_pattern(cuffs, () => {
    _ = output_of("change left add 2 rounds")
    write_file(
      "pattern.txt",
      each(
        cuffs.replace("right", "spare"),
        cuffs.replace("left", "spare") + "\npiece left\ncast on 20\nknit Fawn",
      ),
    )
    expect output_of("next spare").starts_with("spare, round 1 of 12")
  })
}
