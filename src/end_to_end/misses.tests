// Changes that come to miss a piece, once rounds are added or skipped before them.
import server/scenarios { write_file }
import ../main { output_of, run_all, with_pattern }
import ./older_files { older_changes }
import ./patterns { cuffs, shaped_cuffs }

test "a change that makes others miss says so, and they're listed as missed" with scenarios {
  with_pattern(shaped_cuffs, () => {
    older_changes().write()
    expect output_of("change right skip 1 round --round 2 --only") == """
      Change 3 on right, round 2: skip 1 round
        right will have it, for 9 rounds in all, ending with 22 stitches.
        This takes right's last round from 20 to 22 stitches.
      Warning: change 1 now misses right (round 11: add 3 rounds).
      Warning: change 2 now misses right (round 6: skip shaping).
      right, round 1 of 9: plain
        First cast on 20, and join.
        k20 Fawn
        (20 stitches)
      """
    _ = output_of(each("next right", "done right --through 9"))
    expect output_of("changes").starts_with("""
      Change 1 on left, round 11: add 3 rounds
        left will have it, for 13 rounds in all, ending with 20 stitches.
        right ends before that round, with 9 rounds.
      Change 2 on left, round 6: skip shaping
        left will have it, for 13 rounds in all, ending with 20 stitches.
        right has no shaping to skip on that round.
      Change 3 on right, round 2: skip 1 round
      """)
  })
}

test "forgetting a change says which others miss without it" with scenarios {
  with_pattern(shaped_cuffs, () => {
    run_all([
      "change right add 1 round",
      "change right note cast off loosely --round 11",
      "change right skip shaping --round 7",
    ])
    expect output_of("forget 1") == """
      Forgot change 1.
      Warning: change 2 now misses left (round 11: note cast off loosely).
      Warning: change 2 now misses right (round 11: note cast off loosely).
      Warning: change 3 now misses left (round 7: skip shaping).
      Warning: change 3 now misses right (round 7: skip shaping).
      """
    expect output_of("forget 2") == "Forgot change 2."
  })
}

test "a miss is told even while the piece can't be finished" with scenarios {
  with_pattern(cuffs, () => {
    run_all(["change left add 1 round", "change left note x --round 11 --only"])
    write_file("pattern.txt", "{cuffs}\ndecrease 20 at end on round 3")
    expect output_of("forget 1")
      == "Forgot change 1.\nWarning: change 2 now misses left (round 11: note x)."
  })
}

test "a skip hasn't missed while it takes off some of a piece's last rounds" with scenarios {
  with_pattern(shaped_cuffs, () => {
    expect output_of("change left skip 4 rounds --round 7") == """
      Change 1 on left, round 7: skip 4 rounds
        left ends there, with 6 rounds.
        right ends there, with 6 rounds.
      left, round 1 of 6: plain
        First cast on 20, and join.
        k20 Fawn
        (20 stitches)
      """
    expect not output_of("change left skip 3 rounds").contains("Warning")
    expect output_of("change left skip 1 round --only").contains("change 1 now misses left")
    expect output_of("changes").lines()[1..3]
      == ["  left ends before that round, with 6 rounds.", "  right ends there, with 6 rounds."]
  })
}

test "a skip can take off the rounds that were added at the end" with scenarios {
  with_pattern(cuffs, () => {
    run_all(["done left --through 10", "change left add 3 rounds"])
    expect output_of("change left skip 3 rounds --only") == """
      Change 2 on left, round 11: skip 3 rounds
        left ends there, with 10 rounds.
      Warning: change 1 now misses left (round 11: add 3 rounds).
      left is finished: 10 rounds, ending with 20 stitches.
      """
  })
}

test "there's no warning for a piece that was knitted without a change" with scenarios {
  with_pattern(shaped_cuffs, () => {
    run_all(["done right --through 8", "change left skip shaping --round 6"])
    printed = output_of("change left add 1 round")
    expect printed.contains("change 1 now misses left") and not printed.contains("misses right")
    expect output_of("changes").lines()[2].starts_with("  right was knitted without it")

    // Unraveling to the round before wouldn't give it any.
    expect output_of("change left skip shaping --round 7").lines()[2]
      == "  right has no shaping to skip on that round."
  })
}
