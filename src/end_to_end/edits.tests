// Edits to the pattern, once something has been knitted, changed or weighed.
import server/scenarios { write_file }
import ../main { output_of, refusal_of, run_all, with_pattern }
import ./patterns { checked_hat, crown, cuffs, example, sweater, trees }

test "the pattern can be edited where that doesn't move the knitter's place" with scenarios {
  with_pattern(sweater, () => {
    _ = output_of("done left --through 3")
    edited = sweater.replace("cross for 6", "cross for 9").replace(". . x .", "x x x x")
    write_file("pattern.txt", edited)
    expect output_of("next left") == """
      left, round 4 of 11: cross row 1
        k18 Fawn
        (18 stitches)
      """
  })
}

test "inserting a chart row keeps the row number, unless the chart has repeated" with scenarios {
  with_pattern(sweater, () => {
    taller = sweater.replace(". x x x", ". x x x\nx x x x")
    _ = output_of("done left --through 2")
    write_file("pattern.txt", taller)
    expect output_of("next left").starts_with("left, round 3 of 8: cross row 3")

    write_file("pattern.txt", sweater)
    _ = output_of("done left --through 4")
    write_file("pattern.txt", taller)
    expect refusal_of("next left").starts_with("pattern.txt no longer matches round 4 of left")
  })
}

test "an edit that would move the place is refused until it's unraveled" with scenarios {
  with_pattern(sweater, () => {
    _ = output_of("done left --through 6")
    (before, after, round) = each(
      ("cast on 16", "cast on 20", 1),
      ("left and", "first and", 1),
      ("cross for 6", "cross centered for 6", 1),
      ("cross for 6", "cross for 3", 4),
      ("round 2, 2 times", "round 2, 1 time", 5),
    )
    write_file("pattern.txt", sweater.replace(before, after))
    expect refusal_of("done left")
      == "pattern.txt no longer matches round {round} of left, which is knitted. "
        + "Undo that edit, or unravel left to round {round - 1}"
    expect output_of("unravel left 5").contains("To go on: pattern.txt no longer matches")
    run_all(["unravel left {round - 1}", "status"])
  })
}

test "an edit can't move the place from one plain stripe into another" with scenarios {
  hat = "piece hat\ncast on 20\nknit Moorit for 10 rounds\nknit Fawn for 10 rounds"
  with_pattern("{sweater}\n{hat}", () => {
    _ = output_of("done hat --through 15")
    write_file("pattern.txt", "{sweater}\n{hat.replace("Moorit for 10", "Moorit for 20")}")
    expect refusal_of("next hat").starts_with("pattern.txt no longer matches round 11 of hat")
  })
}

test "a change can't outlive the color or the panel that it needs" with scenarios {
  with_pattern("color o Rust\n{sweater}", () => {
    run_all(["change left use Rust for Fawn --round 2", "change body increase 1 at end in panel 2"])
    write_file("pattern.txt", sweater.replace("20 + 20", "40"))
    expect refusal_of("next body")
      == "body, round 1: a change shapes a panel that has left the pattern"
    _ = output_of("forget 2")
    expect refusal_of("next left")
      == "left, round 2: a change uses the color 'o', which has left the pattern"
    run_all(["forget 1", "status"])
  })
}

test "a change can't outlive the color that it replaces" with scenarios {
  with_pattern(sweater, () => {
    run_all(["change left use Moorit for Fawn", "done left --through 6"])
    write_file("pattern.txt", sweater.replace("x", "*"))
    expect refusal_of("next right")
      == "right, round 1: a change uses the color 'x', which has left the pattern"
  })
}

test "a change can't outlive the piece that it was made on" with scenarios {
  with_pattern(sweater, () => {
    run_all(["change left add 9 rounds", "done right --through 17"])
    write_file("pattern.txt", sweater.replace("left and", "port and"))
    why = "change 1 was made on left, which is no longer in the pattern. "
      + "Put that name back, or forget the change"
    expect refusal_of(each("status", "next port", "done port", "change port note x", "yarn")) == why
    expect output_of("changes").ends_with("The pattern no longer has that piece.")
    expect output_of("unravel right 0").ends_with("To go on: {why}.")
    _ = output_of("forget 1")
    expect output_of("next port").starts_with("port, round 1 of 8")
  })
}

fn lost_symbol(symbol: Str) -> Text {
  "the color '{symbol}' was weighed, but has left the pattern. "
    + "Put that symbol back, and then unweigh the color if it's to be dropped"
}

test "a new symbol can't silence a shortage" with scenarios {
  with_pattern(checked_hat, () => {
    run_all(["weigh Moorit 50", "weigh Fawn 5", "done hat --through 2", "weigh Moorit 46"])
    expect output_of("change hat note a").contains("Warning: Fawn will be about")
    write_file("pattern.txt", checked_hat.replace("x", "f"))
    for command in ["status", "next hat", "done hat", "change hat note b", "weigh f 5", "yarn"] {
      expect refusal_of(command) == lost_symbol("x")
    }

    expect output_of("changes").contains("hat will have it")
    expect output_of("forget 1") == "Forgot change 1."
    expect output_of("unravel hat 1") == "Unraveled hat to round 1.\nTo go on: {lost_symbol("x")}."
    _ = output_of("unweigh Moorit")

    write_file("pattern.txt", checked_hat)
    _ = output_of("unweigh Fawn")
    write_file("pattern.txt", checked_hat.replace("x", "f"))
    _ = output_of("status")
  })
}

test "a lost symbol is named even if it was knitted plain" with scenarios {
  with_pattern(cuffs, () => {
    run_all(["weigh Fawn 50", "done left"])
    write_file("pattern.txt", cuffs.replace("x", "f"))
    expect refusal_of("status") == lost_symbol("x")
  })
}

const lost_fawn = "the color 'x' was knitted, but has left the pattern. Put that symbol back"

test "a knitted color can't be given a new symbol, which would hide a shortage" with scenarios {
  with_pattern(example, () => {
    _ = output_of("done body --through 60")
    write_file("pattern.txt", example.replace(" x", " f"))
    expect refusal_of("weigh Fawn 110") == lost_fawn
    write_file("pattern.txt", example)
    run_all(["weigh Fawn 110", "unravel body 40", "done body --through 70"])
    expect output_of("weigh Fawn 100").contains("21.3 g short")
  })
}

test "a lost knitted symbol stops the commands that a lost weighed one does" with scenarios {
  with_pattern(trees, () => {
    run_all(["done left --through 6", "weigh Moorit 50", "change left note a"])
    write_file("pattern.txt", trees.replace("x", "f"))
    late = "change left increase 1 at end --round 3"
    for command in ["status", "next right", "done left", late, "weigh Fawn 18", "yarn"] {
      expect refusal_of(command) == lost_fawn
    }

    run_all(["changes", "forget 1", "unweigh Moorit"])
    expect output_of("unravel left 1") == "Unraveled left to round 1.\nTo go on: {lost_fawn}."
    expect output_of("unravel left 0").contains("left, round 1 of 8")
  })
}

test "any other refusal of an edit comes before that of a lost knitted symbol" with scenarios {
  with_pattern("{trees}\n{crown}", () => {
    run_all(["done left --through 6", "weigh Moorit 50", "change hat note a"])
    (before, after, why) = each(
      (".", "m", "the color '.' was weighed"),
      ("cast on 9", "cast on 8", "pattern.txt no longer matches round 1 of left"),
      ("piece hat", "piece cap", "change 1 was made on hat"),
      ("cast on 11", "cast on 5", "hat, round 4: the shaping would leave no stitches"),
      ("3 times", "3 times\ndecrease 99 at end on round 8", "right, round 8: the shaping would"),
    )
    write_file("pattern.txt", "{trees}\n{crown}".replace("x", "f").replace(before, after))
    expect refusal_of("next right").starts_with(why)
  })
}
