// What README.md shows and advises.
import server/scenarios
import ../main { output_of, run_all, with_pattern, yarn_after }
import ./patterns { cuffs, example }

const readme: Str = embed "../../README.md"

test "the README's example prints just what it shows" with scenarios {
  with_pattern(example, () => {
    shown = readme.split_text("\n    $ colorwork ").list()[1..]
    expect not shown.is_empty()
    for passage in shown {
      lines = passage.cut_text("\n\n").0.lines()
      expect output_of(lines[0]) == lines[1..].map(line => line.trim_prefix("    ")).join("\n")
    }
  })
}

test "a late change under unraveled rounds spoils a correction, unless they're recorded first"
    with scenarios {
  with_pattern(example, () => {
    (knit, unravel) = ("done left-sleeve --through 30", "unravel left-sleeve 28")
    change = "change left-sleeve increase 1 at end --round 20"
    expect yarn_after([knit, "weigh Fawn 200", unravel, change, knit, "weigh Fawn 199.9"])
      .contains("Fawn will be about 1077.3 g short")
    run_all(["unweigh Fawn", "unweigh Fawn"])
    expect output_of("weigh Fawn 199.9").ends_with("Knit some, and weigh it again.")

    _ = yarn_after([knit, "weigh Fawn 200", unravel, knit, change, unravel, knit])
    expect output_of("weigh Fawn 199.9").contains("This corrects the weighing of 200 g.")
  })
}

test "rounds that are lost to too long a skip are added once it's shortened" with scenarios {
  with_pattern(example, () => {
    run_all([
      "change body skip 9 rounds --round 77",
      "change body skip 4 rounds --round 5",
      "done body --through 76",
    ])
    expect output_of("change body add 3 rounds").contains("body is finished: 76 rounds")
    run_all(["forget 3", "forget 1", "change body skip 5 rounds"])
    expect output_of("change body add 3 rounds").contains("body, round 77 of 79")
  })
}

test "weighing before and after throwing unraveled yarn away keeps the rate" with scenarios {
  with_pattern(cuffs, () => {
    before: List<Str> = [
      "weigh Fawn 50",
      "done left --through 4",
      "weigh Fawn 42",
      "unravel left 1",
    ]
    expect yarn_after(before + ["weigh Fawn 42", "done left --through 5", "weigh Fawn 34"])
      .contains("(34 g left, 30 g needed)")
  })
}
