fn knit(colors: Str) -> List<Stitch> { colors.char_list().map(color => Stitch { color, uses: 1 }) }

fn folded(colors: Str) -> Text {
  fold(knit(colors))
    .map(repeat => {
      runs = repeat.runs.map(run => "{run.count}{run.stitch.color}").join(" ")
      if repeat.times == 1 { runs } else { "({runs})x{repeat.times}" }
    })
    .join(" ")
}

expect folded("") == ""
expect folded("aaaa") == "4a"
expect folded("aabbaabbaabb") == "(2a 2b)x3"

// Saying two runs twice is as easy to read as a repeat of them.
expect folded("abab") == "1a 1b 1a 1b"

// The motif's edges join into one run, so the repeat starts after the first of them.
expect folded("aabaaabaaabaaaba") == "2a (1b 3a)x3 1b 1a"

// The whole motif is the repeat, and not the shorter one inside it.
expect folded("abababcc".repeat(4)) == "(1a 1b 1a 1b 1a 1b 2c)x4"

test "a made stitch is a run of its own, even in the same color" {
  made = Stitch { color: 'a', uses: 0 }
  expect fold([made] + knit("aa"))[0].runs.map(run => run.count) == [1, 2]
}
