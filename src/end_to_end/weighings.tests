// Weighing yarn, correcting a weighing, and the warnings of a shortage.
import server/scenarios { read_file, run_command, write_file }
import ../main { measure_moorit, output_of, refusal_of, run_all, with_pattern }
import ./patterns { cuffs, sweater }

test "weighings project whether each color will last" with scenarios {
  with_pattern(sweater, () => {
    expect output_of("weigh x 50") == """
      You have 50 g of Fawn in all.
      Fawn: 50 g when weighed. Knit some, and weigh it again.
      """
    expect output_of("yarn").starts_with("Moorit: not weighed yet.\n")
    measure_moorit()

    // The body has 64 more stitches in Moorit and 48 floats, and each sleeve has 65 and 45.
    expect output_of("yarn") == """
      Moorit: enough (67 g left, 23 g needed).
        Still to knit: body 7.6 g, left 7.7 g, right 7.7 g
      Fawn: enough (50 g left, 26.8 g needed).
        Still to knit: body 6.4 g, left 10.2 g, right 10.2 g
        This goes by the other colors, until you weigh Fawn again.
      """
    expect not output_of("next body").contains("Warning")
  })
}

test "a shortage is shown with each round, and counts pieces that aren't begun" with scenarios {
  with_pattern(sweater, () => {
    run_all(["weigh Moorit 28", "done body --through 2", "weigh Moorit 27"])

    // This is plenty for the body and one sleeve.
    expect output_of("weigh Moorit 20").contains("A weighing has to list every ball.")
    warning = """
      Warning: Moorit will be about 3 g short (20 g left, 23 g needed).
        Still to knit: body 7.6 g, left 7.7 g, right 7.7 g
      """
    expect output_of(each("next body", "next right", "status")).ends_with(warning)
    expect output_of("done body --through 5").ends_with("Still to knit: left 7.7 g, right 7.7 g")
    expect output_of("unravel body 2").ends_with(warning)

    expect output_of("weigh Moorit 20 --new 4").contains("Warning: Moorit will only just last")
    expect output_of("unweigh Moorit") == "Took back the weighing of 24 g of Moorit."
    expect output_of("status").ends_with(warning)

    // A change to one sleeve saves yarn on both.
    expect not output_of("change left use Fawn for Moorit").contains("Warning")
    expect output_of("yarn").contains("body 7.6 g, left 0 g, right 0 g")
  })
}

test "weighings that show no use of a color don't thin the rate that it borrows" with scenarios {
  with_pattern(sweater, () => {
    _ = output_of("weigh Fawn 15")
    measure_moorit()
    warning = "Warning: Fawn will be about 5.4 g short (15 g left, 20.4 g needed)."
    _ = output_of("done body --through 5")
    expect output_of("weigh Fawn 15").lines()[1] == warning
  })
}

test "a color that has run out is reported even with no rate" with scenarios {
  with_pattern(sweater, () => {
    _ = output_of("weigh Fawn 0")
    expect output_of("status")
      .ends_with("Warning: Fawn has run out.\n  Still to knit: body, left, right")
    expect output_of("weigh Fawn 25").contains("This corrects the weighing of 0 g.")
  })
}

test "a hat's three colors are followed through a change, weighings and an edit" with scenarios {
  hat = """
    color . Moorit
    color x Fawn
    color o Madder
    chart check
      x . . .
    piece hat
      cast on 12
      knit Moorit for 2 rounds
      knit check for 2 rounds
      knit Madder
      decrease 4 evenly on round 5
    """
  with_pattern(hat, () => {
    run_all(["weigh Moorit 10", "done hat --through 2", "weigh Moorit 7.6", "weigh Fawn 1.2"])
    expect output_of("yarn") == """
      Moorit: enough (7.6 g left, 2 g needed).
        Still to knit: hat 2 g
      Warning: Fawn will only just last (1.2 g left, 1.1 g needed).
        Still to knit: hat 1.1 g
        This goes by the other colors, until you weigh Fawn again.
      Madder: not weighed yet.
      """
    expect output_of("change hat use Madder for Fawn") == """
      Change 1 on hat, round 3: use Madder for Fawn
        hat will have it, for 5 rounds in all, ending with 8 stitches.
      hat, round 3 of 5: check row 1
        Change 1: use Madder for Fawn
        3 times: k3 Moorit, k1 Madder
        (12 stitches)
      """
    expect output_of("unweigh Moorit") == "Took back the weighing of 7.6 g of Moorit."
    expect output_of("weigh Madder 0") == """
      You have 0 g of Madder in all.
      Warning: Madder has run out.
        Still to knit: hat
      """
    expect output_of("done hat --through 4") == """
      hat, round 5 of 5: plain
        4 times: k2tog Madder, k1 Madder
        (8 stitches, from 12)
      Warning: Madder has run out.
        Still to knit: hat
      """
    write_file("pattern.txt", hat.replace("cast on 12", "cast on 16"))
    expect output_of("unravel hat 3")
      == "Unraveled hat to round 3.\n"
        + "To go on: pattern.txt no longer matches round 1 of hat, which is knitted. "
        + "Undo that edit, or unravel hat to round 0."
  })
}

test "weighing again corrects a slip, and unweigh brings the slip back" with scenarios {
  with_pattern(cuffs, () => {
    run_all(["weigh Fawn 50", "done left --through 2"])
    slip = each(49, 4, 400)
    _ = output_of("weigh Fawn {slip}")
    mistaken = output_of("yarn")
    expect output_of("weigh Fawn 40") == """
      You have 40 g of Fawn in all.
      This corrects the weighing of {slip} g. A weighing has to list every ball.
      Warning: Fawn will be about 50 g short (40 g left, 90 g needed).
        Still to knit: left 40 g, right 50 g
      """
    _ = output_of("unweigh Fawn")
    expect output_of("yarn") == mistaken
  })
}

test "the new balls of a corrected weighing are still new" with scenarios {
  with_pattern(cuffs, () => {
    run_all(["weigh Fawn 50", "done left --through 2", "weigh Fawn 4 --new 2x25"])
    expect output_of("weigh Fawn 44 2x25") == """
      You have 94 g of Fawn in all.
      This corrects the weighing of 54 g. A weighing has to list every ball.
      Fawn: enough (94 g left, 54 g needed).
        Still to knit: left 24 g, right 30 g
      """
  })
}

test "a weighing that goes against the knitting since the last one says so" with scenarios {
  with_pattern(cuffs, () => {
    run_all(["weigh Fawn 25", "done left --through 2"])
    expect output_of("weigh Fawn 50").contains("That's 25 g more than last time")
    _ = output_of("unravel left 1")
    expect output_of("weigh Fawn 40").contains("That's 10 g less than last time")
  })
}

test "only real weights are recorded" with scenarios {
  with_pattern(sweater, () => {
    word = each("-3", "1.234", "ten", "0x25", "2x", "1000001", "1e99")
    expect refusal_of("weigh Fawn {word}").starts_with("'{word}' isn't a weight in grams")
    expect refusal_of("weigh Fawn 10000x1000000") == "that's more than 1,000 kg of yarn"
    expect refusal_of("unweigh Fawn") == "Fawn hasn't been weighed"
  })
}

test "every ball after --new is a new one" with scenarios {
  with_pattern(sweater, () => {
    run_all(["weigh Moorit 14", "done body --through 2"])
    expect output_of("weigh Moorit 6 --new 7 7").lines()[1]
      == "Warning: Moorit will be about 3 g short (20 g left, 23 g needed)."
  })
}

test "a weighing begins with the balls that were there before" with scenarios {
  with_pattern(sweater, () => {
    result = run_command(each("weigh Fawn", "weigh Fawn --new 25", "weigh Fawn --new 2x25 40"))
    expect result.exit_code == 2 and result.stderr.contains("list the balls that you had")
    expect read_file("progress.json") is none
  })
}

type Weights = List<u8> where 1 <= it.size <= 4

// Each ball that's bought after the first may have a --new of its own.
test "only the totals of old and new balls matter, however they're listed" (
  kept: Weights,
  bought: Weights,
  repeats_option: [Bool; 4],
) with scenarios {
  with_pattern(sweater, () => {
    var command = "weigh Fawn"
    for grams in kept { command.add(" {grams}") }
    for at, grams in bought {
      command.add(if at == 0 or repeats_option[at] { " --new {grams}" } else { " {grams}" })
    }

    _ = output_of(command)
    saved = read_file("progress.json")
    _ = output_of("unweigh Fawn")
    _ = output_of(
      "weigh Fawn {kept.sum(grams => Int(grams))} --new {bought.sum(grams => Int(grams))}"
    )
    expect read_file("progress.json") == saved
  })
}
