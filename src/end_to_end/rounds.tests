// Printing a round, recording it and unraveling it.
import server/scenarios { read_file, write_file }
import ../main { output_of, refusal_of, with_pattern }
import ./patterns { sweater }

test "each piece keeps its own place" with scenarios {
  with_pattern(sweater, () => {
    expect output_of("next left") == """
      left, round 1 of 8: cross row 1
        First cast on 16, and join.
        k1 Moorit
        3 times: k1 Fawn, k3 Moorit
        k1 Fawn, k2 Moorit
        (16 stitches)
      """
    expect output_of("done left") == """
      left, round 2 of 8: cross row 2
        M1 Moorit
        4 times: k3 Fawn, k1 Moorit
        M1 Fawn
        (18 stitches, from 16)
      """
    expect output_of("done body --through 3") == """
      body, round 4 of 5: cross row 2
        k2tog Fawn, k1 Fawn
        3 times: k1 Moorit, k3 Fawn
        k1 Moorit, k2 Fawn, k2tog Fawn
        slip marker
        k2tog Fawn, k1 Fawn
        3 times: k1 Moorit, k3 Fawn
        k1 Moorit, k2 Fawn, k2tog Fawn
        (36 stitches, from 40)
      """
    expect output_of("done body --through 5")
      == "body is finished: 5 rounds, ending with 36 stitches."
    expect output_of("status") == """
      Piece  Rounds done  Stitches now  Next
      body        5 of 5            36  finished
      left        1 of 8            16  cross row 2
      right       0 of 8             -  cross row 1
      """
  })
}

test "a long round is wrapped, and decreases side by side are counted" with scenarios {
  hat = """
    chart wide
      x x x x x x x x x x x x . . . . . x x x x . . . x x . x x . . . x x x x . . . . .
    piece hat
      cast on 82
      knit wide
      knit Fawn
      decrease 41 evenly on round 2
    """
  with_pattern("{sweater}\n{hat}", () => {
    expect output_of("next hat") == """
      hat, round 1 of 2: wide row 1
        First cast on 82, and join.
        2 times: k5 Moorit, k4 Fawn, k3 Moorit, k2 Fawn, k1 Moorit, k2 Fawn,
                 k3 Moorit, k4 Fawn, k5 Moorit, k12 Fawn
        (82 stitches)
      """
    expect output_of("done hat") == """
      hat, round 2 of 2: plain
        k2tog Fawn x41
        (41 stitches, from 82)
      """
  })
}

test "only the rounds that are left can be recorded" with scenarios {
  with_pattern(sweater, () => {
    _ = output_of("done left --through 2")
    round = each("-1", "2", "9")
    expect refusal_of("done left --through={round}") == "left has rounds 3 to 8 left to knit"
    _ = output_of("done left --through 8")
    expect refusal_of("done left") == "left is finished"
    expect refusal_of("done hat") == "there's no piece 'hat'. The pattern has body, left, right"
  })
}

test "a mistake in the pattern is reported before its round is reached" with scenarios {
  with_pattern(sweater.replace("cast on 16", "cast on"), () => {
    expect refusal_of("status")
      == "pattern.txt, line 16: expected a number of stitches, from 1 to 10000"
    write_file("pattern.txt", sweater + "\ndecrease 10 at both ends on round 8")
    expect refusal_of("next left") == "left, round 8: the shaping would leave no stitches"
  })
}

test "unraveling to a round restores all that was saved and printed there" with scenarios {
  with_pattern(sweater, () => {
    round = each(1..8)
    _ = output_of("done body")
    printed = output_of("done left --through {round}")
    saved = read_file("progress.json")
    _ = output_of("done left --through 8")
    expect output_of("unravel left {round}") == "Unraveled left to round {round}.\n{printed}"
    expect read_file("progress.json") == saved
  })
}

test "unraveling only goes back" with scenarios {
  with_pattern(sweater, () => {
    expect refusal_of("unravel left 0") == "left hasn't been begun"
    expect refusal_of("unravel hat 0").starts_with("there's no piece 'hat'")
    first = output_of("next left")
    _ = output_of("done left --through 3")
    expect refusal_of("unravel left {each(-1, 3, 4)}")
      == "left can be unraveled to a round from 0 to 2"
    expect output_of("unravel left 0") == "Unraveled left to its cast-on.\n{first}"
  })
}
