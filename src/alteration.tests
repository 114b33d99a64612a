import ./pattern_file
import ./refusal { Refusal }

fn reworded(text: Str) -> Text {
  pattern = pattern_file.parse("color . Moorit\ncolor x Fawn\npiece body\ncast on 8 + 8\nknit x")
  plan = pattern.pieces[0].plan
  describe(parse(text, pattern, plan), pattern, 2)
}

test "an alteration is described in the words that make it" {
  text = each(
    "increase 2 at both ends in each panel",
    "decrease 1 evenly in panel 2",
    "skip shaping",
    "add 1 round",
    "skip 1200 rounds",
    "use Fawn for Moorit",
    "note 3 mm needles, from here",
  )
  expect reworded(text) == text
}

expect reworded("Use x for .") == "use Fawn for Moorit"
expect reworded("note a\u{1b}b") == "note a\u{fffd}b"
expect reworded("note") fails Refusal { message: "expected the note's text" }

expect reworded("add 2 rounds now") fails Refusal {
  message: "expected nothing more, but found 'now'",
}

expect reworded("use Red for Fawn") fails Refusal {
  message: "there's no color 'Red'. The pattern has Moorit, Fawn",
}
