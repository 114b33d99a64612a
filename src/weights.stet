// Reads weights as the knitter types them, and prints them.
import ./panel { Count }
import ./progress { Grams, Weight }
import ./refusal { Refusal }

pub fn describe(grams: Grams) -> Text { "{grams.text().without_trailing_zeros()} g" }

// Each word is one ball's weight, or so many balls of one weight.
pub fn read_total(words: [Text]) -> Weight {
  var total: Grams = 0
  for word in words {
    total += read_balls(word) else fail Refusal {
      message: "'{word}' isn't a weight in grams, such as 12.5, or 4x25 for four balls of 25",
    }
  }

  Weight.of(total) else fail Refusal { message: "that's more than 1,000 kg of yarn" }
}

fn read_balls(word: Str) -> Grams? {
  (count, grams) = if word.cut('x') is (before, some(after)) {
    (before, after)
  } else {
    ("1", word)
  }

  balls = try Count.of(try count.parse_digits(10))
  each = try Weight.of(try Grams.read(grams.trim_suffix("g")))
  each * balls
}
