// Records weighings, and takes back a mistaken one.
import ./panel { Count, Symbol }
import ./pattern { Color }
import ./progress { Grams, Progress, Weighing, Weight }
import ./project { Project }
import ./refusal { Refusal }
import ./yarn

const reminder = "A weighing has to list every ball."

pub fn latest(progress: Progress, color: Symbol) -> Weighing? {
  progress.weighings.last_where(weighing => weighing.color == color)
}

// Records the weights of all of a color's balls, and says what was recorded. `new_balls` weren't
// there at the weighing before.
pub fn record(edit project: Project, color: Color, balls: [Text], new_balls: [Text]) -> Text {
  weighing = Weighing {
    color: color.symbol,
    grams: total_weight(balls + new_balls),
    new_grams: total_weight(new_balls),
    lengths_knitted: yarn.lengths_knitted(project.forecasts(), color.symbol),
  }

  earlier = latest(project.progress, color.symbol)
  project.progress.weighings.push(weighing)

  var text = "You have {describe(weighing.grams)} of {color.name} in all.\n"
  if earlier is some(before) {
    used = before.grams - weighing.old_grams()
    knitted = weighing.lengths_knitted - before.lengths_knitted
    if used != 0 and weighing.corrects(before) {
      text.add("This corrects the weighing of {describe(before.grams)}. {reminder}\n")
    } else if used < 0 and knitted > 0 {
      text.add(
        "That's {describe(-used)} more than last time, so it doesn't count toward the rate.\n"
      )
    } else if used > 0 and knitted < 0 {
      text.add(
        "That's {describe(used)} less than last time, with no more of it knitted. {reminder}\n"
      )
    }
  }

  text
}

pub fn remove_latest(edit progress: Progress, color: Color) -> Text {
  at = progress.weighings.find_last_where(weighing => weighing.color == color.symbol)
    else fail Refusal { message: "{color.name} hasn't been weighed" }
  removed = progress.weighings.remove(at)
  "Took back the weighing of {describe(removed.grams)} of {color.name}.\n"
}

pub fn describe(grams: Grams) -> Text { "{grams.text().without_trailing_zeros()} g" }

fn total_weight(words: [Text]) -> Weight {
  var total: Grams = 0
  for word in words {
    total += read_balls(word) else fail Refusal {
      message: "'{word}' isn't a weight in grams, such as 12.5, or 4x25 for four balls of 25",
    }
  }

  Weight.of(total) else fail Refusal { message: "that's more than 1,000 kg of yarn" }
}

fn read_balls(word: Str) -> Grams? {
  (count, grams) = if word.cut('x') is (before, some(after)) {
    (before, after)
  } else {
    ("1", word)
  }

  balls = try Count.of(try count.parse_digits(10))
  each = try Weight.of(try Grams.read(grams.trim_suffix("g")))
  each * balls
}
