// Records weighings, and takes back a mistaken one.
import ./panel { Symbol }
import ./pattern { Color }
import ./progress { Progress, RoundCount, Weighing }
import ./project { Project }
import ./refusal { Refusal }
import ./yarn
import ./weights

const reminder = "A weighing has to list every ball."

pub fn latest(progress: Progress, color: Symbol) -> Weighing? {
  progress.weighings.last_where(weighing => weighing.color == color)
}

// Records the weights of all of a color's balls, and says what was recorded. `new_balls` weren't
// there at the weighing before.
pub fn record(edit project: Project, color: Color, balls: [Text], new_balls: [Text]) -> Text {
  weighing = Weighing {
    color: color.symbol,
    grams: weights.read_total(balls + new_balls),
    new_grams: weights.read_total(new_balls),
    lengths_knitted: yarn.lengths_knitted(project.forecasts(), color.symbol),
    stamp: project.progress.weighing_stamp(),
    rounds_done: project.pattern.pieces.map(piece => {
      RoundCount { piece: piece.name, rounds: project.rounds_done(piece) }
    }),
  }

  earlier = latest(project.progress, color.symbol)
  project.progress.weighings.push(weighing)

  var text = "You have {weights.describe(weighing.grams)} of {color.name} in all.\n"
  if earlier is some(before) {
    used = before.grams - weighing.old_grams()
    knitted = weighing.lengths_knitted - before.lengths_knitted
    difference = weights.describe(used.abs())
    if used != 0 and weighing.corrects(before) {
      text.add("This corrects the weighing of {weights.describe(before.grams)}. {reminder}\n")
    } else if used < 0 and knitted > 0 {
      text.add("That's {difference} more than last time, so it doesn't count toward the rate.\n")
    } else if used > 0 and knitted < 0 {
      text.add("That's {difference} less than last time, with no more of it knitted. {reminder}\n")
    }
  }

  text
}

pub fn remove_latest(edit progress: Progress, color: Color) -> Text {
  at = progress.weighings.find_last_where(weighing => weighing.color == color.symbol)
    else fail Refusal { message: "{color.name} hasn't been weighed" }
  removed = progress.weighings.remove(at)
  "Took back the weighing of {weights.describe(removed.grams)} of {color.name}.\n"
}
