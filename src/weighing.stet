// Records weighings, recounts them after a late change, and takes back a mistaken one.
import ./panel { Symbol }
import ./pattern { Color }
import ./progress { Change, Progress, Recount, RoundCount, SizeDifference, Weighing }
import ./project { Project }
import ./refusal { Refusal }
import ./yarn
import ./weights

const reminder = "A weighing has to list every ball."

pub fn latest(progress: Progress, color: Symbol) -> Weighing? {
  progress.weighings.last_where(weighing => weighing.color == color)
}

// Records the weights of all of a color's balls, and says what was recorded. `new_balls` weren't
// there at the weighing before.
pub fn record(edit project: Project, color: Color, balls: [Text], new_balls: [Text]) -> Text {
  weighing = Weighing {
    color: color.symbol,
    grams: weights.read_total(balls + new_balls),
    new_grams: weights.read_total(new_balls),
    lengths_knitted: yarn.lengths_knitted(project.forecasts(), color.symbol),
    stamp: project.progress.weighing_stamp(),
    rounds_done: project.pattern.pieces.map(piece => {
      RoundCount { piece: piece.name, rounds: project.rounds_done(piece) }
    }),
  }

  earlier = latest(project.progress, color.symbol)
  project.progress.weighings.push(weighing)

  var text = "You have {weights.describe(weighing.grams)} of {color.name} in all.\n"
  if earlier is some(before) {
    used = before.grams - weighing.old_grams()
    knitted = weighing.lengths_knitted - before.lengths_knitted
    difference = weights.describe(used.abs())
    if used != 0 and weighing.corrects(before) {
      text.add("This corrects the weighing of {weights.describe(before.grams)}. {reminder}\n")
    } else if used < 0 and knitted > 0 {
      text.add("That's {difference} more than last time, so it doesn't count toward the rate.\n")
    } else if used > 0 and knitted < 0 {
      text.add("That's {difference} less than last time, with no more of it knitted. {reminder}\n")
    }
  }

  text
}

// A late change has recounted this piece's rounds since `before`. Its yarn was really used when
// they were knitted, so each weighing since the change's own round was last knitted is recounted
// too.
pub fn recount(edit progress: Progress, before: Progress, piece: Str, change: Change) {
  require 1 <= change.round <= before.rounds(piece).size

  claim identical(progress, Progress { ..old progress, weighings: progress.weighings })
  claim if succeeds { progress.keeps_weights(before) } else { identical(progress, old progress) }
  claim if succeeds {
    progress.keeps_earlier_counts(before, before.rounds(piece)[change.round - 1])
  }

  round = before.rounds(piece)[change.round - 1]
  progress.weighings = List.filled_by(before.weighings.size, at => {
    weighing = before.weighings[at]
    missed = if weighing.precedes(round) {
      0
    } else {
      lengths_missed(weighing, before, progress, piece)
    }

    lengths_knitted = Size.of(weighing.lengths_knitted + missed) else fail too_large()

    // The same change may have been put into a like piece already.
    added = SizeDifference.of(lengths_added(before.weighings, at, change.number) + missed)
      else fail too_large()
    recounts = weighing.recounts.filter(each => each.change != change.number)
      + [Recount { change: change.number, added }]
    Weighing { ..weighing, lengths_knitted, recounts }
  })
}

// Takes off each weighing what this change added to it.
pub fn undo_recount(edit progress: Progress, number: Size) {
  claim identical(progress, Progress { ..old progress, weighings: progress.weighings })
  claim if succeeds {
    progress.undoes_recount(old progress, number)
  } else {
    identical(progress, old progress)
  }

  progress.weighings = List.filled_by(progress.weighings.size, at => {
    weighing = progress.weighings[at]
    lengths = weighing.lengths_knitted - lengths_added(progress.weighings, at, number)
    if lengths < 0 {
      fail Refusal {
        message: "another late change took off yarn that change {number} added to a weighing. "
          + "Forget that one first",
      }
    }

    lengths_knitted = Size.of(lengths) else fail too_large()
    recounts = weighing.recounts.filter(each => each.change != number)
    Weighing { ..weighing, lengths_knitted, recounts }
  })
}

fn too_large() -> Refusal {
  Refusal { message: "the weighings are too large to recount. Take one back with unweigh" }
}

// Returns what a change has added to the weighing at `at`. One that was made after the change goes
// by the weighing that it corrects, so that it stays a correction.
fn lengths_added(weighings: [Weighing], at: Size, number: Size) -> SizeDifference {
  weighing = weighings[at]
  if weighing.added_by(number) is some(added) { return added }
  for earlier in reverse weighings[..at] {
    if earlier.color != weighing.color { continue }
    if not weighing.corrects(earlier) { break }
    if earlier.added_by(number) is some(added) { return added }
  }

  0
}

// Returns how much more had been knitted at this weighing, now that the piece has been recounted.
fn lengths_missed(weighing: Weighing, before: Progress, after: Progress, piece: Str) -> Int {
  count = rounds_weighed(before, weighing, piece)
  counted = yarn.lengths_in(before.rounds(piece)[..count], weighing.color)

  // What was weighed was smaller, so it has been unraveled and these are other rounds.
  if counted > weighing.lengths_knitted { return 0 }
  yarn.lengths_in(after.rounds(piece)[..count], weighing.color) - counted
}

// Returns how many of the piece's rounds were already knitted at this weighing.
fn rounds_weighed(progress: Progress, weighing: Weighing, piece: Str) -> Size {
  rounds = progress.rounds(piece)
  if listed_rounds(progress, weighing) is some(listed) {
    return min(listed.first_where(each => each.piece == piece)?.rounds else 0, rounds.size)
  }

  // An older weighing doesn't say, so all the knitting since is taken to be in this piece.
  var since = -weighing.lengths_knitted, count = rounds.size
  for _, knitted in progress.pieces { since += yarn.lengths_in(knitted, weighing.color) }
  while since > 0 and count > 0 {
    since -= yarn.lengths_in(rounds[count - 1..count], weighing.color)
    count -= 1
  }

  count
}

// An older weighing that has since been corrected goes by its correction's list.
fn listed_rounds(progress: Progress, weighing: Weighing) -> [RoundCount]? {
  if weighing.rounds_done is some(listed) { return listed }
  correction = try progress.weighings.last_where(other => {
    other.color == weighing.color and other.corrects(weighing)
  })

  if correction.rounds_done is some(listed) { listed } else { none }
}

pub fn remove_latest(edit progress: Progress, color: Color) -> Text {
  at = progress.weighings.find_last_where(weighing => weighing.color == color.symbol)
    else fail Refusal { message: "{color.name} hasn't been weighed" }
  removed = progress.weighings.remove(at)
  "Took back the weighing of {weights.describe(removed.grams)} of {color.name}.\n"
}
