// A late change alters how much yarn had been knitted at the weighings since its round. This
// recounts them, and undoes that when the change is forgotten.
import ./older_weighing
import ./progress { Change, Progress, Recount, SizeDifference, Weighing }
import ./refusal { Refusal }
import ./yarn

// A late change has recounted this piece's rounds since `before`. Its yarn was really used when
// they were knitted, so each weighing since the change's own round was last knitted is recounted
// too.
pub fn apply(edit progress: Progress, before: Progress, piece: Str, change: Change) {
  require 1 <= change.round <= before.rounds(piece).size

  claim identical(progress, Progress { ..old progress, weighings: progress.weighings })
  claim if succeeds { progress.keeps_weights(before) } else { identical(progress, old progress) }
  claim if succeeds {
    progress.keeps_earlier_counts(before, before.rounds(piece)[change.round - 1])
  }

  round = before.rounds(piece)[change.round - 1]
  progress.weighings = List.filled_by(before.weighings.size, at => {
    weighing = before.weighings[at]
    gain = if weighing.precedes(round) { 0 } else { miscount(weighing, before, progress, piece) }
    lengths_knitted = Size.of(weighing.lengths_knitted + gain) else fail too_large()

    // The same change may have been put into a like piece already.
    added = SizeDifference.of(added_so_far(before.weighings, at, change.number) + gain)
      else fail too_large()
    recounts = weighing.recounts.filter(each => each.change != change.number)
      + [Recount { change: change.number, added }]
    Weighing { ..weighing, lengths_knitted, recounts }
  })
}

// Returns how much more had been knitted at this weighing than it counted, now that the piece's
// rounds have been recounted.
fn miscount(weighing: Weighing, before: Progress, after: Progress, piece: Str) -> Int {
  weighed = weighing.listed_rounds(piece) else older_weighing.guess_rounds(before, weighing, piece)

  // Any of those rounds that are now unraveled can't be recounted, and keep their old counts.
  count = min(weighed, before.rounds(piece).size)
  counted = yarn.lengths_in(before.rounds(piece)[..count], weighing.color)

  // The stamps only vouch for the change's own round, and older files have none. The rounds after
  // it may have been unraveled and knitted again. If they now hold more than the weighing counted
  // in all, they can't be the ones that were weighed, and a recount could take it below zero.
  if counted > weighing.lengths_knitted { return 0 }
  yarn.lengths_in(after.rounds(piece)[..count], weighing.color) - counted
}

// Takes off each weighing what this change added to it.
pub fn undo(edit progress: Progress, number: Size) {
  claim identical(progress, Progress { ..old progress, weighings: progress.weighings })
  claim if succeeds {
    progress.undoes_recount(old progress, number)
  } else {
    identical(progress, old progress)
  }

  progress.weighings = List.filled_by(progress.weighings.size, at => {
    weighing = progress.weighings[at]
    lengths = weighing.lengths_knitted - added_so_far(progress.weighings, at, number)
    if lengths < 0 {
      fail Refusal {
        message: "another late change took off yarn that change {number} added to a weighing. "
          + "Forget that one first",
      }
    }

    lengths_knitted = Size.of(lengths) else fail too_large()
    recounts = weighing.recounts.filter(each => each.change != number)
    Weighing { ..weighing, lengths_knitted, recounts }
  })
}

// Returns what a change's recounts have added so far to the weighing at `at`. One that was made
// after the change has no recount of its own. It inherits that of the weighing that it corrects, so
// that it stays a correction.
fn added_so_far(weighings: [Weighing], at: Size, number: Size) -> SizeDifference {
  weighing = weighings[at]
  if weighing.recount_for(number) is some(own) { return own.added }
  for earlier in reverse weighings[..at] {
    if earlier.color != weighing.color { continue }
    if not weighing.corrects(earlier) { break }
    if earlier.recount_for(number) is some(inherited) { return inherited.added }
  }

  0
}

fn too_large() -> Refusal {
  Refusal { message: "the weighings are too large to recount. Take one back with unweigh" }
}
