// A change that's recorded late, on a round that's already knitted.
part of project

// Puts a recorded change into the round that was really knitted with it.
pub fn Project.add_late(edit self, piece: Piece, change: Change) {
  require 1 <= change.round <= @rounds_done(piece)

  var rounds = copy @progress.rounds(piece.name)
  rounds[change.round - 1].changes.push(change.number)

  // A note moves no stitch, and the saved counts are truer than a chart that's been redrawn.
  if change.alteration is not :note(_) { rounds = @recounted(piece, rounds, change.round - 1) }
  @progress.pieces[piece.name] = rounds
}

// Returns the first `kept` rounds, and then the rest worked afresh, each with the changes it names.
fn Project.recounted(self, piece: Piece, rounds: [Knitted], kept: Size) -> List<Knitted> {
  var fresh = copy rounds[..kept]
  for at in kept..rounds.size {
    from = fresh.last()?.place else @first_place(piece)
    made = @progress.changes_in(rounds[at])
    next = @round_with(piece, at + 1, from, made) else panic("shaping adds or skips no round")
    fresh.push(Knitted.of(next, made))
  }

  fresh
}
