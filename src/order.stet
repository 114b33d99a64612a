// A joined piece is knitted only while all of its sources are finished.
part of project

// This can be told even if the next round can't be knitted.
pub fn Project.has_rounds_left(self, piece: Piece) -> Bool {
  position = @progress.rounds(piece.name).last()?.place.position() else Position {}
  due = @progress.changes_on(piece, @rounds_done(piece) + 1)
  not position.next(alterations_of(due)).is_past_end(piece.plan)
}

// A joined piece whose rounds are all skipped still has to wait for its own sources.
fn Project.is_finished(self, piece: Piece) -> Bool {
  not @has_rounds_left(piece)
    and not @pattern.leading_to(piece).any(above => @has_rounds_left(above))
}

// Returns the names of the piece's sources that are unfinished.
fn Project.awaited(self, piece: Piece) -> List<Text> {
  @pattern.sources(piece).filter(source => not @is_finished(source)).map(source => source.name)
}

pub fn Project.is_waiting(self, piece: Piece) -> Bool { not @awaited(piece).is_empty() }

pub fn Project.why_waiting(self, piece: Piece) -> Text? {
  if not @is_waiting(piece) { return none }
  "{piece.name} is waiting for {@awaited(piece).join(", ")}"
}
