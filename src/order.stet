// A joined piece is knitted only while all of its sources are finished.
part of project

// This can be told even if the next round can't be knitted.
pub fn Project.has_rounds_left(self, piece: Piece) -> Bool {
  position = @progress.rounds(piece.name).last()?.place.position() else Position {}
  due = @progress.changes_on(piece, @rounds_done(piece) + 1)
  not position.next(alterations_of(due)).is_past_end(piece.plan)
}

// A joined piece whose rounds are all skipped still has to wait for its own sources.
fn Project.is_finished(self, piece: Piece) -> Bool {
  not @has_rounds_left(piece)
    and not @pattern.leading_to(piece).any(above => @has_rounds_left(above))
}

// Returns the names of the piece's sources that are unfinished.
fn Project.awaited(self, piece: Piece) -> List<Text> {
  @pattern.sources(piece).filter(source => not @is_finished(source)).map(source => source.name)
}

pub fn Project.is_waiting(self, piece: Piece) -> Bool { not @awaited(piece).is_empty() }

pub fn Project.why_waiting(self, piece: Piece) -> Text? {
  if not @is_waiting(piece) { return none }
  "{piece.name} is waiting for {@awaited(piece).join(", ")}"
}

// Refuses a command or an edit that has left a source of a begun piece unfinished.
pub fn Project.check_order(self, cause: Str = "that") {
  for piece in @pattern.pieces { @check_sources(piece, cause) }
}

fn Project.check_sources(self, piece: Piece, cause: Str) {
  if @rounds_done(piece) > 0 and @is_waiting(piece) {
    fail under_join(piece, "{cause} would leave {@awaited(piece).join(", ")} unfinished")
  }
}

// Unraveling is how a bad edit is mended, so this looks only at the joins that lead from the piece.
pub fn Project.check_unraveled(self, name: Str) {
  for joined in @pattern.joined_from([name]) {
    @check_sources(joined, "that")

    // A skip or an edit can end the source just where it's unraveled to, but with other stitches.
    first = @progress.rounds(joined.name).first() else continue
    @check_rounds(joined, @first_place(joined), [first]) catch _ {
      fail under_join(joined, "that would alter how {name} ends")
    }
  }
}

fn under_join(joined: Piece, problem: Str) -> Refusal {
  Refusal {
    message: "{problem}, but {joined.name} is begun. "
      + "Unravel {joined.name} to round 0 first, which undoes the join",
  }
}
