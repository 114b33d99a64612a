// A joined piece is knitted only while all of its sources are finished.
part of project

// Whether the piece has knitted all of its plan's rounds, with those that are added or skipped.
pub spec fn Project.is_at_end(self, piece: Piece) -> Bool {
  rounds = @progress.rounds(piece.name)
  left = round.rounds_before(piece.plan, piece.plan.bands.size)
    - (rounds.last()?.place.pattern_round else 0)
  due = changes_due(@progress.changes, piece, rounds.size + 1).map(change => change.alteration)
  added =
    (rounds.last()?.place.extra_rounds else 0) + due.sum(alteration => alteration.rounds_added())
  left < 0 or left + added <= 0
}

pub spec fn Project.are_sources_at_end(self, piece: Piece) -> Bool {
  every source in @pattern.pieces {
    if piece.plan.takes_from(source.name) { @is_at_end(source) }
  }
}

// No piece has a round knitted while one of its sources has a round left.
pub spec fn Project.is_in_order(self) -> Bool {
  every piece in @pattern.pieces {
    @progress.rounds(piece.name).is_empty() or @are_sources_at_end(piece)
  }
}

// This can be told even if the next round can't be knitted.
fn Project.has_rounds_left(self, piece: Piece) -> Bool {
  claim result == not @is_at_end(piece)

  position = @progress.rounds(piece.name).last()?.place.position() else Position {}
  due = @progress.changes_on(piece, @rounds_done(piece) + 1)
  not position.next(alterations_of(due)).is_past_end(piece.plan)
}

// A joined piece whose rounds are all skipped still has to wait for its own sources.
fn Project.is_finished(self, piece: Piece) -> Bool {
  not @has_rounds_left(piece)
    and not @pattern.leading_to(piece).any(above => @has_rounds_left(above))
}

// Returns the names of the piece's sources that are unfinished.
fn Project.awaited(self, piece: Piece) -> List<Text> {
  @pattern.sources(piece).filter(source => not @is_finished(source)).map(source => source.name)
}

pub fn Project.is_waiting(self, piece: Piece) -> Bool {
  claim result or @are_sources_at_end(piece)
  claim if result { piece.plan.is_joined() }

  not @awaited(piece).is_empty()
}

pub fn Project.why_waiting(self, piece: Piece) -> Text? {
  if not @is_waiting(piece) { return none }
  "{piece.name} is waiting for {@awaited(piece).join(", ")}"
}

// Refuses a command or an edit that has left a source of a begun piece unfinished.
pub fn Project.check_order(self, cause: Str = "that") {
  claim if succeeds { @is_in_order() }

  for piece in @pattern.pieces { @check_sources(piece, cause) }
}

fn Project.check_sources(self, piece: Piece, cause: Str) {
  if @rounds_done(piece) > 0 and @is_waiting(piece) {
    fail under_join(piece, "{cause} would leave {@awaited(piece).join(", ")} unfinished")
  }
}

// Refuses an unraveling or a late change that has moved this piece's end from under a begun join.
// Unraveling is how a bad edit is mended, so this looks only at the joins that lead from the piece.
pub fn Project.check_joins_from(self, name: Str) {
  claim if succeeds {
    every piece in @pattern.pieces {
      if piece.plan.takes_from(name) {
        @progress.rounds(piece.name).is_empty() or @are_sources_at_end(piece)
      }
    }
  }

  for joined in @pattern.joined_from([name]) {
    @check_sources(joined, "that")

    // The source may still be finished, but with other stitches. A late change can do that, and so
    // can a skip or an edit that ends the source just where it's unraveled to.
    first = @progress.rounds(joined.name).first() else continue
    @check_rounds(joined, @first_place(joined), [first]) catch _ {
      fail under_join(joined, "that would alter how {name} ends")
    }
  }
}

fn under_join(joined: Piece, problem: Str) -> Refusal {
  Refusal {
    message: "{problem}, but {joined.name} is begun. "
      + "Unravel {joined.name} to round 0 first, which undoes the join",
  }
}
