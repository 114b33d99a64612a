// What recording a change has to do, as `changes.record` and `commands.run` claim.
part of changes

// Whether the piece has been given a change on this round. That's a new one, unless the piece was
// knitted without just such a change.
pub spec fn is_recorded(
  before: Project,
  after: Project,
  piece: Piece,
  round: Int,
  is_copied: Bool,
) -> Bool {
  made = new_change(before, after) else return is_caught_up(before, after, piece, round)
  after.progress.changes == before.progress.changes + [made]
    and every other in before.progress.changes { other.number != made.number }
    and made.round == round
    and is_addressed(made, piece, is_copied)
    and doubles_none(before, piece, made)
    and (round > before.rounds_done(piece) or is_put_in(before, after, piece, made))
}

// Returns the change that has been added to the list, if one has.
pub spec fn new_change(before: Project, after: Project) -> Change? {
  if after.progress.changes.size > before.progress.changes.size {
    after.progress.changes.last()
  } else {
    none
  }
}

// Whether the change is recorded for this piece, for those like it if it's copied, and for no
// others. Each of them keeps it, whatever a later edit makes of that piece.
pub spec fn is_addressed(made: Change, piece: Piece, is_copied: Bool) -> Bool {
  alike = piece.plan.piece_names
  made.piece == piece.name
    and made.is_copied == is_copied
    and every name: Text {
      made.copied_to.has(name) == (is_copied and name != piece.name and alike.has(name))
    }
    and every edited: Piece {
      if edited.name == piece.name or (is_copied and alike.has(edited.name)) { made.is_for(edited) }
    }
}

// Whether the piece wasn't knitted without just such a change already.
pub spec fn doubles_none(before: Project, piece: Piece, made: Change) -> Bool {
  every other in before.progress.changes {
    if before.progress.was_knitted_without(piece, other) {
      other.round != made.round or other.alteration != made.alteration
    }
  }
}

// Whether no change is new, and the piece has been given one that this round was knitted without.
pub spec fn is_caught_up(before: Project, after: Project, piece: Piece, round: Int) -> Bool {
  after.progress.changes == before.progress.changes and any change in before.progress.changes {
    change.round == round
      and before.progress.was_knitted_without(piece, change)
      and is_put_in(before, after, piece, change)
  }
}

// Whether the change is one that may be late, and the piece's knitted rounds now have it, but no
// weighing from before its round does.
pub spec fn is_put_in(before: Project, after: Project, piece: Piece, change: Change) -> Bool {
  was = before.progress.rounds(piece.name)
  change.alteration is :shape(_) | :skip_shaping | :note(_)
    and after.is_recount(piece, change, was, after.progress.rounds(piece.name))
    and after.progress.keeps_earlier_counts(before.progress, was[change.round - 1])
}

// Whether a change on this round of this piece has left alone all that it should.
pub spec fn keeps_rest(before: Progress, after: Progress, piece: Str, round: Int) -> Bool {
  done = before.rounds(piece).size
  after.rounds(piece).size == done
    and after.keeps_weights(before)
    and every other: Text {
      other == piece or identical(after.rounds(other), before.rounds(other))
    }
    and if round > done {
      identical(after.pieces, before.pieces) and after.weighings == before.weighings
    }
}

// Whether each piece that was up to date still is, unless it has knitted the new change's round.
// The piece that the change was made on stays so even then, but for the cases that src/in_time.stet
// leaves out. Only a piece that wasn't up to date is given a change that isn't new.
pub spec fn keeps_up_to_date(before: Project, after: Project, piece: Piece) -> Bool {
  made = new_change(before, after) else return not before.is_up_to_date(piece)
  every other: Piece {
    if before.is_up_to_date(other) and not after.has_passed(other, made) {
      after.is_up_to_date(other)
    }
  }
    and if before.is_up_to_date(piece) and before.can_stay_up_to_date(made) {
      after.is_up_to_date(piece)
    }
}
