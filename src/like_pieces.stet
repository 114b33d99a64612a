// The proof that pieces which are alike are knitted alike.
part of project

// The round that the second sleeve is given is the one that was recorded for the first.
pub proof fn like_pieces_get_the_same_rounds(project: Project, first: Piece, second: Piece) {
  spec done = project.rounds_done(second)

  require first.is_like(second), done < project.rounds_done(first)
  require project.is_up_to_date(first), project.is_up_to_date(second)
  require shares_changes(project.progress.changes, first, second, done + 1)

  claim if project.next_round(second) returns given {
    changes = changes_due(project.progress.changes, second, done + 1)
    given is some(next) and project.progress.rounds(first.name)[done].is_record_of(next, changes)
  }

  like_pieces_keep_step(project, first, second, done)
  like_pieces_get_the_same_changes(project.progress.changes, first, second, done + 1)
}

// Whether no change up to round `last` is for just one of these pieces.
pub spec fn shares_changes(changes: [Change], a: Piece, b: Piece, last: Int) -> Bool {
  every change in changes { change.round > last or is_for_both_or_neither(change, a, b) }
}

pub spec fn is_for_both_or_neither(change: Change, a: Piece, b: Piece) -> Bool {
  change.is_copied or (change.piece != a.name and change.piece != b.name)
}

// Of two pieces that are alike, each gets every change that's made on either, in the same order
// and on the same round, unless it was meant for one alone.
pub proof fn like_pieces_get_the_same_changes(changes: [Change], a: Piece, b: Piece, number: Int) {
  require a.plan.piece_names == b.plan.piece_names
  require a.plan.piece_names.has(a.name), b.plan.piece_names.has(b.name)
  require every change in changes {
    change.round != number or is_for_both_or_neither(change, a, b)
  }

  claim changes_due(changes, a, number) == changes_due(changes, b, number)
  claim every change in changes {
    if change.piece == a.name and change.round == number {
      changes_due(changes, b, number).has(change)
    }
  }
}

proof fn like_pieces_keep_step(project: Project, a: Piece, b: Piece, done: Int) {
  require a.is_like(b), 0 <= done <= min(project.rounds_done(a), project.rounds_done(b))
  require project.is_up_to_date(a), project.is_up_to_date(b)
  require shares_changes(project.progress.changes, a, b, done)
  decreases done
  claim a.plan.beginning is :cast_on(counts)
    and identical(
      place_after(round.cast_on(counts), project.progress.rounds(a.name), done),
      place_after(round.cast_on(counts), project.progress.rounds(b.name), done),
    )

  if done > 0 {
    like_pieces_keep_step(project, a, b, done - 1)
    like_pieces_get_the_same_changes(project.progress.changes, a, b, done)
  }
}
