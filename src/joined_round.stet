// The proof that a joined piece's round 1 carries on from the stitches that its sources left.
part of project

// Returns where the piece of this name was left, if it has been knitted to its end.
pub spec fn Project.saved_end(self, name: Str) -> Place? {
  last = try @progress.rounds(name).last()
  is_at_end = every piece in @pattern.pieces { piece.name != name or @is_at_end(piece) }
  if is_at_end { last.place } else { none }
}

pub spec fn Project.has_saved_ends(self, ends: Ends) -> Bool {
  every name: Text {
    if ends.get(name) is some(end) and @saved_end(name) is some(saved) { identical(end, saved) }
  }
}

// `taken` is the term for the panel at `at`, and `end` is where its source was left.
pub proof fn joining_keeps_every_stitch(
  project: Project,
  piece: Piece,
  at: Size,
  taken: Taken,
  end: Place,
) {
  require project.rounds_done(piece) == 0
  require piece.plan.beginning is :join(terms) and at < terms.size and terms[at] == :taken(taken)
  require project.saved_end(taken.source) is some(saved) and identical(saved, end)

  // Each stitch is either worked or held.
  claim if project.next_round(piece) returns some(first) {
    worked = first.stitches[at].sum(stitch => stitch.uses)
    end.panels.get(taken.panel - 1) is some(whole)
      and taken.held_first + worked + taken.held_last == whole.stitches
  }

  // Unless the panel is shaped evenly, a new stitch is worked into the source's stitch in its
  // column.
  claim if project.next_round(piece) returns some(first) and project.place(piece) returns start {
    whole = end.panels[taken.panel - 1]
    after = first.place.panels[at]
    due = changes_due(project.progress.changes, piece, 1).map(change => change.alteration)
    round.is_shaped_evenly(piece.plan, start, first.place, due, at + 1)
      or (after.middle_column == whole.middle_column
        and is_stacked(
          first.stitches[at],
          whole.first_column + taken.held_first - after.first_column,
          whole.stitches - taken.held_first - taken.held_last,
        ))
  }

  if project.next_round(piece) returns some(first) and project.place(piece) returns start {
    due = changes_due(project.progress.changes, piece, 1).map(change => change.alteration)
    prove at < start.panels.size and join.is_taken_from(end, taken, start.panels[at])
    prove round.work_out(piece.plan, start, due) returns some(same) and identical(same, first)
    prove round.is_shaped_evenly(piece.plan, start, first.place, due, at + 1)
      or round.keeps_columns(start.panels[at], first.stitches[at], first.place.panels[at])
  }
}
