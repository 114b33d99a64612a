// Tries out the pieces that a change is for, so that recording or forgetting it leads to no dead
// end.
import ./pattern { Piece }
import ./progress { Change }
import ./project { Project }

// What can be finished. The last two are kept apart, since a joined piece may have been fitted to a
// sleeve as it was knitted, and `forget` then has to guard the one that still holds.
pub type Check =
  | pieces                // each piece that the change is for, however far it's unraveled
  | joins_as_knitted      // the pieces that are joined from those, if nothing is unraveled
  | joins_once_unraveled  // the same, however far any one of those pieces is unraveled

// Fails with the first round that couldn't be knitted.
pub fn demand(project: Project, change: Change, checks: [Check]) {
  pieces = project.pieces_for(change)
  for check in checks {
    match check {
      :pieces => for piece in pieces { check_piece(project, piece) }
      :joins_as_knitted => check_joins(project, pieces.map(piece => piece.name))
      :joins_once_unraveled => for piece in pieces { check_joins_once_unraveled(project, piece) }
    }
  }
}

// Returns the checks that the project passes.
pub fn passed(project: Project, change: Change) -> List<Check> {
  Check.all.filter(check => {
    demand(project, change, [check]) catch _ { return false }
    true
  })
}

fn check_piece(project: Project, piece: Piece) {
  _ = project.forecast(piece)
  for round in rounds_lacking_changes(project, piece) {
    _ = unraveled(copy project, piece, round - 1).forecast(piece)
  }
}

fn check_joins(project: Project, sources: [Text]) {
  for joined in project.pattern.joined_from(sources) { _ = project.forecast(joined) }
}

fn check_joins_once_unraveled(project: Project, source: Piece) {
  for round in rounds_lacking_changes(project, source) {
    check_joins(unraveled(copy project, source, round - 1), [source.name])
  }
}

// Unraveling only alters what's ahead of a piece if it goes back past one of these rounds.
fn rounds_lacking_changes(project: Project, piece: Piece) -> List<Size> {
  project.progress.changes
    .filter(change => project.progress.was_knitted_without(piece, change))
    .map(change => change.round)
}

// Any joins that lead from the piece are undone too.
fn unraveled(take project: Project, piece: Piece, last: Int) -> Project {
  for joined in project.pattern.joined_from([piece.name]) {
    project.progress.unravel(joined.name, 0)
  }

  project.unravel(piece.name, last)
  project
}
