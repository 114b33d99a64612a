// A change keeps its round number, so adding or skipping earlier rounds can make it miss a piece.
import ./pattern { Piece }
import ./progress { Change }
import ./project { Project }
import ./round { Position }

pub table Fit     | is_miss: Bool {
  fits            | false
  ends_piece      | false
  too_late        | true
  nothing_to_skip | true
}

pub data Miss { change: Change, piece: Text }

// Says how a change falls on a piece that it's for.
pub fn fit(project: Project, piece: Piece, change: Change) -> Fit {
  fit_among(project, piece, project.positions(piece), change)
}

fn fit_among(project: Project, piece: Piece, positions: [Position], change: Change) -> Fit {
  from = positions.get(change.round - 1) else return :too_late
  if positions.get(change.round) is some(to) {
    is_idle = change.alteration is :skip_shaping and not round.has_shaping(piece.plan, from, to)
    return if is_idle { :nothing_to_skip } else { :fits }
  }

  // The piece ends just before the change's round, which may be the work of a skip there.
  due = project.progress.changes_on(piece, change.round)
  would_go_on = not from.next([]).is_past_end(piece.plan)
    or due.any(other => other.alteration is :add_rounds(_))
  if change.alteration is :skip_rounds(_) and would_go_on { :ends_piece } else { :too_late }
}

// Returns the misses by change number, and then in the pattern's order of pieces.
fn find_all(project: Project) -> List<Miss> {
  var found = List<Miss>()
  for piece in project.pattern.pieces {
    positions = project.positions(piece)
    for change in project.progress.changes {
      if change.is_for(piece) and fit_among(project, piece, positions, change).is_miss {
        found.push(Miss { change, piece: piece.name })
      }
    }
  }

  found.sorted_by(miss => miss.change.number)
}

// Returns where the changes that were there before have since come to miss.
pub fn find_new(before: Project, after: Project) -> List<Miss> {
  known = find_all(before)
  find_all(after).filter(miss => before.progress.changes.has(miss.change) and not known.has(miss))
}
