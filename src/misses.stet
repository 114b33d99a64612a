// A change keeps its round number, so adding or skipping earlier rounds can make it miss a piece.
import ./pattern { Piece }
import ./progress { Change }
import ./project { Project }
import ./round { Position }

pub table Fit     | is_miss: Bool {
  fits            | false
  ends_piece      | false
  too_late        | true
  nothing_to_skip | true
}

pub data Miss { change: Change, piece: Piece }

// Says how a change falls on a piece that it's for.
pub fn fit(project: Project, piece: Piece, change: Change) -> Fit {
  fit_among(project, piece, project.positions(piece), change)
}

fn fit_among(project: Project, piece: Piece, positions: [Position], change: Change) -> Fit {
  from = positions.get(change.round - 1) else return :too_late
  if positions.get(change.round) is some(to) {
    is_idle = change.alteration is :skip_shaping and not round.has_shaping(piece.plan, from, to)
    return if is_idle { :nothing_to_skip } else { :fits }
  }

  // The piece ends just before the change's round, which may be the work of a skip there.
  due = project.progress.changes_on(piece, change.round)
  would_go_on = not from.next([]).is_past_end(piece.plan)
    or due.any(other => other.alteration is :add_rounds(_))
  if change.alteration is :skip_rounds(_) and would_go_on { :ends_piece } else { :too_late }
}

// Only claims call this. It's an ordinary function so that they can suppose that it returns.
pub fn is_missed(project: Project, piece: Piece, change: Change) -> Bool {
  project.pattern.pieces.has(piece)
    and project.progress.changes.has(change)
    and change.is_for(piece)
    and fit(project, piece, change).is_miss
}

// Returns the misses by change number, and then in the pattern's order of pieces.
fn find_all(project: Project) -> List<Miss> {
  claim every miss: Miss {
    result.has(miss) == is_missed(project, miss.piece, miss.change)
  }

  var found = List<Miss>()
  for done, piece in project.pattern.pieces {
    invariant every miss: Miss {
      if project.pattern.pieces[..done].has(miss.piece)
          and is_missed(project, miss.piece, miss.change) {
        found.has(miss)
      }
    }

    invariant every miss in found { is_missed(project, miss.piece, miss.change) }

    positions = project.positions(piece)
    spec had = found
    for at, change in project.progress.changes {
      invariant every miss in had { found.has(miss) }
      invariant every seen in project.progress.changes[..at] {
        if is_missed(project, piece, seen) { found.has(Miss { change: seen, piece }) }
      }

      if change.is_for(piece) and fit_among(project, piece, positions, change).is_miss {
        found.push(Miss { change, piece })
      }
    }
  }

  found.sorted_by(miss => miss.change.number)
}

// Returns where the changes that were there before have since come to miss.
pub fn find_new(before: Project, after: Project) -> List<Miss> {
  claim every change in before.progress.changes {
    every piece in after.pattern.pieces {
      result.has(Miss { change, piece })
        == (is_missed(after, piece, change) and not is_missed(before, piece, change))
    }
  }

  known = find_all(before)
  find_all(after).filter(miss => before.progress.changes.has(miss.change) and not known.has(miss))
}
