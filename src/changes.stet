// Records and forgets deliberate changes.
part recorded

import ./alteration { Alteration }
import ./counts
import ./knittable
import ./pattern { Piece }
import ./progress { Change, Progress, changes_due }
import ./project { Project, recounting_keeps_up_to_date }
import ./recounts
import ./refusal { Refusal }
import ./round { has_shaping }

// Returns the change that the piece gets, which is new unless it was knitted without just such a
// one. The project is left half changed if this fails, so it mustn't be saved then.
pub fn record(
  edit project: Project,
  piece: Piece,
  round: Int,
  words: Str,
  is_copied: Bool,
) -> Change {
  spec before = old project
  claim project.pattern == before.pattern
    and keeps_rest(before.progress, project.progress, piece.name, round)
  claim if succeeds { is_recorded(before, project, piece, round, is_copied) }
  claim if succeeds and new_change(before, project) is some(made) { result == made }
  claim if succeeds { keeps_up_to_date(before, project, piece) }
  claim if succeeds { project.is_in_order() }

  wanted = alteration.parse(words, project.pattern, piece.plan)
  is_late = 1 <= round <= project.rounds_done(piece)
  check_timing(project, piece, round, wanted, is_late)
  change = find_lacking(project, piece, round, wanted)
    else add_new(edit project.progress.changes, piece, round, wanted, is_copied)
  if is_late {
    earlier = copy project.progress
    project.add_late(piece, change)
    recounts.apply(edit project.progress, earlier, piece.name, change)
    prove is_put_in(before, project, piece, change)
    prove if before.is_up_to_date(piece) and before.can_stay_up_to_date(change) {
      project.is_up_to_date(piece)
    } by {
      recounting_keeps_up_to_date(before, project, piece, change)
    }
  }

  project.check_order()
  knittable.demand(project, change, knittable.Check.all)
  if is_late { project.check_joins_from(piece.name) }
  change
}

// Returns the earliest such change that the piece was knitted without.
fn find_lacking(project: Project, piece: Piece, round: Int, wanted: Alteration) -> Change? {
  claim if result is not none { not project.is_up_to_date(piece) }

  project.progress.changes.first_where(change => {
    change.round == round
      and change.alteration == wanted
      and project.progress.was_knitted_without(piece, change)
  })
}

fn add_new(
  edit changes: List<Change>,
  piece: Piece,
  round: Size,
  wanted: Alteration,
  is_copied: Bool,
) -> Change {
  claim changes == if succeeds { old changes + [result] } else { old changes }

  highest = changes.map(change => change.number).max() else 0
  number = Size.of(highest + 1)
    else fail Refusal { message: "no change can be numbered after {highest}" }
  copied_to = piece.plan.piece_names.filter(name => is_copied and name != piece.name)
  change = Change { number, piece: piece.name, round, alteration: wanted, is_copied, copied_to }
  changes.push(change)
  change
}

// Refuses an alteration that couldn't take effect on this round.
fn check_timing(project: Project, piece: Piece, round: Int, wanted: Alteration, is_late: Bool) {
  forecast = project.forecast(piece)
  if wanted is :add_rounds(_) and round == forecast.total_rounds() + 1 { return }
  if not (is_late and wanted.can_be_late()) { forecast.check_ahead(round) }

  rounds_left = forecast.total_rounds() - round + 1
  if wanted is :skip_rounds(count) and count > rounds_left {
    fail Refusal {
      message: "{piece.name} has only {counts.rounds(rounds_left)} left from round {round}",
    }
  }

  if wanted is :skip_shaping {
    positions = project.positions(piece)
    if not has_shaping(piece.plan, positions[round - 1], positions[round]) {
      fail Refusal { message: "{piece.name} has no shaping to skip on round {round}" }
    }
  }
}

// The project is left half changed if this fails, so it mustn't be saved then.
pub fn forget(edit project: Project, number: Int) {
  spec was = old project
  claim project.pattern == was.pattern and identical(project.progress.pieces, was.progress.pieces)
  claim project.progress.keeps_weights(was.progress)
  claim if succeeds { project.progress.undoes_recount(was.progress, number) }
  claim every piece: Piece {
    if was.is_up_to_date(piece) { project.is_up_to_date(piece) }
  }

  claim if succeeds { project.is_in_order() }

  at = project.progress.changes.find_where(change => change.number == number)
    else fail Refusal { message: "there's no change {number}" }
  for piece, rounds in project.progress.pieces {
    if rounds.find_where(knitted => knitted.changes.any(made => made == number)) is some(before) {
      fail Refusal {
        message: "change {number} is knitted into {piece}. Unravel {piece} to round {before} first",
      }
    }
  }

  // Only the checks that pass now have to pass afterward. So where an edit to the pattern has
  // broken several changes, they can be forgotten one by one.
  change = project.progress.changes[at]
  passed = knittable.passed(project, change)
  recounts.undo(edit project.progress, change.number)
  _ = project.progress.changes.remove(at)
  prove every piece: Piece {
    if was.is_up_to_date(piece) { project.is_up_to_date(piece) }
  } by {
    forgetting_alters_no_round(was, project, at, piece)
  }

  project.check_order()
  knittable.demand(project, change, passed)
}

proof fn forgetting_alters_no_round(before: Project, after: Project, at: Size, piece: Piece) {
  spec changes = before.progress.changes
  spec rounds = before.progress.rounds(piece.name)

  require at < changes.size, after.progress.changes == changes.without(at)
  require after.pattern == before.pattern, identical(after.progress.pieces, before.progress.pieces)
  require every knitted in rounds { not knitted.changes.has(changes[at].number) }
  require before.is_up_to_date(piece)

  claim after.is_up_to_date(piece)

  if before.has_passed(piece, changes[at]) {
    prove changes_due(changes, piece, changes[at].round).has(changes[at])
    prove rounds[changes[at].round - 1].changes.has(changes[at].number)
  }

  prove every index in 0..rounds.size {
    changes_due(after.progress.changes, piece, index + 1) == changes_due(changes, piece, index + 1)
  }
}
