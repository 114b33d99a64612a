// The proof that a change which is recorded late is as good as one that was recorded in time.
part of project

// The pattern and the changes decide the rounds of a piece that's up to date. `commands.run` claims
// that it stays so when its shaping is changed late, so it makes no difference when that's
// recorded.
pub proof fn late_is_the_same_as_in_time(late: Project, in_time: Project, piece: Piece, at: Int) {
  spec ours = late.progress.rounds(piece.name)
  spec theirs = in_time.progress.rounds(piece.name)

  require late.pattern == in_time.pattern, late.progress.changes == in_time.progress.changes
  require late.is_up_to_date(piece), in_time.is_up_to_date(piece)
  require 0 <= at < min(ours.size, theirs.size)
  decreases at

  claim identical(ours[at].place, theirs[at].place) and ours[at].changes == theirs[at].changes
  claim every color: Symbol {
    stitches_in(ours[at].colors, color) == stitches_in(theirs[at].colors, color)
  }

  if at > 0 { late_is_the_same_as_in_time(late, in_time, piece, at - 1) }
}

// A late note is left out of this proof, since `is_recount` says that it alters no place or count.
// The others find a round's changes by number, so they need those to differ.
pub spec fn Project.can_stay_up_to_date(self, late: Change) -> Bool {
  late.alteration is not :note(_) and @progress.has_distinct_numbers()
}

pub proof fn recounting_keeps_up_to_date(
  before: Project,
  after: Project,
  piece: Piece,
  change: Change,
) {
  spec was = before.progress.rounds(piece.name)
  spec now = after.progress.rounds(piece.name)

  require after.pattern == before.pattern
  require after.progress.changes == before.progress.changes + [change]
  require before.can_stay_up_to_date(change), change.is_for(piece)
  require every other in before.progress.changes { other.number != change.number }
  require before.is_up_to_date(piece), after.is_recount(piece, change, was, now)

  claim after.is_up_to_date(piece)

  :cast_on(counts) = piece.plan.beginning else return
  prove every at in 0..now.size {
    after.is_round(piece, at + 1, place_after(round.cast_on(counts), now, at), now[at])
  } by {
    from = place_after(round.cast_on(counts), was, at)
    prove before.is_round(piece, at + 1, from, was[at])
    if at + 1 >= change.round {
      numbers = if at + 1 == change.round {
        was[at].changes + [change.number]
      } else {
        was[at].changes
      }

      numbers_find_changes(after.progress, piece, at + 1, numbers)
    }
  }
}

proof fn numbers_find_changes(progress: Progress, piece: Piece, number: Int, numbers: [Size]) {
  spec due = changes_due(progress.changes, piece, number)

  require progress.has_distinct_numbers(), numbers == due.map(each => each.number)

  claim progress.changes.filter(each => numbers.has(each.number)) == due

  filter_same(
    progress.changes,
    each => numbers.has(each.number),
    each => each.round == number and each.is_for(piece),
  )
}
