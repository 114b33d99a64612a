// A change that's recorded late, on a round that's already knitted.
part of project

// Whether `now` is the piece's rounds `was`, once this change has been put into them.
pub spec fn Project.is_recount(
  self,
  piece: Piece,
  change: Change,
  was: [Knitted],
  now: [Knitted],
) -> Bool {
  kept = change.round - 1
  0 <= kept < was.size
    and now.size == was.size
    and identical(now[..kept], was[..kept])
    and every at in kept..now.size { now[at].stamp == was[at].stamp }
    and every at in kept..now.size {
      numbers = if at == kept { was[at].changes + [change.number] } else { was[at].changes }
      if change.alteration is :note(_) {
        now[at].changes == numbers
          and identical(now[at].place, was[at].place)
          and now[at].colors == was[at].colors
      } else {
        @is_worked_with(piece, now, at, @progress.changes.filter(each => numbers.has(each.number)))
      }
    }
}

// Whether the round at `at` is what the pattern and just these changes make of the one before it.
// This doesn't say where a joined piece's round 1 starts.
pub spec fn Project.is_worked_with(
  self,
  piece: Piece,
  rounds: [Knitted],
  at: Int,
  changes: [Change],
) -> Bool {
  require 0 <= at < rounds.size

  from = if at > 0 {
    rounds[at - 1].place
  } else if piece.plan.beginning is :cast_on(counts) {
    round.cast_on(counts)
  } else {
    return rounds[at].changes == changes.map(change => change.number)
  }

  round_with_changes(@pattern, piece.plan, from, changes) returns some(next)
    and round.follows(from.panels, next)
    and rounds[at].is_record_of(next, changes)
}

// Whether today's charts give each round after the first `kept` the count of each color that's
// saved.
pub spec fn Project.is_as_drawn(self, piece: Piece, kept: Int) -> Bool {
  every at in max(kept, 0)..@rounds_done(piece) { @is_round_as_drawn(piece, at) }
}

pub spec fn Project.is_round_as_drawn(self, piece: Piece, at: Int) -> Bool {
  rounds = @progress.rounds(piece.name)
  knitted = rounds.get(at) else return false
  made = @progress.changes.filter(change => knitted.changes.has(change.number))
  @first_place(piece) returns first and {
    from = place_after(first, rounds, at)
    round_with_changes(@pattern, piece.plan, from, made) returns some(next)
      and every color: Symbol {
        stitches_in(knitted.colors, color)
          == next.stitches.sum(panel => panel.count(stitch => stitch.color == color))
      }
  }
}

// Puts a recorded change into the round that was really knitted with it.
pub fn Project.add_late(edit self, piece: Piece, change: Change) {
  require 1 <= change.round <= @rounds_done(piece)

  spec before = old self
  claim if fails { identical(self, before) }
  claim @pattern == before.pattern and @progress.differs_only_in(before.progress, piece.name)
  claim if succeeds {
    @is_recount(piece, change, before.progress.rounds(piece.name), @progress.rounds(piece.name))
  }

  // Whatever a recount alters is the change's doing, and not an edit's.
  claim if succeeds and change.alteration is not :note(_) {
    before.is_as_drawn(piece, change.round - 1)
  }

  var rounds = copy @progress.rounds(piece.name)
  rounds[change.round - 1].changes.push(change.number)

  // A note moves no stitch, and the saved counts are truer than a chart that's been redrawn.
  if change.alteration is not :note(_) {
    @check_as_drawn(piece, change.round - 1)
    rounds = @recounted(piece, rounds, change.round - 1)
  }

  @progress.pieces[piece.name] = rounds
}

// Refuses to recount the rounds after the first `kept` if that would recolor one of them.
fn Project.check_as_drawn(self, piece: Piece, kept: Size) {
  claim if succeeds { @is_as_drawn(piece, kept) }

  rounds = @progress.rounds(piece.name)
  first = @first_place(piece)
  for at in kept..rounds.size {
    invariant every seen in kept..at { @is_round_as_drawn(piece, seen) }

    from = if at == 0 { first } else { rounds[at - 1].place }
    if not rounds[at].has_same_colors(@reworked(piece, at + 1, from, rounds[at])) {
      fail Refusal {
        message: "{piece.name}, round {at + 1}: its chart has been redrawn since it was knitted. "
          + "To record this change, restore the chart, or unravel {piece.name} to round {at}",
      }
    }
  }
}

// Returns a knitted round as it's worked afresh from this place, with the changes that it names.
fn Project.reworked(self, piece: Piece, number: Int, from: Place, knitted: Knitted) -> Knitted {
  made = @progress.changes_in(knitted)
  worked = round_with_changes(@pattern, piece.plan, from, made) catch refusal {
    fail on_round(piece, number, refusal)
  }

  next = worked else panic("shaping adds or skips no round")
  Knitted { ..Knitted.of(next, made), stamp: knitted.stamp }
}

// Returns the first `kept` rounds, and then the rest worked afresh, each with the changes it names.
fn Project.recounted(self, piece: Piece, rounds: [Knitted], kept: Size) -> List<Knitted> {
  require kept <= rounds.size
  claim if succeeds {
    result.size == rounds.size
      and identical(result[..kept], rounds[..kept])
      and every at in kept..rounds.size {
        @is_worked_with(piece, result, at, @progress.changes_in(rounds[at]))
          and result[at].stamp == rounds[at].stamp
      }
  }

  var fresh = copy rounds[..kept]
  for at in kept..rounds.size {
    invariant fresh.size == at and identical(fresh[..kept], rounds[..kept])
    invariant every seen in kept..at {
      @is_worked_with(piece, fresh, seen, @progress.changes_in(rounds[seen]))
        and fresh[seen].stamp == rounds[seen].stamp
    }

    from = fresh.last()?.place else @first_place(piece)
    fresh.push(@reworked(piece, at + 1, from, rounds[at]))
  }

  fresh
}
