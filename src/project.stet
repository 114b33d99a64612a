// A pattern, and the knitter's progress through it.
part edits, ends, in_time, joined_round, late, like_pieces, order, same_ends

import ./alteration { Alteration }
import ./join { Ends }
import ./panel { Symbol, is_stacked }
import ./pattern { Pattern, Piece, Plan, Taken }
import ./progress { Change, Knitted, Progress, changes_due, is_tally_of, stitches_in }
import ./refusal { Refusal }
import ./round { Place, Position, Round }

pub data Project { pattern: Pattern, progress: Progress }

// A piece's rounds so far, and those that it will take to finish it.
pub data Forecast { piece: Text, knitted: List<Knitted>, ahead: List<Knitted> }

pub fn Forecast.total_rounds(self) -> Int { @knitted.size + @ahead.size }

pub fn Forecast.check_ahead(self, number: Int) {
  if @ahead.is_empty() { fail Refusal { message: "{@piece} is finished" } }
  if not (@knitted.size < number <= @total_rounds()) {
    fail Refusal {
      message: "{@piece} has rounds {@knitted.size + 1} to {@total_rounds()} left to knit",
    }
  }
}

pub fn Project.rounds_done(self, piece: Piece) -> Size { @progress.rounds(piece.name).size }

pub fn Project.pieces_for(self, change: Change) -> List<Piece> {
  @pattern.pieces.filter(piece => change.is_for(piece))
}

pub fn Project.place(self, piece: Piece) -> Place {
  spec rounds = @progress.rounds(piece.name)
  claim if rounds.is_empty() and piece.plan.beginning is :cast_on(counts) {
    succeeds and result.panels.map(panel => panel.stitches) == counts
  }

  claim if not rounds.is_empty() {
    succeeds and identical(result, rounds[rounds.size - 1].place)
  }

  if @progress.rounds(piece.name).last() is some(last) { last.place } else { @first_place(piece) }
}

// Returns none if the piece is finished.
pub fn Project.next_round(self, piece: Piece) -> Round? {
  claim if succeeds and result is some(next) { round.follows(@place(piece).panels, next) }

  // This extends src/round.stet's claims on columns and colors to the round that's printed.
  claim if succeeds {
    due = changes_due(@progress.changes, piece, @progress.rounds(piece.name).size + 1)
    alterations = due.map(change => change.alteration)
    round.work_out(piece.plan, @place(piece), alterations) returns _
      and identical(result, round.work_out(piece.plan, @place(piece), alterations))
  }

  @round_with_due_changes(piece, @rounds_done(piece) + 1, @place(piece))
}

// Returns the piece's round of this number, if it starts at `place`.
fn Project.round_with_due_changes(self, piece: Piece, number: Int, place: Place) -> Round? {
  claim if succeeds {
    changes = changes_due(@progress.changes, piece, number)
    round_with_changes(@pattern, piece.plan, place, changes) returns next
      and identical(result, next)
  }

  claim if succeeds and result is some(next) { round.is_within(piece.plan, next.place) }
  claim if succeeds and @is_unchanged(piece) and number > @rounds_done(piece) {
    left = round.rounds_left(piece.plan, place)
    if result is some(next) { round.rounds_left(piece.plan, next.place) == left - 1 }
  }

  due = @progress.changes_on(piece, number)
  round_with_changes(@pattern, piece.plan, place, due) catch refusal {
    fail on_round(piece, number, refusal)
  }
}

// Adds to a refusal which round it's about.
fn on_round(piece: Piece, number: Int, refusal: Refusal) -> Refusal {
  Refusal { message: "{piece.name}, round {number}: {refusal.message}" }
}

// Returns the round after `place`, with just these changes. Every round that's printed, forecast or
// recorded comes from here.
fn round_with_changes(pattern: Pattern, plan: Plan, place: Place, changes: [Change]) -> Round? {
  claim if succeeds {
    alterations = changes.map(change => change.alteration)
    round.work_out(plan, place, alterations) returns _
      and identical(result, round.work_out(plan, place, alterations))
  }

  claim if succeeds and result is some(next) { round.follows(place.panels, next) }

  // A color that stands in for another can't lose its yarn, or its stitches, to an edit.
  claim if succeeds and result is some(next) {
    every charted, yarn in next.place.yarns {
      pattern.has_color(charted) and pattern.has_color(yarn)
    }
  }

  next = try round.work_out(plan, place, alterations_of(changes))
  named = next.place.yarns.values() + next.place.yarns.keys()
  if named.first_where(color => not pattern.has_color(color)) is some(color) {
    fail Refusal { message: "a change uses the color '{color}', which has left the pattern" }
  }

  next
}

// Whether `knitted` is the record of the piece's round of this number, when that starts at `from`.
pub spec fn Project.is_round(
  self,
  piece: Piece,
  number: Int,
  from: Place,
  knitted: Knitted,
) -> Bool {
  changes = changes_due(@progress.changes, piece, number)
  round_with_changes(@pattern, piece.plan, from, changes) returns some(next)
    and round.follows(from.panels, next)
    and knitted.is_record_of(next, changes)
}

// Whether these are the rounds that come after the piece's first `done`, which left it at `from`.
// Each of them starts where the one before it ended.
pub spec fn Project.are_rounds(
  self,
  piece: Piece,
  done: Int,
  from: Place,
  rounds: [Knitted],
) -> Bool {
  every at, knitted in rounds {
    @is_round(piece, done + at + 1, place_after(from, rounds, at), knitted)
  }
}

pub spec fn place_after(from: Place, rounds: [Knitted], count: Int) -> Place {
  if 0 < count <= rounds.size { rounds[count - 1].place } else { from }
}

// Whether the piece's saved rounds are those that today's pattern and changes give. That's so at
// the cast-on, and `commands.run` claims that it stays so. It's for comparing like pieces, which
// are always cast on.
pub spec fn Project.is_up_to_date(self, piece: Piece) -> Bool {
  piece.plan.beginning is :cast_on(counts)
    and @are_rounds(piece, 0, round.cast_on(counts), @progress.rounds(piece.name))
}

// Whether the change is for a round of this piece that's knitted.
pub spec fn Project.has_passed(self, piece: Piece, change: Change) -> Bool {
  change.is_for(piece) and 1 <= change.round <= @rounds_done(piece)
}

fn alterations_of(changes: [Change]) -> List<Alteration> {
  changes.map(change => change.alteration)
}

// Whether the forecast has the piece's saved rounds, and then every round until it's finished.
pub spec fn Project.is_forecast(self, piece: Piece, forecast: Forecast) -> Bool {
  forecast.piece == piece.name
    and identical(forecast.knitted, @progress.rounds(piece.name))
    and @place(piece) returns start
    and @are_last_rounds(piece, start, forecast.ahead)
}

// Whether these rounds take the piece from `start` to its end.
pub spec fn Project.are_last_rounds(self, piece: Piece, start: Place, ahead: [Knitted]) -> Bool {
  due = changes_due(@progress.changes, piece, @rounds_done(piece) + ahead.size + 1)
  end = place_after(start, ahead, ahead.size)
  @are_rounds(piece, @rounds_done(piece), start, ahead)
    and round_with_changes(@pattern, piece.plan, end, due) returns none
}

pub spec fn Project.is_unchanged(self, piece: Piece) -> Bool {
  every change in @progress.changes {
    change.round <= @rounds_done(piece) or not change.is_for(piece)
  }
}

// Fails if any round that's left can't be knitted, so the knitter hears of it long before then.
pub fn Project.forecast(self, piece: Piece) -> Forecast {
  claim if succeeds { @is_forecast(piece, result) }
  claim if succeeds and @is_at_end(piece) { result.ahead.is_empty() }

  // With no changes to come, that's every round that the pattern has left.
  claim if succeeds and @is_unchanged(piece) and round.is_within(piece.plan, @place(piece)) {
    result.ahead.size == round.rounds_left(piece.plan, @place(piece))
  }

  ahead = @rounds_ahead(piece, @place(piece))
  Forecast { piece: piece.name, knitted: @progress.rounds(piece.name), ahead }
}

spec fn Project.is_position_of(self, piece: Piece, place: Place) -> Bool {
  place.position() == (@progress.rounds(piece.name).last()?.place.position() else Position {})
}

// Returns the rounds that will finish the piece, which now stands at `start`.
fn Project.rounds_ahead(self, piece: Piece, start: Place) -> List<Knitted> {
  claim if succeeds { @are_last_rounds(piece, start, result) }
  claim if succeeds and @is_at_end(piece) and @is_position_of(piece, start) { result.is_empty() }
  claim if succeeds and @is_unchanged(piece) and round.is_within(piece.plan, start) {
    result.size == round.rounds_left(piece.plan, start)
  }

  done = @rounds_done(piece)
  var ahead = List<Knitted>(), place = copy start
  while @round_with_due_changes(piece, done + ahead.size + 1, place) is some(next) {
    invariant identical(place, place_after(start, ahead, ahead.size))
    invariant @are_rounds(piece, done, start, ahead)
    invariant if round.is_within(piece.plan, start) { round.is_within(piece.plan, place) }
    invariant if @is_unchanged(piece) {
      ahead.size + round.rounds_left(piece.plan, place) == round.rounds_left(piece.plan, start)
    }

    changes = @progress.changes_on(piece, done + ahead.size + 1)
    ahead.push(Knitted.of(next, changes))
    place = next.place
  }

  ahead
}

// Fails if a change has lost the piece that it was made on, which may go without it under a new
// name.
pub fn Project.forecasts(self) -> List<Forecast> {
  // Every piece in the pattern is there, whether or not it has been begun.
  claim if succeeds {
    result.size == @pattern.pieces.size
      and every at in 0..result.size { @is_forecast(@pattern.pieces[at], result[at]) }
  }

  claim if succeeds { @has_changed_pieces() }

  for change in @progress.changes {
    if @pattern.find_piece(change.piece) is none {
      fail Refusal {
        message: "change {change.number} was made on {change.piece}, which is no longer in the "
          + "pattern. Put that name back, or forget the change",
      }
    }
  }

  @pattern.pieces.map(piece => @forecast(piece))
}

// Returns the piece's position at its cast-on, and then after each round, knitted or to come.
pub fn Project.positions(self, piece: Piece) -> List<Position> {
  var positions =
    [Position {}] + @progress.rounds(piece.name).map(knitted => knitted.place.position())
  loop {
    due = @progress.changes_on(piece, positions.size)
    next = positions[positions.size - 1].next(alterations_of(due))
    if next.is_past_end(piece.plan) { return positions }
    positions.push(next)
  }
}

// Returns the stitches that the piece will have when it's finished.
pub fn Project.final_stitches(self, piece: Piece) -> Int {
  forecast = @forecast(piece)
  (forecast.ahead.last()?.place else @place(piece)).stitches()
}

// Records the piece's rounds up to and including `last` as knitted.
pub fn Project.knit_through(edit self, piece: Piece, last: Int) {
  spec before = old self
  spec had = before.rounds_done(piece)
  claim if fails { identical(self, before) }
  claim @pattern == before.pattern and @progress.differs_only_in(before.progress, piece.name)

  // The earlier rounds are kept, and each new one follows the one before.
  claim if succeeds {
    rounds = @progress.rounds(piece.name)
    had < last
      and rounds.size == last
      and identical(rounds[..had], before.progress.rounds(piece.name))
      and before.are_rounds(piece, had, before.place(piece), rounds[had..])
  }

  claim if succeeds {
    @progress.was_weighed_before(@progress.rounds(piece.name)[had..])
  }

  claim if before.is_up_to_date(piece) { @is_up_to_date(piece) }
  claim if before.is_in_order() and @pattern.has_distinct_names() and @pattern.pieces.has(piece) {
    @is_in_order()
  }

  // The first new one is the round that the knitter was given.
  claim if succeeds and before.next_round(piece) returns given {
    changes = changes_due(before.progress.changes, piece, had + 1)
    given is some(next) and @progress.rounds(piece.name)[had].is_record_of(next, changes)
  }

  if @why_waiting(piece) is some(message) { fail Refusal { message } }
  forecast = @forecast(piece)
  done = forecast.knitted.size
  forecast.check_ahead(last)
  stamp = @progress.round_stamp()
  stamped = forecast.ahead[..last - done].map(knitted => Knitted { ..knitted, stamp })
  for at, knitted in stamped {
    invariant identical(@progress.rounds(piece.name), forecast.knitted + stamped[..at])

    @progress.knit(piece.name, knitted)
  }
}

// This works even if the pattern no longer matches what's knitted, since it's the way to mend that.
pub fn Project.unravel(edit self, name: Str, last: Int) {
  spec before = old self
  claim succeeds == (0 <= last < before.progress.rounds(name).size)
  claim if succeeds {
    identical(@progress.rounds(name), before.progress.rounds(name)[..last])
  }

  claim @pattern == before.pattern and @progress.differs_only_in(before.progress, name)

  done = @progress.rounds(name).size
  if done == 0 {
    fail Refusal { message: "{@pattern.piece(name).name} hasn't been begun" }
  }

  if not (0 <= last < done) {
    fail Refusal { message: "{name} can be unraveled to a round from 0 to {done - 1}" }
  }

  @progress.unravel(name, last)
}

// However far a piece is knitted on, unraveling it again gives back the same rounds, the same place
// and the same round to knit. Only the prover calls this.
pub fn unraveling_undoes_knitting(project: Project, piece: Piece, last: Int) -> ProofOnly<Bool> {
  claim result

  var later = copy project
  later.knit_through(piece, last) catch _ { return proof_only(true) }
  later.unravel(piece.name, project.rounds_done(piece)) catch _ { return proof_only(false) }
  proof same_ends(project, later, project.pattern.leading_to(piece))
  proof_only(
    identical(later.progress.rounds(piece.name), project.progress.rounds(piece.name))
      and later.progress.differs_only_in(project.progress, piece.name)
      and if project.place(piece) returns place and later.place(piece) returns back {
        identical(back, place)
      }
      and if project.next_round(piece) returns given and later.next_round(piece) returns again {
        identical(again, given)
      }
  )
}
