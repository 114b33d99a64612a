// The pattern may have been edited since the last command, so it's checked against what's saved.
part of project

// Refuses a pattern that no longer fits what's saved. If it has several faults, this is the order
// in which they're told. `in_hand` names the piece that the command is for.
pub fn Project.check_edits(self, in_hand: Str?) {
  claim succeeds == (@has_weighed_colors() and @check_place() succeeds and @has_knitted_colors())

  // Without its symbol, a color's warnings would stop.
  if @lost_weighed_color() is some(lost) {
    fail Refusal {
      message: "the color '{lost}' was weighed, but has left the pattern. "
        + "Put that symbol back, and then unweigh the color if it's to be dropped",
    }
  }

  @check_place()

  // Without its symbol, a color's yarn would stop being counted. A fault in the rounds to come is
  // told before that. If no color is lost, the command finds such a fault itself, as it forecasts.
  if @lost_knitted_color() is some(lost) {
    @check_rounds_to_come(in_hand)
    fail Refusal {
      message: "the color '{lost}' was knitted, but has left the pattern. Put that symbol back",
    }
  }
}

// Refuses a pattern that has been edited so that it doesn't lead to where the knitter is. A chart's
// knitted rows may differ in color, so that a misprint can be mended for the repeats to come.
pub fn Project.check_place(self) {
  claim if succeeds { @is_in_order() }
  claim if succeeds {
    every name, rounds in @progress.pieces {
      @pattern.piece(name) returns piece
        and @first_place(piece) returns first
        and @leads_through(piece.plan, first, rounds)
    }
  }

  @check_order("the edit to pattern.txt")
  for name, rounds in @progress.pieces {
    piece = @pattern.piece(name) catch _ { fail mismatch(name, 1) }
    start = @first_place(piece) catch _ { fail mismatch(name, 1) }
    @check_rounds(piece, start, rounds)
  }
}

fn Project.check_rounds(self, piece: Piece, start: Place, rounds: [Knitted]) {
  claim if succeeds { @leads_through(piece.plan, start, rounds) }

  var place = copy start
  for index, knitted in rounds {
    invariant place == place_after(start, rounds, index)
    invariant identical(place, place_after(start, rounds, index))
    invariant @leads_through(piece.plan, start, rounds[..index])

    made = @progress.changes_in(knitted)
    replayed = round.work_out(piece.plan, place, alterations_of(made)) catch _ {
      fail mismatch(piece.name, index + 1)
    }

    if not (replayed is some(next) and knitted.is_same_round(next)) {
      fail mismatch(piece.name, index + 1)
    }

    place = knitted.place
  }
}

// Whether the plan goes from each round's place to the next's, with the changes that were made
// there, and has each plain round in the color that it was knitted in.
pub spec fn Project.leads_through(self, plan: Plan, from: Place, rounds: [Knitted]) -> Bool {
  every at, knitted in rounds {
    before = place_after(from, rounds, at)
    made = @progress.changes.filter(change => knitted.changes.has(change.number))
    round.work_out(plan, before, made.map(change => change.alteration)) returns some(next)
      and round.follows(before.panels, next)
      and next.place == knitted.place
      and if next.place.chart_row is some(row) and row.is_plain() {
        is_tally_of(knitted.colors, next.stitches)
      }
  }
}

fn mismatch(piece: Str, round_number: Int) -> Refusal {
  Refusal {
    message: "pattern.txt no longer matches round {round_number} of {piece}, which is knitted. "
      + "Undo that edit, or unravel {piece} to round {round_number - 1}",
  }
}

// Refuses a round to come that can't be knitted, beginning with those of the piece in hand.
fn Project.check_rounds_to_come(self, in_hand: Str?) {
  if in_hand is some(name) and @pattern.find_piece(name) is some(piece) { _ = @forecast(piece) }
  _ = @forecasts()
}

// Whether the pattern has each piece that a change was made on.
pub spec fn Project.has_changed_pieces(self) -> Bool {
  every change in @progress.changes {
    any piece in @pattern.pieces { piece.name == change.piece }
  }
}

// Whether the pattern has every symbol that has been weighed.
pub spec fn Project.has_weighed_colors(self) -> Bool {
  every made in @progress.weighings {
    any color in @pattern.colors { color.symbol == made.color }
  }
}

fn Project.lost_weighed_color(self) -> Symbol? {
  claim (result is none) == @has_weighed_colors()

  @progress.weighings.first_where(weighing => not @pattern.has_color(weighing.color))?.color
}

// Whether the pattern has every symbol that's in a knitted round.
pub spec fn Project.has_knitted_colors(self) -> Bool {
  every _, rounds in @progress.pieces { @has_colors_of(rounds) }
}

spec fn Project.has_colors_of(self, rounds: [Knitted]) -> Bool {
  every knitted in rounds {
    every count in knitted.colors {
      any color in @pattern.colors { color.symbol == count.color }
    }
  }
}

fn Project.lost_knitted_color(self) -> Symbol? {
  claim (result is none) == @has_knitted_colors()

  for _, rounds in @progress.pieces {
    for at, knitted in rounds {
      invariant @has_colors_of(rounds[..at])

      if knitted.colors.first_where(count => not @pattern.has_color(count.color)) is some(lost) {
        return lost.color
      }
    }
  }

  none
}
