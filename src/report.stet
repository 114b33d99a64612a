// What the commands print about pieces.
import unicode
import ./alteration
import ./counts
import ./join
import ./pattern { Pattern, Piece, Plan, Term }
import ./project { Project }
import ./round { Place, Round }
import ./round_text

// Returns the piece's next round, or says that it's waiting or finished.
pub fn describe_next(project: Project, piece: Piece) -> Text {
  claim if succeeds and not project.is_waiting(piece) and project.next_round(piece) is some(next) {
    result.contains(round_text.instructions(next, project.pattern))
  }

  if project.why_waiting(piece) is some(reason) { return "{reason}.\n" }
  done = project.rounds_done(piece)
  place = project.place(piece)
  stitches = counts.stitches(place.stitches())
  round = project.next_round(piece)
    else return "{piece.name} is finished: {counts.rounds(done)}, ending with {stitches}.\n"

  above = heading(project, piece, round)
  instructions = round_text.instructions(round, project.pattern)
  text = above + instructions + count_line(place.stitches(), round.place.stitches())

  // Saying where the instructions are saves the prover a long search.
  prove appears_at(text, instructions, above.size)
  text
}

// Returns the lines above a round's stitches.
fn heading(project: Project, piece: Piece, round: Round) -> Text {
  done = project.rounds_done(piece)
  row = round.place.chart_row else panic("a round that's worked has a chart row")
  total = project.forecast(piece).total_rounds()
  var text = "{piece.name}, round {done + 1} of {total}: {round_text.describe_row(row)}\n"
  if done == 0 {
    text.add(beginning(project.pattern, piece.plan, project.place(piece)))
  }

  for change in project.progress.changes_on(piece, done + 1) {
    source = if change.piece == piece.name { "" } else { ", copied from {change.piece}" }
    words = alteration.describe(change.alteration, project.pattern, piece.plan.panel_count())
    text.add("  Change {change.number}{source}: {words}\n")
  }

  text
}

fn beginning(pattern: Pattern, plan: Plan, first: Place) -> Text {
  match plan.beginning {
    :cast_on(panels) => {
      stitches = panels.map(count => "{count}").join(", place marker, cast on ")
      "  First cast on {stitches}, and join.\n"
    }
    :join(terms) => {
      var text = "  First join these, with a marker between:\n"
      for at, term in terms {
        text.add("    {first.panels[at].stitches} {origin(pattern, term)}\n")
      }

      text
    }
  }
}

fn origin(pattern: Pattern, term: Term) -> Text {
  :taken(taken) = term else return "cast on"
  source = "from {taken.describe(pattern.piece(taken.source).plan.panel_count())}"
  if taken.held_first == 0 and taken.held_last == 0 { return source }
  "{source}, holding its first {taken.held_first} and last {taken.held_last}"
}

fn count_line(before: Int, after: Int) -> Text {
  stitches = counts.stitches(after)
  if after == before { "  ({stitches})\n" } else { "  ({stitches}, from {before})\n" }
}

pub fn status(project: Project) -> Text {
  claim if succeeds { project.forecasts() succeeds }

  var rows: List<List<Text>> = [["Piece", "Rounds done", "Stitches now", "Next"]]
  for at, forecast in project.forecasts() {
    next = if project.is_waiting(project.pattern.pieces[at]) {
      "waiting"
    } else if forecast.ahead.first()?.place.chart_row is some(row) {
      round_text.describe_row(row)
    } else {
      "finished"
    }

    stitches = if forecast.knitted.last() is some(last) { "{last.place.stitches()}" } else { "-" }
    rows.push([
      forecast.piece,
      "{forecast.knitted.size} of {forecast.total_rounds()}",
      stitches,
      next,
    ])
  }

  unicode.format_table(rows, [:left, :right, :right, :left])
}

// Returns a line for each motif that a join will cut off, while there's still time to prevent it.
pub fn cut_offs(project: Project) -> Text {
  var text = ""
  for piece in project.pattern.pieces {
    if project.rounds_done(piece) > 0 { continue }
    ends = project.ends_before(piece)
    for source in project.pattern.sources(piece) {
      row = join.cut_off_row(piece.plan, ends, source.name) else continue
      text.add(
        "Warning: {piece.name} will cut off {source.name}'s {row.chart} after row {row.number}.\n"
      )
    }
  }

  text
}
