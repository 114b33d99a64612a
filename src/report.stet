// What the commands print about pieces.
import unicode
import ./alteration
import ./counts
import ./pattern { Piece }
import ./project { Forecast, Project }
import ./round { Round }
import ./round_text

// Returns the piece's next round, or says that it's finished.
pub fn next_round(project: Project, piece: Piece) -> Text {
  claim if succeeds and project.next_round(piece) is some(next) {
    result.contains(round_text.instructions(next, project.pattern))
  }

  done = project.rounds_done(piece)
  place = project.place(piece)
  stitches = counts.stitches(place.stitches())
  round = project.next_round(piece)
    else return "{piece.name} is finished: {counts.rounds(done)}, ending with {stitches}.\n"

  above = heading(project, piece, round)
  instructions = round_text.instructions(round, project.pattern)
  text = above + instructions + count_line(place.stitches(), round.place.stitches())

  // Saying where the instructions are saves the prover a long search.
  prove appears_at(text, instructions, above.size)
  text
}

// Returns the lines above a round's stitches.
fn heading(project: Project, piece: Piece, round: Round) -> Text {
  done = project.rounds_done(piece)
  place = project.place(piece)
  row = round.place.chart_row else panic("a round that's worked has a chart row")
  total = project.forecast(piece).total_rounds()
  var text = "{piece.name}, round {done + 1} of {total}: {round_text.describe_row(row)}\n"
  if done == 0 {
    panels = place.panels.map(panel => "{panel.stitches}").join(", place marker, cast on ")
    text.add("  First cast on {panels}, and join.\n")
  }

  for change in project.progress.changes_on(piece, done + 1) {
    source = if change.piece == piece.name { "" } else { ", copied from {change.piece}" }
    words = alteration.describe(change.alteration, project.pattern, piece.plan.cast_on.size)
    text.add("  Change {change.number}{source}: {words}\n")
  }

  text
}

fn count_line(before: Int, after: Int) -> Text {
  stitches = counts.stitches(after)
  if after == before { "  ({stitches})\n" } else { "  ({stitches}, from {before})\n" }
}

pub fn status(forecasts: [Forecast]) -> Text {
  var rows: List<List<Text>> = [["Piece", "Rounds done", "Stitches now", "Next"]]
  for forecast in forecasts {
    next = if forecast.ahead.first()?.place.chart_row is some(row) {
      round_text.describe_row(row)
    } else {
      "finished"
    }

    stitches = if forecast.knitted.last() is some(last) { "{last.place.stitches()}" } else { "-" }
    rows.push([
      forecast.piece,
      "{forecast.knitted.size} of {forecast.total_rounds()}",
      stitches,
      next,
    ])
  }

  unicode.format_table(rows, [:left, :right, :right, :left])
}
