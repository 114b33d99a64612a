// What the commands print about changes.
import ./alteration
import ./counts
import ./misses { Miss }
import ./pattern { Pattern, Piece }
import ./progress { Change }
import ./project { Project }

pub fn list(project: Project) -> Text {
  if project.progress.changes.is_empty() { return "No changes are recorded.\n" }
  project.progress.changes.map(change => describe(project, change)).join("")
}

// Says what the change is, and how it stands in each piece that it's for.
pub fn describe(project: Project, change: Change) -> Text {
  var text = "Change {change.number} on {change.piece}, {summary(project.pattern, change)}\n"
  if project.pattern.find_piece(change.piece) is none {
    return "{text}  The pattern no longer has that piece.\n"
  }

  for piece in project.pieces_for(change) {
    text.add("  {piece.name} {standing(project, piece, change)}.\n")
  }

  text
}

fn summary(pattern: Pattern, change: Change) -> Text {
  panel_count = pattern.find_piece(change.piece)?.plan.panel_count() else 1
  "round {change.round}: {alteration.describe(change.alteration, pattern, panel_count)}"
}

fn standing(project: Project, piece: Piece, change: Change) -> Text {
  fit = misses.fit(project, piece, change)
  if fit is :nothing_to_skip { return "has no shaping to skip on that round" }
  if project.progress.rounds(piece.name).get(change.round - 1) is some(knitted) {
    if knitted.changes.has(change.number) { return "has it" }
    return "was knitted without it. To match, unravel {piece.name} to round {change.round - 1}"
  }

  // The list is how the knitter finds a change to forget, so it's shown even if one is broken.
  forecast = project.forecast(piece) catch refusal { return "can't be finished: {refusal.message}" }
  rounds = counts.rounds(forecast.total_rounds())
  if fit is :too_late { return "ends before that round, with {rounds}" }
  if fit is :ends_piece { return "ends there, with {rounds}" }
  last = forecast.ahead[forecast.ahead.size - 1].place
  "will have it, for {rounds} in all, ending with {counts.stitches(last.stitches())}"
}

pub spec fn warns_of(text: [u8], change: Change, piece: Piece) -> Bool {
  text.contains("Warning: change {change.number} now misses {piece.name} (")
}

// Returns a line for each piece that a change now misses, and didn't before.
pub fn warnings(before: Project, after: Project) -> Text {
  claim every change in before.progress.changes {
    every piece in after.pattern.pieces {
      if misses.is_missed(after, piece, change) and not misses.is_missed(before, piece, change) {
        warns_of(result, change, piece)
      }
    }
  }

  misses.find_new(before, after).map(miss => warning(after.pattern, miss)).join("")
}

fn warning(pattern: Pattern, miss: Miss) -> Text {
  claim warns_of(result, miss.change, miss.piece)

  Miss { change, piece } = miss
  "Warning: change {change.number} now misses {piece.name} ({summary(pattern, change)}).\n"
}
