// Works out where a piece begins, from the places where its sources end.
import ./counts
import ./panel { Count, Panel }
import ./pattern { Piece, Plan, Taken, Term }
import ./refusal { Refusal }
import ./round { ChartRow, Place }

// Where pieces will stand once they're finished, by name.
pub type Ends = Map<Text, Place>

// Whether `joined` is all of the source's panel but its held stitches, in the same columns.
pub spec fn is_taken_from(end: Place, taken: Taken, joined: Panel) -> Bool {
  whole = end.panels.get(taken.panel - 1) else return false
  taken.held_first + joined.stitches + taken.held_last == whole.stitches
    and joined.first_column == whole.first_column + taken.held_first
    and joined.middle_column == whole.middle_column
}

// Returns the place before the piece's round 1. `ends` has to have each of its sources.
pub fn first_place(piece: Piece, ends: Ends) -> Place {
  claim if succeeds and piece.plan.beginning is :join(terms) {
    result.panels.size == terms.size and every at, term in terms {
      if term is :taken(taken) {
        ends.get(taken.source) is some(end) and is_taken_from(end, taken, result.panels[at])
      }
    }
  }

  match piece.plan.beginning {
    :cast_on(stitches) => round.cast_on(stitches)
    :join(terms) => Place {
      chart_row: carried_row(piece.plan, ends),
      panels: terms.map(term => first_panel(piece, term, ends)),
    }
  }
}

fn first_panel(piece: Piece, term: Term, ends: Ends) -> Panel {
  match term {
    :cast_on(stitches) => Panel.new(stitches)
    :taken(taken) => {
      end = end_of(ends, taken.source)
      whole = end.panels.get(taken.panel - 1)
        else fail Refusal { message: "{taken.source} was knitted with no panel {taken.panel}" }
      stitches = Count.of(whole.stitches - taken.held_first - taken.held_last) else fail Refusal {
        message: "{piece.name} would hold the whole of {taken.describe(end.panels.size)}, "
          + "which ends with {counts.stitches(whole.stitches)}",
      }

      Panel { ..whole, stitches, first_column: whole.first_column + taken.held_first }
    }
  }
}

fn end_of(ends: Ends, source: Str) -> read Place {
  ends.get(source) else panic("a source is above the piece that joins it")
}

// Returns the source's last row, if that's partway through the plan's first chart.
fn partway_row(plan: Plan, ends: Ends, source: Str) -> ChartRow? {
  chart = plan.bands[0].chart
  row = try end_of(ends, source).chart_row
  is_same_chart = row.chart == chart.name and not row.is_plain()
  if is_same_chart and row.number < chart.rows.size { row } else { none }
}

// Returns the row that the plan's first chart carries on from, if it doesn't start afresh.
fn carried_row(plan: Plan, ends: Ends) -> ChartRow? {
  sources = plan.source_names()
  row = try partway_row(plan, ends, try sources.first())
  is_shared = sources.all(source => partway_row(plan, ends, source) == row)
  if is_shared and row.is_centered == plan.bands[0].is_centered { row } else { none }
}

// Returns the source's last row, if the plan starts that row's chart again before it's complete.
pub fn cut_off_row(plan: Plan, ends: Ends, source: Str) -> ChartRow? {
  if carried_row(plan, ends) is none { partway_row(plan, ends, source) } else { none }
}
