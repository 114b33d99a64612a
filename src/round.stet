// Works out a piece's next round from the place where the last one left it.
import ./panel { Panel, Row, Shape, Stitch, Symbol }
import ./pattern { Band, Plan }
import ./refusal { Refusal }
import ./shaping

// Where a piece stands between rounds.
pub data Place {
  pattern_round: Size = 0,      // The last of the plan's rounds that was worked.
  chart_row: ChartRow? = none,  // The row that was worked last. It's none at the cast-on.
  panels: List<Panel>,
}

// Which row of which chart a round follows, and all else that decides where its motifs stand.
pub data ChartRow { chart: Text, number: Size, width: Size, is_centered: Bool }

pub data Round {
  stitches: List<List<Stitch>>,  // There's a list for each panel.
  place: Place,                  // Where this round leaves the piece.
}

pub fn cast_on(plan: Plan) -> Place {
  Place { panels: plan.cast_on.map(stitches => Panel.new(stitches)) }
}

pub fn Place.stitches(self) -> Int { @panels.sum(panel => panel.stitches) }

// Returns none if the piece is finished.
pub fn next_round(plan: Plan, from: Place) -> Round? {
  claim if succeeds and result is some(round) { follows(from.panels, round) }

  pattern_round = from.pattern_round + 1
  (band, band_start) = try find_band(plan, pattern_round)
  previous_row = if band_start > from.pattern_round { none } else { from.chart_row?.number }
  row_index = (previous_row else 0) % band.chart.rows.size
  row = Row { colors: band.chart.rows[row_index], is_centered: band.is_centered }

  due = plan.shaping.filter(each => each.schedule.is_due(pattern_round)).map(each => each.shaping)
  shapes = List.filled_by(from.panels.size, index => shaping.combine(due, index + 1))
  is_between_motifs = previous_row is none or (row_index == 0 and is_one_color(row.colors))
  if not is_between_motifs and shapes.any(shape => shape.evenly != 0) {
    fail Refusal {
      message: "shaping evenly would break the motifs of {band.chart.name}. "
        + "Do it where a chart begins, or on a plain round",
    }
  }

  (stitches, panels) = work_panels(from.panels, shapes, row)
  chart_row = ChartRow {
    chart: band.chart.name,
    number: row_index + 1,
    width: row.colors.size,
    is_centered: band.is_centered,
  }

  Round { stitches, place: Place { pattern_round, chart_row, panels } }
}

// In each panel, the round uses exactly the stitches that were there, and its place has exactly
// those that it makes.
pub spec fn follows(before: [Panel], round: Round) -> Bool {
  turn_into(before, round.stitches, round.place.panels)
}

pub spec fn turn_into(before: [Panel], stitches: [List<Stitch>], after: [Panel]) -> Bool {
  stitches.size == before.size and after.size == before.size and every at in 0..before.size {
    stitches[at].sum(stitch => stitch.uses) == before[at].stitches
      and stitches[at].size == after[at].stitches
  }
}

// Returns the band that has this round, and the round on which it starts.
fn find_band(plan: Plan, pattern_round: Int) -> (read Band, Int)? {
  var start = 1
  for band in plan.bands {
    if pattern_round < start + band.rounds { return (band, start) }
    start += band.rounds
  }

  none
}

fn is_one_color(colors: [Symbol]) -> Bool { colors.all(color => color == colors[0]) }

fn work_panels(before: [Panel], shapes: [Shape], row: Row) -> (List<List<Stitch>>, List<Panel>) {
  require shapes.size == before.size
  claim if succeeds { turn_into(before, result.0, result.1) }

  var stitches = List<List<Stitch>>(), after = List<Panel>()
  for at, panel in before {
    invariant turn_into(before[..at], stitches, after)

    {
      stitches.push(panel.work(shapes[at], row))
      after.push(panel.shaped(shapes[at]))
    } catch misfit {
      where_it_is = if before.size > 1 { " in panel {at + 1}" } else { "" }
      fail Refusal { message: "the shaping would leave {misfit.words}{where_it_is}" }
    }
  }

  (stitches, after)
}
