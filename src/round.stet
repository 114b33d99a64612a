// Works out a piece's next round from the place where the last one left it.
import ./alteration { Alteration }
import ./panel { Count, Panel, Row, Shape, Stitch, Symbol, is_stacked }
import ./pattern { Plan, plain_chart_name }
import ./refusal { Refusal }
import ./shaping { Shaping }

// Where a piece stands between rounds.
pub data Place {
  pattern_round: Size = 0,  // The last of the plan's rounds that was worked.
  chart_row: ChartRow? = none,  // The row that was worked last, or that a join carries on from.
  extra_rounds: Size = 0,  // Added rounds that are still to come before the plan goes on.
  yarns: Map<Symbol, Symbol> = Map(),  // What's being knitted in place of a charted color.
  panels: List<Panel>,
}

// Which row of which chart a round follows, and all else that decides where its motifs stand.
pub data ChartRow { chart: Text, number: Size, width: Size, is_centered: Bool }

// Whether the round's `knit` line names a color, and not a chart. The knitter's own chart is taken
// for one if it has the same name and width.
pub fn ChartRow.is_plain(self) -> Bool { @width == 1 and @chart == plain_chart_name }

pub data Round {
  stitches: List<List<Stitch>>,  // There's a list for each panel.
  place: Place,                  // Where this round leaves the piece.
}

pub fn cast_on(counts: [Count]) -> Place {
  Place { panels: counts.map(stitches => Panel.new(stitches)) }
}

pub fn Place.stitches(self) -> Int { @panels.sum(panel => panel.stitches) }

// How far a place is through its plan. This can be worked out even for rounds that can't be
// knitted.
pub data Position { pattern_round: Int = 0, extra_rounds: Int = 0 }

pub fn Place.position(self) -> Position {
  Position { pattern_round: @pattern_round, extra_rounds: @extra_rounds }
}

// An extra round carries on with the band in hand, while the rest of the plan waits.
pub fn Position.next(self, alterations: [Alteration]) -> Position {
  extra_rounds = @extra_rounds + alterations.sum(alteration => alteration.rounds_added())
  if extra_rounds > 0 {
    Position { ..self, extra_rounds: extra_rounds - 1 }
  } else {
    Position { pattern_round: @pattern_round + 1 - extra_rounds }
  }
}

pub fn Position.is_past_end(self, plan: Plan) -> Bool { @pattern_round > plan.rounds() }

// Whether the plan shapes the round that leads from one position to the next.
pub fn has_shaping(plan: Plan, from: Position, to: Position) -> Bool {
  to.pattern_round > from.pattern_round
    and plan.shaping.any(planned => planned.schedule.is_due(to.pattern_round))
}

// Returns the round after `from`, with the alterations that start on it, or none if the piece is
// finished.
pub fn work_out(plan: Plan, from: Place, alterations: [Alteration] = []) -> Round? {
  claim if succeeds and result is some(round) { follows(from.panels, round) }

  // A round takes one off those that are left, and a piece ends only when there are none.
  spec left = rounds_left(plan, from) + alterations.sum(alteration => alteration.rounds_added())
  claim if succeeds and result is some(round) { rounds_left(plan, round.place) == left - 1 }
  claim if succeeds and is_within(plan, from) { (result is none) == (left <= 0) }
  claim if succeeds and result is some(round) { is_within(plan, round.place) }

  // On any row, a panel that isn't shaped evenly keeps every stitch in its column.
  claim if succeeds and result is some(round) {
    every at in 0..from.panels.size {
      is_shaped_evenly(plan, from, round.place, alterations, at + 1)
        or keeps_columns(from.panels[at], round.stitches[at], round.place.panels[at])
    }
  }

  // Whatever the shaping, no motif that has been begun is shifted.
  claim if succeeds and result is some(round) and not is_between_motifs(plan, from, round) {
    every at in 0..from.panels.size {
      keeps_columns(from.panels[at], round.stitches[at], round.place.panels[at])
    }
  }

  // The round is its chart's next row, and each stitch has that row's color for its column.
  claim if succeeds and result is some(round) {
    any at in 0..plan.bands.size {
      is_in_band(plan, at, round.place.pattern_round) and follows_chart(plan, at, from, round)
    }
  }

  Position { pattern_round, extra_rounds } = from.position().next(alterations)
  is_extra = pattern_round == from.pattern_round
  (band_index, band_start) = try find_band(plan, pattern_round)
  band = plan.bands[band_index]
  is_new_band = band_start > max(from.pattern_round, 1)
  previous_row = if is_new_band { none } else { from.chart_row?.number }
  row_index = (previous_row else 0) % band.chart.rows.size
  charted = band.chart.rows[row_index]

  due = shaping_due(plan, if is_extra { none } else { pattern_round }, alterations)
  if due.any(shaping => shaping.panel is some(number) and number > from.panels.size) {
    fail Refusal { message: "a change shapes a panel that has left the pattern" }
  }

  shapes = List.filled_by(from.panels.size, index => shaping.combine(due, index + 1))
  may_shape_evenly = previous_row is none or (row_index == 0 and is_one_color(charted))
  if not may_shape_evenly and shapes.any(shape => shape.evenly != 0) {
    fail Refusal {
      message: "shaping evenly would break the motifs of {band.chart.name}. "
        + "Do it where a chart begins, or on a plain round",
    }
  }

  yarns = yarns_after(from.yarns, alterations)
  colors = charted.map(color => yarns.get(color) else color)
  (stitches, panels) =
    work_panels(from.panels, shapes, Row { colors, is_centered: band.is_centered })
  prove if is_one_color(charted) { is_all(stitches, colors[0]) }
  chart_row = ChartRow {
    chart: band.chart.name,
    number: row_index + 1,
    width: colors.size,
    is_centered: band.is_centered,
  }

  place = Place { pattern_round, extra_rounds, chart_row, yarns, panels }
  Round { stitches, place }
}

// An extra round has no `pattern_round`, and so none of the plan's shaping.
fn shaping_due(plan: Plan, pattern_round: Int?, alterations: [Alteration]) -> List<Shaping> {
  claim every shaping in result {
    alterations.has(:shape(shaping))
      or (pattern_round is some(number) and any planned in plan.shaping {
        planned.shaping == shaping and planned.schedule.is_due(number)
      })
  }

  var due = List<Shaping>()
  if pattern_round is some(number) and not alterations.has(:skip_shaping) {
    for planned in plan.shaping {
      if planned.schedule.is_due(number) { due.push(planned.shaping) }
    }
  }

  for alteration in alterations {
    if alteration is :shape(added) { due.push(added) }
  }

  due
}

fn yarns_after(take yarns: Map<Symbol, Symbol>, alterations: [Alteration]) -> Map<Symbol, Symbol> {
  for alteration in alterations {
    :recolor(recolor) = alteration else continue
    if recolor.yarn == recolor.charted {
      _ = yarns.swap_remove(recolor.charted)
    } else {
      yarns[recolor.charted] = recolor.yarn
    }
  }

  yarns
}

// In each panel, the round uses exactly the stitches that were there, and its place has exactly
// those that it makes.
pub spec fn follows(before: [Panel], round: Round) -> Bool {
  turn_into(before, round.stitches, round.place.panels)
}

pub spec fn turn_into(before: [Panel], stitches: [List<Stitch>], after: [Panel]) -> Bool {
  stitches.size == before.size and after.size == before.size and every at in 0..before.size {
    stitches[at].sum(stitch => stitch.uses) == before[at].stitches
      and stitches[at].size == after[at].stitches
  }
}

pub spec fn keeps_columns(before: Panel, stitches: [Stitch], after: Panel) -> Bool {
  after.middle_column == before.middle_column
    and is_stacked(stitches, before.first_column - after.first_column, before.stitches)
}

// Whether the plan or a change has this panel shaped evenly, on the round between the two places.
pub spec fn is_shaped_evenly(
  plan: Plan,
  from: Place,
  to: Place,
  alterations: [Alteration],
  panel_number: Int,
) -> Bool {
  is_planned = to.pattern_round > from.pattern_round and any planned in plan.shaping {
    planned.schedule.is_due(to.pattern_round) and planned.shaping.spreads_over(panel_number)
  }

  is_planned or any alteration in alterations {
    alteration is :shape(added) and added.spreads_over(panel_number)
  }
}

// Whether the round begins a band, or begins a repeat of its chart and is all one color.
pub spec fn is_between_motifs(plan: Plan, from: Place, round: Round) -> Bool {
  is_plain = any color: Symbol { is_all(round.stitches, color) }
  (round.place.chart_row?.number == 1 and is_plain) or any at in 0..plan.bands.size {
    is_in_band(plan, at, round.place.pattern_round) and not has_begun(plan, at, from)
  }
}

pub spec fn is_all(stitches: [List<Stitch>], color: Symbol) -> Bool {
  every panel in stitches {
    every stitch in panel { stitch.color == color }
  }
}

pub spec fn rounds_before(plan: Plan, band: Int) -> Int {
  require 0 <= band <= plan.bands.size

  plan.bands[..band].sum(each => each.rounds)
}

// The rounds that are still to knit, if there are no more changes.
pub spec fn rounds_left(plan: Plan, place: Place) -> Int {
  rounds_before(plan, plan.bands.size) - place.pattern_round + place.extra_rounds
}

pub spec fn is_within(plan: Plan, place: Place) -> Bool {
  max(place.pattern_round, 1) <= rounds_before(plan, plan.bands.size)
}

// Rounds that are added at the cast-on have a `pattern_round` of 0, and go with the first band.
pub spec fn is_in_band(plan: Plan, band: Int, pattern_round: Int) -> Bool {
  0 <= band < plan.bands.size
    and rounds_before(plan, band) < max(pattern_round, 1) <= rounds_before(plan, band + 1)
}

pub spec fn has_begun(plan: Plan, band: Int, place: Place) -> Bool {
  require 0 <= band < plan.bands.size

  place.chart_row is not none and rounds_before(plan, band) < max(place.pattern_round, 1)
}

// A band starts at its chart's first row, and goes back to it after the last.
pub spec fn follows_chart(plan: Plan, band: Int, from: Place, round: Round) -> Bool {
  require 0 <= band < plan.bands.size

  rows = plan.bands[band].chart.rows
  worked = round.place.chart_row else return false
  rows_done = if has_begun(plan, band, from) { from.chart_row?.number else 0 } else { 0 }
  rows.size > 0 and worked.number == rows_done % rows.size + 1 and any row: Row {
    row.colors == rows[worked.number - 1].map(color => round.place.yarns.get(color) else color)
      and row.is_centered == plan.bands[band].is_centered
      and has_colors(round.stitches, round.place.panels, row)
  }
}

pub spec fn has_colors(stitches: [List<Stitch>], panels: [Panel], row: Row) -> Bool {
  stitches.size == panels.size and every at, panel in panels {
    every index, stitch in stitches[at] {
      stitch.color == row.color_in(panel.first_column + index, panel.middle_column)
    }
  }
}

// Returns the position of the band that has this round, and the round on which it starts.
fn find_band(plan: Plan, pattern_round: Int) -> (Size, Int)? {
  claim (result is none) == (max(pattern_round, 1) > rounds_before(plan, plan.bands.size))
  claim if result is some((band, start)) {
    is_in_band(plan, band, pattern_round) and start == rounds_before(plan, band) + 1
  }

  var start = 1
  for at, band in plan.bands {
    if pattern_round < start + band.rounds { return (at, start) }
    start += band.rounds
  }

  none
}

fn is_one_color(colors: [Symbol]) -> Bool { colors.all(color => color == colors[0]) }

fn work_panels(before: [Panel], shapes: [Shape], row: Row) -> (List<List<Stitch>>, List<Panel>) {
  require shapes.size == before.size
  claim if succeeds { turn_into(before, result.0, result.1) }
  claim if succeeds { has_colors(result.0, result.1, row) }
  claim if succeeds {
    every at in 0..before.size {
      shapes[at].evenly != 0 or keeps_columns(before[at], result.0[at], result.1[at])
    }
  }

  var stitches = List<List<Stitch>>(), after = List<Panel>()
  for at, panel in before {
    {
      stitches.push(panel.work(shapes[at], row))
      after.push(panel.shaped(shapes[at]))
    } catch misfit {
      where_it_is = if before.size > 1 { " in panel {at + 1}" } else { "" }
      fail Refusal { message: "the shaping would leave {misfit.words}{where_it_is}" }
    }
  }

  (stitches, after)
}
