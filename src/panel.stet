// A panel is the stitches between two markers, or a whole round if there are no markers. This
// module says what one round of shaping does to a panel, stitch by stitch.
//
// Each stitch stands in a numbered column, and the column decides its place in the chart. Shaping
// at a panel's ends adds or removes columns there and renumbers none, which keeps motifs aligned.

// Far beyond any hand knitting. It's here so that a mistyped number can't fill the memory.
pub const max_count = 10_000

pub type Count = Int where 1 <= it <= max_count

// A color is known by its symbol in the charts.
pub type Symbol = Char

pub data Panel {
  stitches: Count,
  first_column: Int,
  middle_column: Int,  // A centered chart has its middle stitch here.
}

// The stitches that a round adds to a panel. A negative number removes them.
pub data Shape { evenly: Int = 0, at_start: Int = 0, at_end: Int = 0 }

// One row of a chart, in the order in which it's knitted.
pub data Row { colors: List<Symbol>, is_centered: Bool } where colors.size > 0

// One new stitch, and how many of the last round's it uses: 1 to knit, 0 to make, 2 for a k2tog.
pub data Stitch { color: Symbol, uses: Size }

pub table Misfit    | words: Str {
  too_few_stitches  | "no stitches"
  too_many_stitches | "more than 10000 stitches"
}

pub fn Panel.new(stitches: Count) -> Panel {
  Panel { stitches, first_column: 0, middle_column: stitches / 2 }
}

// Returns the panel that a round with this shape leaves. Shaping evenly moves every stitch, so it
// numbers the columns afresh.
pub fn Panel.shaped(self, shape: Shape) -> Panel {
  claim succeeds == can_take(self, shape)
  claim if succeeds {
    result.stitches == @stitches + shape.evenly + shape.at_start + shape.at_end
  }

  claim if succeeds and shape.evenly == 0 {
    result.first_column == @first_column - shape.at_start and result.middle_column == @middle_column
  }

  spread = @stitches + shape.evenly
  if spread + min(shape.at_start, 0) + min(shape.at_end, 0) < 1 { fail Misfit.too_few_stitches }
  spread_count = Count.of(spread) else fail Misfit.too_many_stitches
  stitches = Count.of(spread + shape.at_start + shape.at_end) else fail Misfit.too_many_stitches
  base = if shape.evenly == 0 { self } else { Panel.new(spread_count) }
  Panel { ..base, stitches, first_column: base.first_column - shape.at_start }
}

// At least one stitch has to outlast the decreases.
pub spec fn can_take(panel: Panel, shape: Shape) -> Bool {
  spread = panel.stitches + shape.evenly
  spread + min(shape.at_start, 0) + min(shape.at_end, 0) >= 1
    and spread <= max_count
    and spread + shape.at_start + shape.at_end <= max_count
}

// Each of the `count` stitches below is used by the new stitch `offset` places on, if there is one.
pub spec fn is_stacked(stitches: [Stitch], offset: Int, count: Int) -> Bool {
  every index in 0..stitches.size {
    below = index - offset
    used_before = stitches[..index].sum(stitch => stitch.uses)
    if 0 <= below < count { used_before <= below < used_before + stitches[index].uses }
  }
}

// A row repeats outward from column 0, or from its middle stitch in the middle column.
pub spec fn Row.color_in(self, column: Int, middle_column: Int) -> Symbol {
  from_first = if @is_centered { @colors.size / 2 + column - middle_column } else { column }
  @colors[from_first.floor_mod(@colors.size)]
}

// Returns the color that the row gives the panel's stitch at `index`.
pub fn Row.color_at(self, panel: Panel, index: Int) -> Symbol {
  claim result == @color_in(panel.first_column + index, panel.middle_column)

  column = panel.first_column + index
  offset = if @is_centered { @colors.size / 2 - panel.middle_column } else { 0 }
  @colors[(column + offset).floor_mod(@colors.size)]
}

// Returns how many of the panel's stitches have been used once `made` new ones are on the needle.
fn Panel.used_by(self, shape: Shape, made: Int) -> Int {
  spread = @stitches + shape.evenly
  if made == 0 { return 0 }
  if made == spread + shape.at_start + shape.at_end { return @stitches }

  // Stitches that are made at either end use none.
  passed = (made - shape.at_start).clamp(0, spread)
  if shape.evenly == 0 { passed } else { (passed * @stitches + spread / 2) / spread }
}

// Returns the stitches of one round, in the order in which they're worked.
pub fn Panel.work(self, shape: Shape, row: Row) -> List<Stitch> {
  claim succeeds == can_take(self, shape)
  claim if succeeds { result.sum(stitch => stitch.uses) == @stitches }
  claim if succeeds {
    result.size == @stitches + shape.evenly + shape.at_start + shape.at_end
  }

  // Through shaping at the ends, a new stitch is worked into the one that stood in its column, and
  // takes the color that the row has over that stitch.
  claim if succeeds and shape.evenly == 0 { is_stacked(result, shape.at_start, @stitches) }
  claim if succeeds and shape.evenly == 0 {
    every index in 0..result.size {
      result[index].color == row.color_at(self, index - shape.at_start)
    }
  }

  // With any shaping, each stitch has the color of the column that it's left in.
  claim if succeeds and @shaped(shape) returns left {
    every index, stitch in result {
      stitch.color == row.color_in(left.first_column + index, left.middle_column)
    }
  }

  after = @shaped(shape)
  var stitches = List<Stitch>()
  for index in 0..after.stitches {
    invariant stitches.size == index
    invariant stitches.sum(stitch => stitch.uses) == @used_by(shape, index)

    uses = @used_by(shape, index + 1) - @used_by(shape, index)
    stitches.push(Stitch { color: row.color_at(after, index), uses })
  }

  stitches
}
