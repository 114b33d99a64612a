// The proof that a corrected weighing is as good as one that was right the first time.
part of yarn

// Whatever is weighed before, between and after them, a slip and its correction show the same use
// of any colors as one right weighing.
pub proof fn correcting_is_weighing_rightly(
  earlier: [Weighing],
  slip: Weighing,
  between: [Weighing],
  correction: Weighing,
  later: [Weighing],
  right: Weighing,
  colors: [Symbol],
) {
  spec corrected = earlier + [slip] + between + [correction] + later
  spec flawless = earlier + [right] + between + later

  require add_up_to(slip, correction, right)
  require every other in between { other.color != right.color }

  claim use_of(corrected, colors) == use_of(flawless, colors)

  prove every color: Symbol {
    use_in(weighings_of(corrected, color)) == use_in(weighings_of(flawless, color))
  } by {
    if color == right.color {
      before = weighings_of(earlier, color)
      after = weighings_of(later, color)
      prove weighings_of(between, color) == []
      prove weighings_of(corrected, color) == before + [slip, correction] + after
      prove weighings_of(flawless, color) == before + [right] + after
      slip_leaves_no_trace(before, slip, correction, after, right, 0, 0)
    } else {
      prove weighings_of(corrected, color) == weighings_of(flawless, color)
    }
  }
}

// Whether `right` has the correction's total, and the new balls of both.
pub spec fn add_up_to(slip: Weighing, correction: Weighing, right: Weighing) -> Bool {
  slip.color == correction.color == right.color
    and slip.lengths_knitted == correction.lengths_knitted == right.lengths_knitted
    and right.grams == correction.grams
    and right.new_grams.units == slip.new_grams.units + correction.new_grams.units
}

proof fn slip_leaves_no_trace(
  earlier: [Weighing],
  slip: Weighing,
  correction: Weighing,
  later: [Weighing],
  right: Weighing,
  kept: Int,
  lengths: Int,
) {
  spec corrected = earlier + [slip, correction] + later
  spec flawless = earlier + [right] + later

  require add_up_to(slip, correction, right)
  decreases later.size

  claim use_until(corrected, kept, lengths) == use_until(flawless, kept, lengths)
  claim use_in(corrected) == use_in(flawless)

  if later.last() is some(last) {
    rest = later[..later.size - 1]
    slip_leaves_no_trace(
      earlier,
      slip,
      correction,
      rest,
      right,
      kept - last.new_grams.units,
      lengths,
    )
    slip_leaves_no_trace(
      earlier,
      slip,
      correction,
      rest,
      right,
      last.old_grams().units,
      last.lengths_knitted,
    )
  }
}
