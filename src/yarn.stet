// Projects from weighings whether a color will last.
//
// Yarn is measured in lengths. One length is a float behind one stitch, and a knitted stitch takes
// four. Weighings then say what a length weighs, so no gauge is needed.
part corrections

import ./panel { Symbol }
import ./progress { Knitted, Weighing, stitches_in }
import ./project { Forecast }

const lengths_per_stitch = 4

// The weighings showed that `lengths` of yarn weigh `centigrams`.
pub data Rate { centigrams: Int, lengths: Int } where centigrams > 0, lengths > 0

// Weights here are in tenths of a gram. Each is rounded so that it can't hide a shortage.
pub data Projection { left: Int, needs: List<Need> }

pub data Need { piece: Text, weight: Int }

pub fn Projection.needed(self) -> Int { @needs.sum(need => need.weight) }

pub fn Projection.is_short(self) -> Bool { @needed() > @left }

// A tenth more is allowed for casting off, darning in and changes of tension.
pub fn Projection.is_tight(self) -> Bool { @needed() * 11 > @left * 10 }

// A color that's in a round is carried behind all of that round's other stitches.
fn lengths_in_round(round: Knitted, color: Symbol) -> Int {
  spec stitches = stitches_in(round.colors, color)
  claim result >= 0
  claim if stitches > 0 {
    result == 4 * stitches + (round.colors.sum(count => count.stitches) - stitches)
  }

  own = round.colors.first_where(count => count.color == color) else return 0
  floats = round.colors.sum(count => Int(count.stitches)) - own.stitches
  Int(own.stitches) * lengths_per_stitch + floats
}

pub fn lengths_in(rounds: [Knitted], color: Symbol) -> Int {
  // The claims on shortages measure with this too, so it says itself that no stitch is left out.
  claim result >= 4 * rounds.sum(round => stitches_in(round.colors, color))

  rounds.sum(round => lengths_in_round(round, color))
}

pub fn lengths_knitted(forecasts: [Forecast], color: Symbol) -> Int {
  forecasts.sum(forecast => lengths_in(forecast.knitted, color))
}

pub spec fn weighings_of(weighings: [Weighing], color: Symbol) -> [Weighing] {
  weighings.filter(weighing => weighing.color == color)
}

pub spec data Use { centigrams: Int, lengths: Int }

pub spec fn Use.is_rate(self) -> Bool { @centigrams > 0 and @lengths > 0 }

// The use that one color's weighings show, if they're followed by one at `lengths_knitted` whose
// old balls come to `kept` centigrams.
pub spec fn use_until(own: [Weighing], kept: Int, lengths_knitted: Int) -> Use {
  previous = own.last() else return Use { centigrams: 0, lengths: 0 }
  earlier = own[..own.size - 1]
  knitted = lengths_knitted - previous.lengths_knitted

  // All that's left of a corrected weighing is that its new balls were new.
  if knitted == 0 {
    return use_until(earlier, kept - previous.new_grams.units, lengths_knitted)
  }

  shown = use_until(earlier, previous.old_grams().units, previous.lengths_knitted)
  if knitted < 0 or kept > previous.grams.units { return shown }
  Use {
    centigrams: shown.centigrams + previous.grams.units - kept,
    lengths: shown.lengths + knitted,
  }
}

pub spec fn use_in(own: [Weighing]) -> Use {
  latest = own.last() else return Use { centigrams: 0, lengths: 0 }
  use_until(own[..own.size - 1], latest.old_grams().units, latest.lengths_knitted)
}

// All the use of these colors that the weighings show.
pub spec fn use_of(weighings: [Weighing], colors: [Symbol]) -> Use {
  Use {
    centigrams: colors.sum(color => use_in(weighings_of(weighings, color)).centigrams),
    lengths: colors.sum(color => use_in(weighings_of(weighings, color)).lengths),
  }
}

// Returns the rate at which these colors have been used, if the weighings show any use.
pub fn measure_rate(weighings: [Weighing], colors: [Symbol]) -> Rate? {
  spec shown = use_of(weighings, colors)
  claim (result is not none) == shown.is_rate()
  claim if result is some(rate) {
    rate.centigrams == shown.centigrams and rate.lengths == shown.lengths
  }

  var centigrams = 0, lengths = 0
  for done, color in colors {
    invariant centigrams == use_of(weighings, colors[..done]).centigrams
    invariant lengths == use_of(weighings, colors[..done]).lengths

    (lost, knitted) = measure_use(weighings.filter(weighing => weighing.color == color))
    centigrams += lost
    lengths += knitted
  }

  if centigrams > 0 and lengths > 0 { Rate { centigrams, lengths } } else { none }
}

// Returns the centigrams and the lengths that one color's weighings show to have been used.
fn measure_use(own: [Weighing]) -> (Int, Int) {
  claim result.0 == use_in(own).centigrams and result.1 == use_in(own).lengths

  // This goes back in time, so that a correction is met before what it corrects.
  latest = own.last() else return (0, 0)
  var centigrams = 0, lengths = 0, kept = latest.old_grams()
  for at in reverse 1..own.size {
    invariant {
      rest = use_until(own[..at - 1], kept.units, own[at - 1].lengths_knitted)
      use_in(own)
        == Use { centigrams: centigrams + rest.centigrams, lengths: lengths + rest.lengths }
    }

    previous = own[at - 1]
    if own[at].corrects(previous) {
      kept -= previous.new_grams
      continue
    }

    // Unraveling, and yarn that turns up, say nothing about the rate.
    knitted = own[at].lengths_knitted - previous.lengths_knitted
    if knitted > 0 and kept <= previous.grams {
      centigrams += (previous.grams - kept).units
      lengths += knitted
    }

    kept = previous.old_grams()
  }

  (centigrams, lengths)
}

// Returns the weight in tenths of a gram, rounded up.
fn Rate.weight_of(self, lengths: Int) -> Int {
  claim (result - 1) * 10 * @lengths < lengths * @centigrams <= result * 10 * @lengths

  (lengths * @centigrams).ceil_div(@lengths * 10)
}

// Returns what each unfinished piece needs of a color, in the order of `forecasts`.
fn needs(forecasts: [Forecast], color: Symbol, rate: Rate) -> List<Need> {
  claim every forecast in forecasts {
    forecast.ahead.is_empty() or result.any(need => need.piece == forecast.piece)
  }

  claim result.sum(need => need.weight) * 10 * rate.lengths
    >= forecasts.sum(forecast => lengths_in(forecast.ahead, color)) * rate.centigrams

  var found = List<Need>()
  for at, forecast in forecasts {
    invariant found.sum(need => need.weight) * 10 * rate.lengths
      >= forecasts[..at].sum(done => lengths_in(done.ahead, color)) * rate.centigrams

    lengths = lengths_in(forecast.ahead, color)
    if not forecast.ahead.is_empty() {
      found.push(Need { piece: forecast.piece, weight: rate.weight_of(lengths) })
    }
  }

  found
}

// Whether a projection's numbers would fit in an Int, with room for the margin in `is_tight`.
pub fn can_project(forecasts: [Forecast], latest: Weighing, rate: Rate) -> Bool {
  ahead = forecasts.sum(forecast => lengths_in(forecast.ahead, latest.color))
  most = latest.lengths_knitted + lengths_knitted(forecasts, latest.color) + ahead
  most.checked_mul(2 * rate.centigrams) is not none
}

// Projects a color's use from its latest weighing to the end of every piece.
pub fn project_use(forecasts: [Forecast], latest: Weighing, rate: Rate) -> Projection {
  // No unfinished piece is left out.
  claim every forecast in forecasts {
    forecast.ahead.is_empty() or result.needs.any(need => need.piece == forecast.piece)
  }

  // If the color is still needed, and at this rate all the knitting from the weighing to the end of
  // the last piece takes more than was weighed, then it's reported as short.
  spec ahead = forecasts.sum(forecast => lengths_in(forecast.ahead, latest.color))
  spec since = lengths_knitted(forecasts, latest.color) - latest.lengths_knitted
  claim if ahead > 0 and (since + ahead) * rate.centigrams > latest.grams.units * rate.lengths {
    result.is_short()
  }

  // This is negative after unraveling, which gives the yarn back.
  knitted_since = lengths_knitted(forecasts, latest.color) - latest.lengths_knitted
  left = latest.grams.units / 10 - rate.weight_of(knitted_since)
  Projection { left: max(left, 0), needs: needs(forecasts, latest.color, rate) }
}
