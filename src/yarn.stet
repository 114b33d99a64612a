// Projects from weighings whether a color will last.
//
// Yarn is measured in lengths. One length is a float behind one stitch, and a knitted stitch takes
// four. Weighings then say what a length weighs, so no gauge is needed.
import ./panel { Symbol }
import ./progress { Knitted, Weighing, stitches_in }
import ./project { Forecast }

const lengths_per_stitch = 4

// The weighings showed that `lengths` of yarn weigh `centigrams`.
pub data Rate { centigrams: Int, lengths: Int } where centigrams > 0, lengths > 0

// Weights here are in tenths of a gram. Each is rounded so that it can't hide a shortage.
pub data Projection { left: Int, needs: List<Need> }

pub data Need { piece: Text, weight: Int }

pub fn Projection.needed(self) -> Int { @needs.sum(need => need.weight) }

pub fn Projection.is_short(self) -> Bool { @needed() > @left }

// A tenth more is allowed for casting off, darning in and changes of tension.
pub fn Projection.is_tight(self) -> Bool { @needed() * 11 > @left * 10 }

// A color that's in a round is carried behind all of that round's other stitches.
fn lengths_in_round(round: Knitted, color: Symbol) -> Int {
  spec stitches = stitches_in(round.colors, color)
  claim result >= 0
  claim if stitches > 0 {
    result == 4 * stitches + (round.colors.sum(count => count.stitches) - stitches)
  }

  own = round.colors.first_where(count => count.color == color) else return 0
  floats = round.colors.sum(count => Int(count.stitches)) - own.stitches
  Int(own.stitches) * lengths_per_stitch + floats
}

pub fn lengths_in(rounds: [Knitted], color: Symbol) -> Int {
  // The claims on shortages measure with this too, so it says itself that no stitch is left out.
  claim result >= 4 * rounds.sum(round => stitches_in(round.colors, color))

  rounds.sum(round => lengths_in_round(round, color))
}

pub fn lengths_knitted(forecasts: [Forecast], color: Symbol) -> Int {
  forecasts.sum(forecast => lengths_in(forecast.knitted, color))
}

// Whether one of a color's weighings counts toward its rate. Since the one before, more of the
// color has to have been knitted, and its weight mustn't have risen.
pub spec fn shows_use(own: [Weighing], at: Int) -> Bool {
  0 < at < own.size
    and own[at].lengths_knitted > own[at - 1].lengths_knitted
    and own[at].grams.units - own[at].new_grams.units <= own[at - 1].grams.units
}

pub spec fn centigrams_used(own: [Weighing], end: Int) -> Int {
  range_list(1, end).sum(at => if shows_use(own, at) {
    own[at - 1].grams.units - (own[at].grams.units - own[at].new_grams.units)
  } else {
    0
  })
}

pub spec fn lengths_used(own: [Weighing], end: Int) -> Int {
  range_list(1, end).sum(at => if shows_use(own, at) {
    own[at].lengths_knitted - own[at - 1].lengths_knitted
  } else {
    0
  })
}

pub spec fn weighings_of(weighings: [Weighing], color: Symbol) -> [Weighing] {
  weighings.filter(weighing => weighing.color == color)
}

pub spec data Use { centigrams: Int, lengths: Int }

pub spec fn Use.is_rate(self) -> Bool { @centigrams > 0 and @lengths > 0 }

// All the use of these colors that the weighings show.
pub spec fn use_of(weighings: [Weighing], colors: [Symbol]) -> Use {
  Use {
    centigrams: colors.sum(
      color => centigrams_used(weighings_of(weighings, color), weighings_of(weighings, color).size)
    ),
    lengths: colors.sum(
      color => lengths_used(weighings_of(weighings, color), weighings_of(weighings, color).size)
    ),
  }
}

// Returns the rate at which these colors have been used, if the weighings show any use.
pub fn measure_rate(weighings: [Weighing], colors: [Symbol]) -> Rate? {
  spec shown = use_of(weighings, colors)
  claim (result is not none) == shown.is_rate()
  claim if result is some(rate) {
    rate.centigrams == shown.centigrams and rate.lengths == shown.lengths
  }

  var centigrams = 0, lengths = 0
  for done, color in colors {
    invariant centigrams == use_of(weighings, colors[..done]).centigrams
    invariant lengths == use_of(weighings, colors[..done]).lengths

    own = weighings.filter(weighing => weighing.color == color)
    for at in 1..own.size {
      invariant centigrams
        == use_of(weighings, colors[..done]).centigrams + centigrams_used(own, at)
      invariant lengths == use_of(weighings, colors[..done]).lengths + lengths_used(own, at)

      used = own[at].used_since(own[at - 1]).units
      knitted = own[at].lengths_knitted - own[at - 1].lengths_knitted

      // Yarn that came or went without knitting says nothing about the rate.
      if knitted > 0 and used >= 0 {
        centigrams += used
        lengths += knitted
      }
    }
  }

  if centigrams > 0 and lengths > 0 { Rate { centigrams, lengths } } else { none }
}

// Returns the weight in tenths of a gram, rounded up.
fn Rate.weight_of(self, lengths: Int) -> Int {
  claim (result - 1) * 10 * @lengths < lengths * @centigrams <= result * 10 * @lengths

  (lengths * @centigrams).ceil_div(@lengths * 10)
}

// Returns what each unfinished piece needs of a color, in the order of `forecasts`.
fn needs(forecasts: [Forecast], color: Symbol, rate: Rate) -> List<Need> {
  claim every forecast in forecasts {
    forecast.ahead.is_empty() or result.any(need => need.piece == forecast.piece)
  }

  claim result.sum(need => need.weight) * 10 * rate.lengths
    >= forecasts.sum(forecast => lengths_in(forecast.ahead, color)) * rate.centigrams

  var found = List<Need>()
  for at, forecast in forecasts {
    invariant found.sum(need => need.weight) * 10 * rate.lengths
      >= forecasts[..at].sum(done => lengths_in(done.ahead, color)) * rate.centigrams

    lengths = lengths_in(forecast.ahead, color)
    if not forecast.ahead.is_empty() {
      found.push(Need { piece: forecast.piece, weight: rate.weight_of(lengths) })
    }
  }

  found
}

// Whether a projection's numbers would fit in an Int, with room for the margin in `is_tight`.
pub fn can_project(forecasts: [Forecast], latest: Weighing, rate: Rate) -> Bool {
  ahead = forecasts.sum(forecast => lengths_in(forecast.ahead, latest.color))
  most = latest.lengths_knitted + lengths_knitted(forecasts, latest.color) + ahead
  most.checked_mul(2 * rate.centigrams) is not none
}

// Projects a color's use from its latest weighing to the end of every piece.
pub fn project_use(forecasts: [Forecast], latest: Weighing, rate: Rate) -> Projection {
  // No unfinished piece is left out.
  claim every forecast in forecasts {
    forecast.ahead.is_empty() or result.needs.any(need => need.piece == forecast.piece)
  }

  // If the color is still needed, and at this rate all the knitting from the weighing to the end of
  // the last piece takes more than was weighed, then it's reported as short.
  spec ahead = forecasts.sum(forecast => lengths_in(forecast.ahead, latest.color))
  spec since = lengths_knitted(forecasts, latest.color) - latest.lengths_knitted
  claim if ahead > 0 and (since + ahead) * rate.centigrams > latest.grams.units * rate.lengths {
    result.is_short()
  }

  // This is negative after unraveling, which gives the yarn back.
  knitted_since = lengths_knitted(forecasts, latest.color) - latest.lengths_knitted
  left = latest.grams.units / 10 - rate.weight_of(knitted_since)
  Projection { left: max(left, 0), needs: needs(forecasts, latest.color, rate) }
}
