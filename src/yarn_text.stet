// What the commands print about yarn.
import ./panel { Symbol }
import ./pattern { Color }
import ./progress { Grams }
import ./project { Forecast, Project }
import ./refusal { Refusal }
import ./weighing
import ./yarn { Projection }
import ./weights

type Outlook { is_warning: Bool = false, text: Text }

// Whether a color that's been weighed is still needed, and all the knitting from its latest
// weighing to the end of every piece takes more than was weighed.
pub spec fn runs_short(project: Project, forecasts: [Forecast], color: Symbol) -> Bool {
  weighings = project.progress.weighings
  latest = weighings.last_where(weighing => weighing.color == color) else return false
  ahead = forecasts.sum(forecast => yarn.lengths_in(forecast.ahead, color))
  since =
    forecasts.sum(forecast => yarn.lengths_in(forecast.knitted, color)) - latest.lengths_knitted
  others = project.pattern.colors.map(each => each.symbol).filter(each => each != color)
  own = yarn.use_of(weighings, [color])
  shown = if own.is_rate() { own } else { yarn.use_of(weighings, others) }
  ahead > 0
    and if shown.is_rate() {
      (since + ahead) * shown.centigrams > latest.grams.units * shown.lengths
    } else {
      latest.grams.units == 0
    }
}

// "Will only just last" is a warning too, but it won't do for a shortage.
pub spec fn warns_of(text: [u8], color: Color) -> Bool {
  text.contains("Warning: {color.name} will be about ")
    or text.contains("Warning: {color.name} has run out")
}

pub spec fn names_unfinished(text: [u8], forecasts: [Forecast]) -> Bool {
  every forecast in forecasts { forecast.ahead.is_empty() or text.contains(forecast.piece) }
}

// Says of each of these colors whether it will last.
pub fn outlooks(project: Project, colors: [Color]) -> Text {
  claim if succeeds { project.has_changed_pieces() }
  claim if succeeds {
    every color in colors {
      if runs_short(project, project.forecasts(), color.symbol) {
        warns_of(result, color) and names_unfinished(result, project.forecasts())
      }
    }
  }

  forecasts = project.forecasts()
  colors.map(color => outlook(project, forecasts, color).text).join("")
}

// Says the same, for just the colors that may run out.
pub fn warnings(project: Project) -> Text {
  claim if succeeds { project.has_changed_pieces() }
  claim if succeeds {
    every color in project.pattern.colors {
      if runs_short(project, project.forecasts(), color.symbol) {
        warns_of(result, color) and names_unfinished(result, project.forecasts())
      }
    }
  }

  forecasts = project.forecasts()
  found = project.pattern.colors.map(color => outlook(project, forecasts, color))
  found.filter(each => each.is_warning).map(each => each.text).join("")
}

fn outlook(project: Project, forecasts: [Forecast], color: Color) -> Outlook {
  spec is_short = runs_short(project, forecasts, color.symbol)
  claim if succeeds and is_short { result.is_warning and warns_of(result.text, color) }
  claim if succeeds and is_short { names_unfinished(result.text, forecasts) }

  if forecasts.all(forecast => yarn.lengths_in(forecast.ahead, color.symbol) == 0) {
    return Outlook { text: "{color.name}: no more is needed.\n" }
  }

  latest = weighing.latest(project.progress, color.symbol)
    else return Outlook { text: "{color.name}: not weighed yet.\n" }

  // A sweater's colors are usually shades of one yarn, so the others' rate is a fair first guess.
  weighings = project.progress.weighings
  own_rate = yarn.measure_rate(weighings, [color.symbol])
  others = project.pattern.colors.map(each => each.symbol).filter(each => each != color.symbol)
  rate = own_rate
    else yarn.measure_rate(weighings, others)
    else return without_rate(forecasts, color, latest.grams)

  if not yarn.can_project(forecasts, latest, rate) {
    fail Refusal {
      message: "the weighings are too large to project {color.name} from. Take one back with unweigh",
    }
  }

  projection = yarn.project_use(forecasts, latest, rate)
  var text = describe(color, projection)
  if own_rate is none {
    text.add("  This goes by the other colors, until you weigh {color.name} again.\n")
  }

  Outlook { is_warning: projection.is_tight(), text }
}

fn without_rate(forecasts: [Forecast], color: Color, grams: Grams) -> Outlook {
  claim result.is_warning == (grams <= 0)
  claim if result.is_warning {
    warns_of(result.text, color) and names_unfinished(result.text, forecasts)
  }

  if grams > 0 {
    return Outlook {
      text: "{color.name}: {weights.describe(grams)} when weighed. Knit some, and weigh it again.\n",
    }
  }

  unfinished = forecasts.filter(each => not each.ahead.is_empty()).map(each => each.piece)
  prove every piece in unfinished { unfinished.join(", ").contains(piece) }
  Outlook {
    is_warning: true,
    text: "Warning: {color.name} has run out.\n  Still to knit: {unfinished.join(", ")}\n",
  }
}

fn describe(color: Color, projection: Projection) -> Text {
  claim if projection.is_short() { warns_of(result, color) }
  claim every need in projection.needs { result.contains(need.piece) }

  verdict = if projection.is_short() {
    "Warning: {color.name} will be about {tenths(projection.needed() - projection.left)} short"
  } else if projection.is_tight() {
    "Warning: {color.name} will only just last"
  } else {
    "{color.name}: enough"
  }

  needs = projection.needs.map(need => "{need.piece} {tenths(need.weight)}").join(", ")
  "{verdict} ({tenths(projection.left)} left, {tenths(projection.needed())} needed).\n"
    + "  Still to knit: {needs}\n"
}

fn tenths(weight: Int) -> Text { weights.describe(Grams.units(weight * 10)) }
