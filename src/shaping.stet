// Instructions to add or remove stitches, and the rounds on which they're due.
import ./panel { Count, Shape, max_count }
import ./phrase { Phrase }
import ./refusal { Refusal }

pub table Site | words: Str {
  at_start     | "at start"
  at_end       | "at end"
  at_both_ends | "at both ends"
  evenly       | "evenly"
}

pub type Amount = Int where -max_count <= it <= max_count

pub data Shaping {
  amount: Amount,  // This is negative for a decrease.
  site: Site,
  panel: Count?,  // Panels count from 1. If this is none, it's each panel.
}

pub data Schedule { first_round: Count, interval: Count = 1, times: Count = 1 }

pub data Scheduled { shaping: Shaping, schedule: Schedule }

pub fn Schedule.last_round(self) -> Int { @first_round + @interval * (@times - 1) }

pub fn Schedule.is_due(self, round: Int) -> Bool {
  @first_round <= round <= @last_round() and (round - @first_round) % @interval == 0
}

pub spec fn Shaping.spreads_over(self, panel_number: Int) -> Bool {
  @site is :evenly and (@panel is none or (@panel is some(number) and number == panel_number))
}

// Adds up all that a round's instructions do to one panel.
pub fn combine(shapings: [Shaping], panel_number: Int) -> Shape {
  claim result.evenly == 0 or any shaping in shapings { shaping.spreads_over(panel_number) }

  var shape = Shape {}
  for shaping in shapings {
    if shaping.panel is some(number) and number != panel_number { continue }
    match shaping.site {
      :at_start => shape.at_start += shaping.amount
      :at_end => shape.at_end += shaping.amount
      :at_both_ends => {
        shape.at_start += shaping.amount
        shape.at_end += shaping.amount
      }
      :evenly => shape.evenly += shaping.amount
    }
  }

  shape
}

pub fn Shaping.describe(self, panel_count: Int) -> Text {
  words = "{if @amount > 0 { "increase" } else { "decrease" }} {@amount.abs()} {@site.words}"
  if @panel is some(number) { return "{words} in panel {number}" }
  if panel_count > 1 { "{words} in each panel" } else { words }
}

// Reads words such as "decrease 1 at both ends in panel 2". Returns none if they don't begin with
// "increase" or "decrease".
pub fn read_shaping(edit phrase: Phrase, panel_count: Int) -> Shaping? {
  is_increase = phrase.accept("increase")
  if not is_increase and not phrase.accept("decrease") { return none }
  count = phrase.count("a number of stitches")
  site = Site.all.first_where(site => phrase.accept(site.words))
    else fail phrase.unexpected("'at start', 'at end', 'at both ends' or 'evenly'")
  panel = read_panel(edit phrase, panel_count)
  Shaping { amount: if is_increase { count } else { -count }, site, panel }
}

// Where there are several panels, "increase 20 evenly" could mean 20 in all or 20 in each, so the
// instruction has to say which panels it's for.
fn read_panel(edit phrase: Phrase, panel_count: Int) -> Count? {
  if phrase.accept("in panel") {
    number = phrase.count("a panel's number")
    if number > panel_count { fail Refusal { message: "this piece has no panel {number}" } }
    return number
  }

  if not phrase.accept("in each panel") and panel_count > 1 {
    fail phrase.unexpected("'in each panel' or one such as 'in panel 1'")
  }

  none
}

// Reads "on round 21", or "every 5 rounds from round 26, 18 times".
pub fn read_schedule(edit phrase: Phrase) -> Schedule {
  if phrase.accept("on round") { return Schedule { first_round: phrase.count("a round") } }
  if not phrase.accept("every") { fail phrase.unexpected("'on round' or 'every'") }
  interval = if phrase.accept("round") { 1 } else { phrase.rounds() }
  phrase.demand("from round")
  first_round = phrase.count("a round")
  times = phrase.count("how many times")
  if not phrase.accept("time") { phrase.demand("times") }
  Schedule { first_round, interval, times }
}
