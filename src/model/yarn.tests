// The model's weighings and projections. Like the rest of this folder, it imports none of the
// program.
pub table Shade | title: Str {
  a             | "A1"
  b             | "B1"
  c             | "C1"
}

// Weights are in hundredths of a gram, and yarn is in quarters of what a stitch takes.
pub data Reading {
  shade: Shade,
  kept: Int,
  bought: Int,
  quarters_knitted: Int,
  rounds_done: Map<Text, Int>,
  unraveled: List<(Text, Int)> = [],  // Each round that has been unraveled since, with its fabric.
  gains: Map<Int, Int> = Map(),       // By the number of each late change since.
}

// A round is written as a letter for each stitch.
pub data Fabric { name: Text, knitted: List<Text>, to_come: List<Text> }

fn quarters(rounds: [Text], shade: Shade) -> Int {
  rounds
    .filter(round => round.contains(shade.name))
    .sum(round => round.bytes.sum(letter => if letter == shade.name[0] { 4 } else { 1 }))
}

pub fn quarters_knitted(fabrics: [Fabric], shade: Shade) -> Int {
  fabrics.sum(fabric => quarters(fabric.knitted, shade))
}

// Returns the reading as it stands once a fabric turns out to have been knitted another way.
pub fn Reading.recounted(self, change: Int, round: Int, was: Fabric, now: Fabric) -> Reading {
  done = @rounds_done[was.name]
  thought = quarters(was.knitted.first_items(done), @shade)
  really = quarters(now.knitted.first_items(done), @shade)
  is_left_alone = @unraveled.has((was.name, round)) or thought > @quarters_knitted
  gain = if is_left_alone { 0 } else { really - thought }
  var reading = copy self
  reading.quarters_knitted += gain
  reading.gains.get_or_insert(change, 0) += gain
  reading
}

// Gives each correction that was made after this change the gain of the reading that it corrects.
pub fn with_shared_gains(entered: [Reading], change: Int) -> List<Reading> {
  var readings = List<Reading>()
  for each in entered {
    var now = copy each
    if readings.last_where(reading => reading.shade == now.shade) is some(was)
        and was.quarters_knitted == now.quarters_knitted
        and not now.gains.has(change) {
      now.gains[change] = was.gains.get(change) else 0
    }

    readings.push(now)
  }

  readings
}

// Returns the readings as they stand once a change is forgotten.
pub fn without_change(entered: [Reading], change: Int) -> List<Reading> {
  var readings = with_shared_gains(entered, change)
  for edit reading in readings {
    reading.quarters_knitted -= reading.gains.swap_remove(change) else 0
  }

  readings
}

// Returns what a knitter who never slipped would have entered.
fn without_slips(entered: [Reading]) -> List<Reading> {
  var readings = List<Reading>()
  for now in entered {
    if readings.find_last_where(reading => reading.shade == now.shade) is some(at)
        and readings[at].quarters_knitted == now.quarters_knitted {
      bought = readings[at].bought + now.bought
      readings[at] = Reading { ..now, kept: now.kept + now.bought - bought, bought }
    } else {
      readings.push(now)
    }
  }

  readings
}

// Returns the weight that these shades have lost, and the yarn that was knitted meanwhile.
fn usage(entered: [Reading], shades: [Shade]) -> (Int, Int)? {
  readings = without_slips(entered)
  var lost = 0, knitted = 0
  for at, now in readings {
    was = readings[..at].last_where(reading => reading.shade == now.shade) else continue
    had = was.kept + was.bought
    if shades.has(now.shade) and now.kept <= had and now.quarters_knitted > was.quarters_knitted {
      lost += had - now.kept
      knitted += now.quarters_knitted - was.quarters_knitted
    }
  }

  if lost == 0 { none } else { (lost, knitted) }
}

pub fn in_grams(hundredths: Int) -> Text {
  "{hundredths / 100}.{(hundredths % 100).zero_pad(2)}".trim_suffix("0").trim_suffix(".0")
}

fn tenths_in_grams(tenths: Int) -> Text { "{in_grams(tenths * 10)} g" }

// Returns what `colorwork weigh` should say of this reading, above its verdict.
pub fn receipt(now: Reading, previous: Reading?) -> Text {
  total = "You have {in_grams(now.kept + now.bought)} g of {now.shade.title} in all.\n"
  was = previous else return total
  had = was.kept + was.bought
  advice = "A weighing has to list every ball.\n"
  match ((now.quarters_knitted - was.quarters_knitted).sign(), (now.kept - had).sign()) {
    (0, -1) | (0, 1) => "{total}This corrects the weighing of {in_grams(had)} g. {advice}"
    (1, 1) => "{total}That's {in_grams(now.kept - had)} g more than last time, "
      + "so it doesn't count toward the rate.\n"
    (-1, -1) => "{total}That's {in_grams(had - now.kept)} g less than last time, "
      + "with no more of it knitted. {advice}"
    else => total
  }
}

// Returns all that `colorwork yarn` should say of this shade.
pub fn verdict(shade: Shade, fabrics: [Fabric], readings: [Reading]) -> Text {
  name = shade.title
  unfinished = fabrics.filter(fabric => not fabric.to_come.is_empty())
  if unfinished.all(fabric => quarters(fabric.to_come, shade) == 0) {
    return "{name}: no more is needed.\n"
  }

  latest =
    readings.last_where(reading => reading.shade == shade) else return "{name}: not weighed yet.\n"
  weighed = latest.kept + latest.bought
  own = usage(readings, [shade])
  (lost, knitted) = own else usage(readings, Shade.all.filter(other => other != shade)) else {
    if weighed > 0 {
      return "{name}: {in_grams(weighed)} g when weighed. Knit some, and weigh it again.\n"
    }

    names = unfinished.map(fabric => fabric.name).join(", ")
    return "Warning: {name} has run out.\n  Still to knit: {names}\n"
  }

  since = quarters_knitted(fabrics, shade) - latest.quarters_knitted
  left = max(weighed / 10 - (since * lost).ceil_div(knitted * 10), 0)
  var needed = 0, needs = List<Text>()
  for fabric in unfinished {
    need = (quarters(fabric.to_come, shade) * lost).ceil_div(knitted * 10)
    needed += need
    needs.push("{fabric.name} {tenths_in_grams(need)}")
  }

  heading = if needed > left {
    "Warning: {name} will be about {tenths_in_grams(needed - left)} short"
  } else if (left - needed) * 10 < needed {
    "Warning: {name} will only just last"
  } else {
    "{name}: enough"
  }

  text = "{heading} ({tenths_in_grams(left)} left, {tenths_in_grams(needed)} needed).\n"
    + "  Still to knit: {needs.join(", ")}\n"
  if own is not none { return text }
  "{text}  This goes by the other colors, until you weigh {name} again.\n"
}
