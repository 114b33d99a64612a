// The model's knitter, who knits the sweater, changes it and weighs its yarn.
import ./sweater {
  Design, Footing, Hold, Needle, Part, Start, Sweater, Tweak, Worked, Yoke, fresh_needle,
}
import ./yarn as yarn_model { Fabric, Reading, Shade }

pub data Meant { number: Int, part: Part, round: Int, tweak: Tweak, only: Bool, were_split: Bool }
pub data Made { changes: List<Meant>, worked: Worked }

// The changes that the knitter means to make, and what they did on the rounds that are knitted.
pub data Knitter {
  sweater: Sweater,
  meant: List<Meant> = [],
  knitted: [List<Made>; 4] = [[], [], [], []],
  readings: List<Reading> = [],
}

pub fn Knitter.done(self, part: Part) -> Int { @knitted[Int(part)].size }

pub fn Knitter.unravel(edit self, part: Part, last: Int) {
  for round in last + 1..=@done(part) {
    for edit reading in @readings { reading.unraveled.push((part.name, round)) }
  }

  @knitted[Int(part)].truncate(last)
}

pub fn Knitter.meant_for(self, part: Part) -> List<Meant> {
  @meant.filter(each => {
    are_sleeves = each.part is :left | :right and part is :left | :right
    is_apart = not are_sleeves or (each.were_split and @sweater.right is not none)
    each.part == part or not (each.only or is_apart)
  })
}

fn Knitter.tweaks(self, part: Part) -> Map<Int, List<Tweak>> {
  var tweaks = Map<Int, List<Tweak>>()
  for meant in @meant_for(part) { tweaks.get_or_insert(meant.round, []).push(meant.tweak) }
  for index, made in @knitted[Int(part)] {
    tweaks[index + 1] = made.changes.map(each => each.tweak)
  }

  tweaks
}

pub fn Knitter.rounds(self, part: Part) -> List<Worked>? {
  rounds = try @sweater.design(part).knit(try @start(part), @tweaks(part))
  rounds.map(round => {
    ground = if round.footing.motif.is_stripe { "a" } else { @sweater.ground() }
    Worked { ..round, colors: round.colors.map(panel => panel.replace("a", ground)) }
  })
}

pub fn Knitter.can_finish(self) -> Bool { @sweater.parts().all(part => @rounds(part) is not none) }

// Returns the first knitted round that the pattern would now put somewhere else.
pub fn Knitter.first_moved(self, part: Part) -> Int? {
  if @done(part) == 0 { return none }
  if part is :yoke {
    if not @is_in_order() or @sweater.sources().any(source => @first_moved(source) is not none) {
      return 1
    }
  }

  var worked = List<Worked>()
  _ = @sweater.design(part).knit_into(edit worked, @start(part) else return 1, @tweaks(part))
  for index, made in @knitted[Int(part)] {
    if worked.get(index)?.footing != made.worked.footing { return index + 1 }
  }

  none
}

fn Knitter.start(self, part: Part) -> Start? {
  design = @sweater.design(part)
  if part is not :yoke { return design.cast_on() }
  stretch = design.stretches[0]
  var needles = List<Needle>(), rows_done = Set<Int>()
  for (source, panel, hold) in @sweater.taken() {
    end = try @end(source)
    needles.push(try end.needles[panel].reshaped(0, -hold.first, -hold.last))
    can_go_on = end.is_partway(stretch.motif) and end.is_centered == stretch.is_centered
    rows_done.add(if can_go_on { end.row + 1 } else { 0 })
  }

  needles.push(fresh_needle(design.widths[1]))
  Start { needles, rows_done: if rows_done.keys() is [only] { only } else { 0 } }
}

// A piece whose rounds are all skipped ends as it was cast on, and in no motif.
fn Knitter.end(self, part: Part) -> Footing? {
  if (try @rounds(part)).last() is some(last) { return last.footing }
  Footing { motif: :a, row: 0, is_centered: false, needles: (try @start(part)).needles }
}

pub fn Knitter.final_stitches(self, part: Part) -> Int {
  end = @end(part) else panic("the sweater can be finished")
  end.needles.sum(needle => needle.columns.size)
}

// Returns the sources that keep this piece waiting.
pub fn Knitter.awaited(self, part: Part) -> List<Part> {
  if part is not :yoke { return [] }
  @sweater.sources().filter(source => (@rounds(source)?.size else return true) > @done(source))
}

pub fn Knitter.is_in_order(self) -> Bool { @done(:yoke) == 0 or @awaited(:yoke).is_empty() }

pub fn Knitter.cut_offs(self) -> Text {
  yoke = @sweater.yoke else return ""
  if @done(:yoke) > 0 or @start(:yoke)?.rows_done != 0 { return "" }
  var text = ""
  for source in @sweater.sources() {
    if @end(source) is some(end) and end.is_partway(yoke.design.stretches[0].motif) {
      text += "Warning: yoke will cut off {source.name}'s {end.motif.name} after row {end.row + 1}.\n"
    }
  }

  text
}

// The knitter really knitted this change's round with it. The rest keep the changes that they had.
pub fn Knitter.remember(edit self, part: Part, meant: Meant) {
  @knitted[Int(part)][meant.round - 1].changes.push(meant)
  if meant.tweak is :note { return }
  rounds = @rounds(part) else return
  for at in meant.round - 1..@done(part) { @knitted[Int(part)][at].worked = rounds[at] }
}

// Whether today's charts give some knitted round from this one on more or less of a shade.
pub fn Knitter.is_redrawn_from(self, part: Part, round: Int) -> Bool {
  rounds = @rounds(part) else panic("the sweater can be finished")
  for at in round - 1..@done(part) {
    (was, now) = (@knitted[Int(part)][at].worked.colors.join(""), rounds[at].colors.join(""))
    if was.bytes.sorted() != now.bytes.sorted() { return true }
  }

  false
}

pub fn Knitter.parts_with(self, change: Int) -> List<Part> {
  Part.all.filter(part => @meant_for(part).any(meant => meant.number == change))
}

pub fn Knitter.survives_unraveling(self) -> Bool {
  @sweater.parts().all(part => {
    var unraveled = copy self
    while unraveled.rounds(part) is not none {
      if unraveled.knitted[Int(part)].pop() is none { return true }
    }

    false
  })
}

// Whether the yoke could be knitted afresh, however far any one of these were unraveled.
pub fn Knitter.yoke_survives_unraveling(self, parts: [Part]) -> Bool {
  @sweater.sources().filter(source => parts.has(source)).all(source => {
    var unraveled = copy self
    unraveled.knitted[Int(Part.yoke)].clear()
    while unraveled.rounds(:yoke) is not none {
      if unraveled.knitted[Int(source)].pop() is none { return true }
    }

    false
  })
}

// Whether a piece that lacks this round would come to it if nothing were skipped there.
fn Knitter.is_cut_off(self, part: Part, round: Int) -> Bool {
  var tweaks = @tweaks(part), worked = List<Worked>()
  tweaks.get_or_insert(round, []).retain(tweak => tweak is not :skip(_))
  start = @start(part) else panic("the sweater can be finished")
  is_finished = @sweater.design(part).knit_into(edit worked, start, tweaks)
  not is_finished or worked.size >= round
}

// Returns how `changes` should begin to say where this change stands in the piece.
pub fn Knitter.standing(self, part: Part, rounds: [Worked], meant: Meant) -> Text {
  worked = rounds.get(meant.round - 1) else {
    is_end = meant.tweak is :skip(_) and @is_cut_off(part, meant.round)
    return "ends {if is_end { "there" } else { "before that round" }}, with {rounds.size} round"
  }

  if meant.tweak is :skip_shaping and not worked.has_planned_shaping { return "has no shaping" }
  made =
    @knitted[Int(part)].get(meant.round - 1) else return "will have it, for {rounds.size} round"
  if made.changes.has(meant) { "has it" } else { "was knitted without it" }
}

// The keys are a change's number and a piece that it's for.
pub fn Knitter.standings(self) -> Map<(Int, Part), Text> {
  var standings = Map<(Int, Part), Text>()
  for part in @sweater.parts() {
    rounds = @rounds(part) else panic("the sweater can be finished")
    for meant in @meant_for(part) {
      standings[(meant.number, part)] = @standing(part, rounds, meant)
    }
  }

  standings
}

pub fn is_miss(standing: Str) -> Bool {
  standing.starts_with("ends before") or standing == "has no shaping"
}

pub fn Knitter.fabrics(self) -> List<Fabric> {
  @sweater.parts().map(part => {
    rounds = @rounds(part) else panic("the sweater can be finished")
    Fabric {
      name: part.name,
      knitted: @knitted[Int(part)].map(made => made.worked.colors.join("")),
      to_come: rounds[@done(part)..].map(worked => worked.colors.join("")),
    }
  })
}

pub fn Knitter.verdicts(self) -> List<Text> {
  fabrics = @fabrics()
  Shade.all.map(shade => yarn_model.verdict(shade, fabrics, @readings))
}

pub fn Knitter.warnings(self) -> Text {
  @verdicts().filter(verdict => verdict.starts_with("Warning")).join("")
}

// Leaves out the yoke's shaping and its held stitches if it can't be knitted with them.
pub fn with_yoke(pieces: Sweater, yoke: Yoke) -> Sweater {
  sweater = Sweater { ..pieces, yoke }
  model = Knitter { sweater }
  if model.can_finish() { return sweater }
  nothing = Hold { first: 0, last: 0 }
  design = Design { ..yoke.design, rhythms: [none, none, none] }
  Sweater { ..pieces, yoke: Yoke { design, first: nothing, others: [nothing, nothing, nothing] } }
}
