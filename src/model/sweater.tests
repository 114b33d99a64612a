// A sweater that tests can draw, the text of its pattern, and a slow way to knit each piece. That
// keeps a list of the rounds to come and a list of each panel's columns, and shares no code with
// the program.

pub type Small = Int where 1 <= it <= 4
pub type Third = Int where 0 <= it <= 2
pub type Spare = Int where 0 <= it <= 3
pub type Width = Int where 5 <= it <= 30

// The rows are in knitting order. A stripe has no chart, and is knitted by naming its color.
pub table Motif | rows: Str | is_stripe: Bool = false {
  solid         | "a"
  rib           | "aab"
  peerie        | "aaaa abaa bcba"
  wave          | "bbaaccc baaaacb"
  a             | "a"       | true
  b             | "b"       | true
}

pub table Spot | words: Str {
  start        | "at start"
  end          | "at end"
  both         | "at both ends"
  evenly       | "evenly"
}

pub type Part = left | right | body | yoke

pub data Stretch { motif: Motif, rounds: Small, is_centered: Bool }
pub data Taper { count: Small, is_decrease: Bool, spot: Spot, is_second_panel_only: Bool }
pub data Rhythm { taper: Taper, first: Small, interval: Small, times: Small }
pub data Design { widths: [Width; 2], stretches: [Stretch; 3], rhythms: [Rhythm?; 3] }

pub data Hold { first: Spare, last: Spare }

// It joins the first of these panels and any of the others, and then casts on its second width.
pub data Yoke { design: Design, first: Hold, others: [Hold?; 3] }

const joinable: [(Part, Int); 4] = [(:right, 1), (:body, 1), (:left, 0), (:body, 0)]

// Charts that are redrawn have c wherever they had a. `right` is there if the sleeves are split.
pub data Sweater {
  sleeve: Design,
  body: Design,
  right: Design? = none,
  yoke: Yoke? = none,
  is_redrawn: Bool = false,
}

pub type Tweak = taper(Taper) | add(Small) | skip(Small) | skip_shaping | recolor(Bool) | note

pub type Revision =
  | width(Width)
  | stretch(Third, Stretch)
  | rhythm(Third, Rhythm?)
  | redraw
  | split_or_join

data Planned { stretch: Int, tapers: List<Taper> }
pub data Needle { columns: List<Int>, middle: Int }

pub data Start { needles: List<Needle>, rows_done: Int = 0 }

pub data Footing { motif: Motif, row: Int, is_centered: Bool, needles: List<Needle> = [] }

pub data Worked {
  footing: Footing,
  has_planned_shaping: Bool,
  colors: List<Text> = [],
  stitches_before: List<Int> = [],
  stitches_below: List<List<Int?>> = [],
}

fn Stretch.length(self) -> Int { @rounds * 2 + 4 }

pub fn Taper.words(self) -> Text {
  panels = if @is_second_panel_only { "in panel 2" } else { "in each panel" }
  "{if @is_decrease { "decrease" } else { "increase" }} {@count} {@spot.words} {panels}"
}

pub fn Tweak.words(self) -> Text {
  match self {
    :taper(taper) => taper.words()
    :add(count) => "add {count} rounds"
    :skip(count) => "skip {count} rounds"
    :skip_shaping => "skip shaping"
    :recolor(is_on) => if is_on { "use c for b" } else { "use b for b" }
    :note => "note tight"
  }
}

pub fn Sweater.text(self) -> Text {
  var text = "color a A1\ncolor b B1\ncolor c C1\n"
  for motif in Motif.all.filter(each => not each.is_stripe) {
    rows = motif.rows.replace("a", @ground())
    drawn = rows.words().list().reversed().map(row => row.char_list().reversed())
    text += "chart {motif.name}\n"
    for row in drawn { text += row.map(char => "{char}").join(" ") + "\n" }
  }

  if @right is some(right) {
    text += "piece left\n{@sleeve.text()}piece right\n{right.text()}"
  } else {
    text += "piece left and right\n{@sleeve.text()}"
  }

  text += "piece body\n{@body.text()}"
  yoke = @yoke else return text
  terms = @taken().map(((part, panel, hold)) => {
    "{part.name} panel {panel + 1} holding {hold.first} and {hold.last}"
  })

  "{text}piece yoke\njoin {terms.join(" + ")} + {yoke.design.widths[1]}\n{yoke.design.instructions()}"
}

pub fn Sweater.parts(self) -> List<Part> {
  Part.all.filter(part => part is not :yoke or @yoke is not none)
}

pub fn Sweater.taken(self) -> List<(Part, Int, Hold)> {
  yoke = @yoke else return []
  var taken: List<(Part, Int, Hold)> = [(joinable[0].0, joinable[0].1, yoke.first)]
  for at, maybe in yoke.others {
    if maybe is some(hold) { taken.push((joinable[at + 1].0, joinable[at + 1].1, hold)) }
  }

  taken
}

pub fn Sweater.sources(self) -> List<Part> {
  Part.all.filter(part => @taken().any(term => term.0 == part))
}

pub fn Sweater.ground(self) -> Str {
  if @is_redrawn { "c" } else { "a" }
}

pub fn Sweater.revise(edit self, part: Part, revision: Revision) {
  var design = @design(part)
  match revision {
    :width(width) => design.widths[1] = width
    :stretch(at, stretch) => design.stretches[at] = stretch
    :rhythm(at, rhythm) => design.rhythms[at] = rhythm
    :redraw => @is_redrawn = not @is_redrawn
    :split_or_join => {
      @right = if @right is none { @sleeve } else { none }
      return
    }
  }

  match part {
    :body => @body = design
    :yoke => @yoke = @yoke.map(yoke => Yoke { ..yoke, design })
    :right if @right is not none => @right = design
    :left | :right => @sleeve = design
  }
}

pub fn Sweater.design(self, part: Part) -> Design {
  match part {
    :left => @sleeve
    :right => @right else @sleeve
    :body => @body
    :yoke => @yoke?.design else panic("the sweater has a yoke")
  }
}

fn Design.text(self) -> Text { "cast on {@widths[0]} + {@widths[1]}\n{@instructions()}" }

fn Design.instructions(self) -> Text {
  var text = ""
  for stretch in @stretches {
    centered = if stretch.is_centered { "centered" } else { "" }
    text += "knit {stretch.motif.name} {centered} for {stretch.length()} rounds\n"
  }

  for maybe in @rhythms {
    rhythm = maybe else continue
    text += "{rhythm.taper.words()} every {rhythm.interval} rounds "
    text += "from round {rhythm.first}, {rhythm.times} times\n"
  }

  text
}

fn Design.planned(self) -> List<Planned> {
  var rounds = List<Planned>()
  for index, stretch in @stretches {
    rounds.grow_by(stretch.length(), Planned { stretch: index, tapers: [] })
  }

  for maybe in @rhythms {
    rhythm = maybe else continue
    for time in 0..rhythm.times {
      rounds[rhythm.first - 1 + time * rhythm.interval].tapers.push(rhythm.taper)
    }
  }

  rounds
}

pub fn fresh_needle(width: Int) -> Needle {
  Needle { columns: List.filled_by(width, column => column), middle: width / 2 }
}

fn added(tapers: [Taper], panel: Int, spots: [Spot]) -> Int {
  tapers
    .filter(taper => spots.has(taper.spot) and (panel == 1 or not taper.is_second_panel_only))
    .sum(taper => if taper.is_decrease { -taper.count } else { Int(taper.count) })
}

pub fn Needle.reshaped(self, evenly: Int, start: Int, end: Int) -> Needle? {
  if @columns.size + evenly < 1 { return none }
  var needle = if evenly == 0 { self } else { fresh_needle(@columns.size + evenly) }
  for _ in start..0 {
    _ = try needle.columns.first()
    _ = needle.columns.remove(0)
  }

  for _ in end..0 { _ = try needle.columns.pop() }
  _ = try needle.columns.first()
  for _ in 0..start { needle.columns.insert(0, needle.columns[0] - 1) }
  for _ in 0..end {
    needle.columns.push(needle.columns[needle.columns.size - 1] + 1)
  }

  needle
}

pub fn Footing.is_partway(self, motif: Motif) -> Bool {
  @motif == motif and @row + 1 < motif.rows.words().count()
}

pub fn Design.cast_on(self) -> Start {
  Start { needles: @widths.map(width => fresh_needle(width)) }
}

// Knits a whole piece, with these tweaks on each round. Returns none if it can't be knitted.
pub fn Design.knit(self, from: Start, tweaks: Map<Int, List<Tweak>>) -> List<Worked>? {
  var worked = List<Worked>()
  if @knit_into(edit worked, from, tweaks) { worked } else { none }
}

// Knits as far as it can, and returns whether that's to the end.
pub fn Design.knit_into(
  self,
  edit worked: List<Worked>,
  from: Start,
  tweaks: Map<Int, List<Tweak>>,
) -> Bool {
  var to_come = @planned(), needles = copy from.needles
  var in_hand = 0, rounds_in_hand = from.rows_done, is_recolored = false
  loop {
    here = copy (tweaks.get(worked.size + 1) else [])
    longer = here.sum(tweak => match tweak {
      :add(n) => Int(n)
      :skip(n) => -n
      else => 0
    })

    for _ in 0..longer { to_come.insert(0, Planned { stretch: in_hand, tapers: [] }) }
    if to_come.size <= max(-longer, 0) { return true }
    for _ in longer..0 { _ = to_come.remove(0) }
    planned = to_come.remove(0)

    var tapers: List<Taper> = if here.has(:skip_shaping) { [] } else { copy planned.tapers }
    for tweak in here {
      if tweak is :taper(taper) { tapers.push(taper) }
      if tweak is :recolor(is_on) { is_recolored = is_on }
    }

    if planned.stretch != in_hand { rounds_in_hand = 0 }
    in_hand = planned.stretch
    stretch = @stretches[in_hand]
    rows = stretch.motif.rows.words().list()
    row = rows[rounds_in_hand % rows.size]

    footing = Footing {
      motif: stretch.motif,
      row: rounds_in_hand % rows.size,
      is_centered: stretch.is_centered,
    }

    var round = Worked { footing, has_planned_shaping: not planned.tapers.is_empty() }
    for panel in 0..needles.size {
      evenly = added(tapers, panel, [:evenly])
      if evenly != 0 and rounds_in_hand > 0 and not ["a", "b", "aaaa"].has(row) { return false }
      before = needles[panel]
      start = added(tapers, panel, [:start, :both])
      needle = before.reshaped(evenly, start, added(tapers, panel, [:end, :both])) else return false
      shift = if stretch.is_centered { row.size / 2 - needle.middle } else { 0 }
      colors = needle.columns.map(at => "{Char(row[(at + shift).floor_mod(row.size)])}").join("")
      round.colors.push(if is_recolored { colors.replace("b", "c") } else { colors })
      round.stitches_before.push(before.columns.size)
      round.stitches_below.push(needle.columns.map(at => {
        if evenly == 0 { before.columns.find(at).map(index => Int(index)) } else { none }
      }))

      round.footing.needles.push(needle)
      needles[panel] = needle
    }

    worked.push(round)
    rounds_in_hand += 1
  }
}

// Many drawn designs can't be knitted, and one such piece stops the whole sweater.
pub fn Design.mended(self) -> Design {
  if @knit(@cast_on(), Map()) is none {
    Design { ..self, rhythms: [none, none, none] }
  } else {
    self
  }
}
