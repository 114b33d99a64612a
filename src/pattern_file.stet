// Reads a pattern from its text. README.md describes the format.
import unicode
import ./panel { Count, Symbol, max_count }
import ./pattern { Band, Chart, Color, Pattern, Piece, Plan }
import ./phrase { Phrase }
import ./refusal { Refusal }
import ./shaping { Scheduled, read_schedule, read_shaping }

pub data Mistake { line_number: Int, message: Text }

type Line { number: Int, text: Text }

// A `color`, `chart` or `piece` line, and the lines up to the next one.
type Section { heading: Line, body: List<Line> = [] }

type Reader { pattern: Pattern = Pattern {}, charts: List<Chart> = [] }

pub fn parse(text: Str) -> Pattern {
  var reader = Reader {}
  for section in split_sections(text) {
    reader.read_section(section) catch Refusal(refusal) { fail section.heading.mistake(refusal) }
  }

  if reader.pattern.pieces.is_empty() {
    fail Mistake { line_number: max(text.lines().size, 1), message: "the pattern has no piece" }
  }

  reader.pattern
}

fn Line.mistake(self, refusal: Refusal) -> Mistake {
  Mistake { line_number: @number, message: refusal.message }
}

fn split_sections(text: Str) -> List<Section> {
  var sections = List<Section>()
  for index, written in text.trim_prefix("\u{feff}").lines() {
    line = Line { number: index + 1, text: unicode.trim(written.cut('#').0) }
    if line.text.is_empty() { continue }
    if line.text.char_list().any(char => char != '\t' and char.is_unsafe_to_print()) {
      fail Mistake { line_number: line.number, message: "this line has a control character" }
    }

    var phrase = Phrase(line.text)
    is_heading = ["color", "chart", "piece"].any(word => phrase.accept(word))
    if is_heading or sections.is_empty() {
      sections.push(Section { heading: line })
    } else {
      sections[sections.size - 1].body.push(line)
    }
  }

  sections
}

fn Reader.read_section(edit self, section: Section) {
  var heading = Phrase(section.heading.text)
  if heading.accept("color") {
    @read_color(edit heading)
    if section.body.first() is some(line) { fail line.mistake(no_heading(Phrase(line.text))) }
  } else if heading.accept("chart") {
    @read_chart(edit heading, section.body)
  } else if heading.accept("piece") {
    @read_pieces(edit heading, section.body)
  } else {
    fail no_heading(heading)
  }
}

fn no_heading(phrase: Phrase) -> Refusal { phrase.unexpected("'color', 'chart' or 'piece'") }

fn Reader.read_color(edit self, edit heading: Phrase) {
  wanted = "a symbol and a name, as in 'color x Fawn'. A symbol can't be # or a comma"
  written = heading.word(wanted)
  [symbol] = written.char_list() else fail Refusal { message: "expected {wanted}" }
  name = heading.word(wanted)
  heading.finish()
  @check_unused(written)
  @check_unused(name)
  color = Color { symbol, name }
  if @pattern.colors.any(other => color.is_called("{other.symbol}")) { fail in_use(name) }
  @pattern.colors.push(color)
}

// Colors and charts share their names, since `knit` takes either.
fn Reader.check_unused(self, name: Str) {
  if @find_chart(name) is not none { fail in_use(name) }
}

fn in_use(name: Str) -> Refusal { Refusal { message: "'{name}' is already in use" } }

fn Reader.find_chart(self, name: Str) -> Chart? {
  if @charts.first_where(chart => chart.name == name) is some(chart) { return chart }
  color = try @pattern.colors.first_where(color => color.is_called(name))
  Chart { name: "plain", rows: [[color.symbol]] }
}

// A chart is drawn as it looks when knitted, so it's read from the bottom right.
fn Reader.read_chart(edit self, edit heading: Phrase, body: [Line]) {
  name = heading.word("the chart's name")
  heading.finish()
  @check_unused(name)
  if body.is_empty() { fail Refusal { message: "the chart '{name}' has no rows" } }

  var rows = List<List<Symbol>>()
  for line in body {
    row = @read_row(line.text, rows.first()?.size) catch refusal { fail line.mistake(refusal) }
    rows.push(row.reversed())
  }

  @charts.push(Chart { name, rows: rows.reversed() })
}

fn Reader.read_row(self, text: Str, width: Int?) -> List<Symbol> {
  row = text.char_list().filter(char => not char.is_space())
  if row.first_where(symbol => not @pattern.has_color(symbol)) is some(symbol) {
    fail Refusal { message: "no color above has the symbol '{symbol}'" }
  }

  if width is some(wanted) and row.size != wanted {
    fail Refusal { message: "this row is {row.size} wide, but the one above is {wanted}" }
  }

  row
}

fn Reader.read_pieces(edit self, edit heading: Phrase, body: [Line]) {
  var plan = Plan { piece_names: [heading.word("the piece's name")] }
  while heading.accept("and") { plan.piece_names.push(heading.word("another piece's name")) }
  heading.finish()

  for line in body {
    @read_instruction(edit plan, Phrase(line.text)) catch refusal { fail line.mistake(refusal) }
  }

  if plan.bands.is_empty() { fail Refusal { message: "this piece has no 'knit' line" } }
  if plan.shaping.map(planned => planned.schedule.last_round()).max() is some(last)
      and last > plan.rounds() {
    fail Refusal {
      message: "this piece ends on round {plan.rounds()}, but is shaped on round {last}",
    }
  }

  for name in plan.piece_names {
    if @pattern.pieces.any(piece => piece.name == name) { fail in_use(name) }
    @pattern.pieces.push(Piece { name, plan })
  }
}

fn Reader.read_instruction(self, edit plan: Plan, take phrase: Phrase) {
  if plan.cast_on.is_empty() {
    phrase.demand("cast on")
    plan.cast_on.push(phrase.count("a number of stitches"))
    while phrase.accept("+") { plan.cast_on.push(phrase.count("a number of stitches")) }
  } else if read_shaping(edit phrase, plan.cast_on.size) is some(shaping) {
    plan.shaping.push(Scheduled { shaping, schedule: read_schedule(edit phrase) })
  } else {
    if not phrase.accept("knit") { fail phrase.unexpected("'knit', 'increase' or 'decrease'") }
    plan.bands.push(@read_band(edit phrase))
    if plan.rounds() > max_count {
      fail Refusal { message: "a piece can't have more than {max_count} rounds" }
    }
  }

  phrase.finish()
}

fn Reader.read_band(self, edit phrase: Phrase) -> Band {
  name = phrase.word("a chart or a color")
  chart = @find_chart(name) else fail Refusal { message: "no chart or color above is '{name}'" }
  is_centered = phrase.accept("centered")
  rounds = if phrase.accept("for") {
    phrase.rounds()
  } else {
    Count.of(chart.rows.size) else fail Refusal { message: "the chart has over {max_count} rows" }
  }

  Band { chart, rounds, is_centered }
}
