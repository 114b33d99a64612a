// Reads a pattern from its text. README.md describes the format.
import unicode
import ./panel { Count, Symbol, max_count }
import ./pattern { Band, Chart, Color, Held, Pattern, Piece, Plan, Taken, Term }
import ./phrase { Phrase }
import ./refusal { Refusal }
import ./shaping { Scheduled, read_schedule, read_shaping }

pub data Mistake { line_number: Int, message: Text }

type Line { number: Int, text: Text }

// A `color`, `chart` or `piece` line, and the lines up to the next one.
type Section { heading: Line, body: List<Line> = [] }

type Reader {
  pattern: Pattern = Pattern {},
  charts: List<Chart> = [],
  joined_panels: Set<(Text, Count)> = Set(),
}

pub fn parse(text: Str) -> Pattern {
  var reader = Reader {}
  for section in split_sections(text) {
    reader.read_section(section) catch Refusal(refusal) { fail section.heading.mistake(refusal) }
  }

  if reader.pattern.pieces.is_empty() {
    fail Mistake { line_number: max(text.lines().size, 1), message: "the pattern has no piece" }
  }

  reader.pattern
}

fn Line.mistake(self, refusal: Refusal) -> Mistake {
  Mistake { line_number: @number, message: refusal.message }
}

fn split_sections(text: Str) -> List<Section> {
  var sections = List<Section>()
  for index, written in text.trim_prefix("\u{feff}").lines() {
    line = Line { number: index + 1, text: unicode.trim(written.cut('#').0) }
    if line.text.is_empty() { continue }
    if line.text.char_list().any(char => char != '\t' and char.is_unsafe_to_print()) {
      fail Mistake { line_number: line.number, message: "this line has a control character" }
    }

    var phrase = Phrase(line.text)
    is_heading = ["color", "chart", "piece"].any(word => phrase.accept(word))
    if is_heading or sections.is_empty() {
      sections.push(Section { heading: line })
    } else {
      sections[sections.size - 1].body.push(line)
    }
  }

  sections
}

fn Reader.read_section(edit self, section: Section) {
  var heading = Phrase(section.heading.text)
  if heading.accept("color") {
    @read_color(edit heading)
    if section.body.first() is some(line) { fail line.mistake(no_heading(Phrase(line.text))) }
  } else if heading.accept("chart") {
    @read_chart(edit heading, section.body)
  } else if heading.accept("piece") {
    @read_pieces(edit heading, section.body)
  } else {
    fail no_heading(heading)
  }
}

fn no_heading(phrase: Phrase) -> Refusal { phrase.unexpected("'color', 'chart' or 'piece'") }

fn Reader.read_color(edit self, edit heading: Phrase) {
  wanted = "a symbol and a name, as in 'color x Fawn'. A symbol can't be # or a comma"
  written = heading.word(wanted)
  [symbol] = written.char_list() else fail Refusal { message: "expected {wanted}" }
  name = heading.word(wanted)
  heading.finish()
  @check_unused(written)
  @check_unused(name)
  color = Color { symbol, name }
  if @pattern.colors.any(other => color.is_called("{other.symbol}")) { fail in_use(name) }
  @pattern.colors.push(color)
}

// Colors and charts share their names, since `knit` takes either.
fn Reader.check_unused(self, name: Str) {
  if @find_chart(name) is not none { fail in_use(name) }
}

fn in_use(name: Str) -> Refusal { Refusal { message: "'{name}' is already in use" } }

fn Reader.find_chart(self, name: Str) -> Chart? {
  if @charts.first_where(chart => chart.name == name) is some(chart) { return chart }
  color = try @pattern.colors.first_where(color => color.is_called(name))
  Chart.plain(color.symbol)
}

// A chart is drawn as it looks when knitted, so it's read from the bottom right.
fn Reader.read_chart(edit self, edit heading: Phrase, body: [Line]) {
  name = heading.word("the chart's name")
  heading.finish()
  @check_unused(name)
  if body.is_empty() { fail Refusal { message: "the chart '{name}' has no rows" } }

  var rows = List<List<Symbol>>()
  for line in body {
    row = @read_row(line.text, rows.first()?.size) catch refusal { fail line.mistake(refusal) }
    rows.push(row.reversed())
  }

  @charts.push(Chart { name, rows: rows.reversed() })
}

fn Reader.read_row(self, text: Str, width: Int?) -> List<Symbol> {
  row = text.char_list().filter(char => not char.is_space())
  if row.first_where(symbol => not @pattern.has_color(symbol)) is some(symbol) {
    fail Refusal { message: "no color above has the symbol '{symbol}'" }
  }

  if width is some(wanted) and row.size != wanted {
    fail Refusal { message: "this row is {row.size} wide, but the one above is {wanted}" }
  }

  row
}

fn Reader.read_pieces(edit self, edit heading: Phrase, body: [Line]) {
  var plan = Plan { piece_names: [heading.word("the piece's name")] }
  while heading.accept("and") { plan.piece_names.push(heading.word("another piece's name")) }
  heading.finish()

  for line in body {
    @read_instruction(edit plan, Phrase(line.text)) catch refusal { fail line.mistake(refusal) }
  }

  if plan.bands.is_empty() { fail Refusal { message: "this piece has no 'knit' line" } }
  if plan.shaping.map(planned => planned.schedule.last_round()).max() is some(last)
      and last > plan.rounds() {
    fail Refusal {
      message: "this piece ends on round {plan.rounds()}, but is shaped on round {last}",
    }
  }

  for name in plan.piece_names {
    if @pattern.pieces.any(piece => piece.name == name) { fail in_use(name) }
    @pattern.pieces.push(Piece { name, plan })
  }
}

fn Reader.read_instruction(edit self, edit plan: Plan, take phrase: Phrase) {
  if plan.panel_count() == 0 and phrase.accept("join") {
    if plan.piece_names.size > 1 {
      fail Refusal { message: "pieces that are alike can't begin with a join" }
    }

    plan.beginning = :join(@read_terms(edit phrase))
  } else if plan.panel_count() == 0 {
    phrase.demand("cast on")
    var counts: List<Count> = [phrase.count("a number of stitches")]
    while phrase.accept("+") { counts.push(phrase.count("a number of stitches")) }
    plan.beginning = :cast_on(counts)
  } else if read_shaping(edit phrase, plan.panel_count()) is some(shaping) {
    plan.shaping.push(Scheduled { shaping, schedule: read_schedule(edit phrase) })
  } else {
    if not phrase.accept("knit") { fail phrase.unexpected("'knit', 'increase' or 'decrease'") }
    plan.bands.push(@read_band(edit phrase))
    if plan.rounds() > max_count {
      fail Refusal { message: "a piece can't have more than {max_count} rounds" }
    }
  }

  phrase.finish()
}

fn Reader.read_terms(edit self, edit phrase: Phrase) -> List<Term> {
  var terms: List<Term> = [@read_term(edit phrase)]
  while phrase.accept("+") { terms.push(@read_term(edit phrase)) }
  if terms.all(term => term is :cast_on(_)) {
    fail Refusal { message: "a join has to take a panel from a piece above" }
  }

  terms
}

fn Reader.read_term(edit self, edit phrase: Phrase) -> Term {
  // A number with more after it is a piece's name, as in "2 panel 1".
  is_number = phrase.peek() is some(word) and word.bytes.all(byte => byte.is_digit())
  if is_number and (phrase.peek(1) else "+") == "+" {
    return :cast_on(phrase.count("a number of stitches"))
  }

  name = phrase.word("a piece or a number of stitches")
  source = @pattern.find_piece(name) else fail Refusal { message: "no piece above is '{name}'" }
  panel = read_panel_of(edit phrase, source)
  if @joined_panels.has((name, panel)) {
    fail Refusal { message: "panel {panel} of {name} is already joined" }
  }

  @joined_panels.add((name, panel))
  is_holding = phrase.accept("holding")
  held_first = if is_holding { read_held(edit phrase) } else { 0 }
  held_last = if is_holding and phrase.accept("and") { read_held(edit phrase) } else { held_first }
  :taken(Taken { source: name, panel, held_first, held_last })
}

fn read_panel_of(edit phrase: Phrase, source: Piece) -> Count {
  panel_count = source.plan.panel_count()
  if not phrase.accept("panel") {
    if panel_count == 1 { return 1 }
    fail phrase.unexpected("one of {source.name}'s panels, as in '{source.name} panel 1'")
  }

  number = phrase.count("a panel's number")
  if number > panel_count {
    fail Refusal { message: "{source.name} has no panel {number}" }
  }

  number
}

fn read_held(edit phrase: Phrase) -> Held {
  wanted = "a number of stitches to hold, from 0 to {max_count}"
  number = phrase.peek()?.parse_digits(10) else fail phrase.unexpected(wanted)
  held = Held.of(number) else fail phrase.unexpected(wanted)
  _ = phrase.word(wanted)
  held
}

fn Reader.read_band(self, edit phrase: Phrase) -> Band {
  name = phrase.word("a chart or a color")
  chart = @find_chart(name) else fail Refusal { message: "no chart or color above is '{name}'" }
  is_centered = phrase.accept("centered")
  rounds = if phrase.accept("for") {
    phrase.rounds()
  } else {
    Count.of(chart.rows.size) else fail Refusal { message: "the chart has over {max_count} rows" }
  }

  Band { chart, rounds, is_centered }
}
