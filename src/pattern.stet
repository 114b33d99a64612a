// What a pattern says to knit.
import unicode
import ./panel { Count, Symbol, max_count }
import ./refusal { Refusal }
import ./shaping { Scheduled }

pub data Pattern { colors: List<Color> = [], pieces: List<Piece> = [] }

pub data Color { symbol: Symbol, name: Text }

// The rows, and each row's stitches, are in the order in which they're knitted.
pub data Chart { name: Text, rows: List<List<Symbol>> }
  where rows.size > 0, every row in rows { row.size > 0 }

// This is saved with each plain round, so changing it would move every knitter's place.
pub const plain_chart_name = "plain"

// A `knit` line that names a color follows a chart of one stitch.
pub fn Chart.plain(color: Symbol) -> Chart { Chart { name: plain_chart_name, rows: [[color]] } }

// A stretch of rounds that follow one chart.
pub data Band { chart: Chart, rounds: Count, is_centered: Bool }

pub type Held = Int where 0 <= it <= max_count

// A panel that's taken from the end of another piece, less the stitches that are held at its ends.
pub data Taken { source: Text, panel: Count, held_first: Held, held_last: Held }

pub type Term = cast_on(Count) | taken(Taken)

// There's a count or a term for each panel.
pub type Beginning = cast_on(List<Count>) | join(List<Term>)

// The instructions for one piece, or for several that are alike, such as two sleeves.
pub data Plan {
  piece_names: List<Text>,
  beginning: Beginning = :cast_on([]),
  bands: List<Band> = [],
  shaping: List<Scheduled> = [],
}

pub data Piece { name: Text, plan: Plan }

pub spec fn Piece.is_like(self, other: Piece) -> Bool {
  @plan == other.plan and @plan.piece_names.has(@name) and @plan.piece_names.has(other.name)
}

// `panel_count` is the source's.
pub fn Taken.describe(self, panel_count: Int) -> Text {
  if panel_count > 1 { "{@source} panel {@panel}" } else { @source }
}

pub fn Plan.rounds(self) -> Int { @bands.sum(band => band.rounds) }

pub fn Plan.panel_count(self) -> Size {
  match @beginning {
    :cast_on(counts) => counts.size
    :join(terms) => terms.size
  }
}

pub fn Plan.is_joined(self) -> Bool { @beginning is :join(_) }

pub spec fn Plan.takes_from(self, source: Str) -> Bool {
  @beginning is :join(terms)
    and any term in terms { term is :taken(taken) and taken.source == source }
}

// Returns the source of each panel that has one.
pub fn Plan.source_names(self) -> List<Text> {
  claim every name: Text { result.has(name) == @takes_from(name) }

  :join(terms) = @beginning else return []
  terms.filter_map(term => if term is :taken(taken) { copy taken.source } else { none })
}

// Returns the piece's sources, once each and in the pattern's order.
pub fn Pattern.sources(self, piece: Piece) -> List<Piece> {
  claim every source in @pieces { result.has(source) == piece.plan.takes_from(source.name) }

  if not piece.plan.is_joined() { return [] }
  names = piece.plan.source_names()
  @pieces.filter(above => names.has(above.name))
}

// Returns the piece's sources, and theirs in turn, in the pattern's order. A source is always above
// the piece that joins it.
pub fn Pattern.leading_to(self, piece: Piece) -> List<Piece> {
  if not piece.plan.is_joined() { return [] }
  var names = Set.of(piece.plan.source_names())
  for above in reverse @pieces {
    if names.has(above.name) { names.extend(above.plan.source_names()) }
  }

  @pieces.filter(above => names.has(above.name))
}

// Returns the pieces that are joined from these, and from those in turn, in the pattern's order.
pub fn Pattern.joined_from(self, sources: [Text]) -> List<Piece> {
  claim every piece in @pieces {
    every name in sources {
      if piece.plan.takes_from(name) { result.has(piece) }
    }
  }

  var names = Set.of(sources), joined = List<Piece>()
  for at, piece in @pieces {
    invariant every name in sources { names.has(name) }
    invariant every seen in @pieces[..at] {
      every name in sources {
        if seen.plan.takes_from(name) { joined.has(seen) }
      }
    }

    if piece.plan.source_names().any(name => names.has(name)) {
      names.add(piece.name)
      joined.push(piece)
    }
  }

  joined
}

pub fn Color.is_called(self, word: Str) -> Bool {
  word == "{@symbol}" or unicode.equals_no_case(word, @name)
}

pub fn Pattern.has_color(self, symbol: Symbol) -> Bool {
  @colors.any(color => color.symbol == symbol)
}

// A recorded change may name a color that has since left the pattern. Only its symbol is known.
pub fn Pattern.color_name(self, symbol: Symbol) -> Text {
  @colors.first_where(color => color.symbol == symbol)?.name else "{symbol}"
}

// Finds a color by its name or its symbol.
pub fn Pattern.color(self, word: Str) -> Color {
  @colors.first_where(color => color.is_called(word)) else {
    names = @colors.map(color => color.name).join(", ")
    fail Refusal { message: "there's no color '{word}'. The pattern has {names}" }
  }
}

// A pattern that's read from a file is always like this.
pub spec fn Pattern.has_distinct_names(self) -> Bool {
  every a in @pieces {
    every b in @pieces { a.name != b.name or a == b }
  }
}

pub fn Pattern.find_piece(self, name: Str) -> Piece? {
  @pieces.first_where(piece => piece.name == name)
}

pub fn Pattern.piece(self, name: Str) -> Piece {
  @find_piece(name) else {
    names = @pieces.map(piece => piece.name).join(", ")
    fail Refusal { message: "there's no piece '{name}'. The pattern has {names}" }
  }
}
