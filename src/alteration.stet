// The ways in which a knitter can depart from the pattern, starting on some round.
import printf
import unicode
import ./counts
import ./panel { Count, Symbol }
import ./pattern { Pattern, Plan }
import ./phrase { Phrase }
import ./shaping { Shaping, read_shaping }

pub type Alteration =
  | shape(Shaping)  // This is on top of any shaping that the pattern has on the round.
  | skip_shaping
  | add_rounds(Count)
  | skip_rounds(Count)
  | recolor(Recolor)
  | note(Text)

// From this round on, `yarn` is knitted wherever the charts show `charted`.
pub data Recolor { yarn: Symbol, charted: Symbol }

pub fn Alteration.rounds_added(self) -> Int {
  match self {
    :add_rounds(count) => count
    :skip_rounds(count) => -count
    :shape(_) | :skip_shaping | :recolor(_) | :note(_) => 0
  }
}

// Whether this can be recorded on a round that's already knitted.
pub fn Alteration.can_be_late(self) -> Bool {
  match self {
    :shape(_) | :skip_shaping | :note(_) => true
    :add_rounds(_) | :skip_rounds(_) | :recolor(_) => false
  }
}

pub fn parse(text: Str, pattern: Pattern, plan: Plan) -> Alteration {
  var phrase = Phrase(text)
  if phrase.accept("note") {
    if phrase.is_done() { fail phrase.unexpected("the note's text") }
    (_, note) = unicode.split_prefix_where(unicode.trim(text), char => unicode.is_letter(char))
    return :note(printf.replace_control_chars(unicode.trim(note)))
  }

  alteration = read_alteration(edit phrase, pattern, plan)
  phrase.finish()
  alteration
}

fn read_alteration(edit phrase: Phrase, pattern: Pattern, plan: Plan) -> Alteration {
  if read_shaping(edit phrase, plan.panel_count()) is some(shaping) { return :shape(shaping) }
  if phrase.accept("skip shaping") { return :skip_shaping }
  if phrase.accept("add") { return :add_rounds(phrase.rounds()) }
  if phrase.accept("skip") { return :skip_rounds(phrase.rounds()) }
  if not phrase.accept("use") {
    fail phrase.unexpected("'increase', 'decrease', 'add', 'skip', 'use' or 'note'")
  }

  yarn = pattern.color(phrase.word("a color")).symbol
  phrase.demand("for")
  :recolor(Recolor { yarn, charted: pattern.color(phrase.word("a color")).symbol })
}

// Returns the words that `parse` reads as this alteration.
pub fn describe(alteration: Alteration, pattern: Pattern, panel_count: Int) -> Text {
  match alteration {
    :shape(shaping) => shaping.describe(panel_count)
    :skip_shaping => "skip shaping"
    :add_rounds(count) => "add {counts.rounds(count)}"
    :skip_rounds(count) => "skip {counts.rounds(count)}"
    :recolor(recolor) =>
      "use {pattern.color_name(recolor.yarn)} for {pattern.color_name(recolor.charted)}"
    :note(text) => "note {text}"
  }
}
