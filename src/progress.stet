// All that's saved between commands.
import json { Json }
import ./alteration { Alteration }
import ./panel { Stitch, Symbol }
import ./pattern { Piece }
import ./refusal { Refusal }
import ./round { Place, Round }

pub data Progress {
  // Each piece's rounds, from the first. A piece that hasn't been begun has no entry.
  pieces: Map<Text, List<Knitted>> = Map(),
  changes: List<Change> = [],
  weighings: List<Weighing> = [],  // The latest is last.
}

pub Progress is Json { is_saved = true }

// What's kept of a round.
pub data Knitted {
  place: Place,
  colors: List<ColorCount>,
  changes: List<Size> = [],  // The numbers of the changes that were made on it.
  stamp: Stamp = 0,
}

// Stamps say which came first, a round or a weighing. A round's is above those of the weighings
// before it, and no others. Older files have none, so no weighing in them precedes a round in them.
pub type Stamp = Size

pub data ColorCount { color: Symbol, stitches: u32 }

// A deliberate departure from the pattern.
pub data Change {
  number: Size,
  piece: Text,
  round: Size,
  alteration: Alteration,
  is_copied: Bool,             // Whether the pieces that are like this one get it too.
  copied_to: List<Text> = [],  // Those pieces when it was made. Older files don't have this.
}

pub type Grams = Decimal(2)
pub type Weight = Grams where 0 <= it <= 1_000_000

// All of a color's balls, weighed at one time.
pub data Weighing {
  color: Symbol,
  grams: Weight,
  new_grams: Weight = 0,  // How much of that wasn't there at the weighing before.
  lengths_knitted: Size,  // How much of the color was in the pieces, as src/yarn.stet measures it.
  stamp: Stamp = 0,

  // How far each piece had got, so that a late change can recount. Older files don't have this.
  rounds_done: List<RoundCount>? = none,

  // There's one for each late change since. Older files don't have these. One that added nothing is
  // kept, since a weighing with none is taken to be later than the change, and may inherit
  // another's.
  recounts: List<Recount> = [],
}

pub data RoundCount { piece: Text, rounds: Size }

// What a late change added to a weighing's `lengths_knitted`, which forgetting it takes off again.
pub data Recount { change: Size, added: SizeDifference }

pub type SizeDifference = Int where -(1 << 56) <= it <= 1 << 56

// What's left of the balls that were there at the weighing before.
pub fn Weighing.old_grams(self) -> Grams {
  claim result.units + @new_grams.units == @grams.units

  @grams - @new_grams
}

// `previous` is the same color's weighing before this one.
pub fn Weighing.corrects(self, previous: Weighing) -> Bool {
  @lengths_knitted == previous.lengths_knitted
}

// Returns none if that change hasn't been recorded late since this weighing.
pub fn Weighing.recount_for(self, change: Size) -> Recount? {
  @recounts.first_where(each => each.change == change)
}

// Returns how many of the piece's rounds were knitted, or none if the weighing is too old to say.
pub fn Weighing.listed_rounds(self, piece: Str) -> Size? {
  some(listed) = @rounds_done else return none
  listed.first_where(each => each.piece == piece)?.rounds else 0
}

// Whether this was weighed before the round was last knitted.
pub fn Weighing.precedes(self, round: Knitted) -> Bool { @stamp < round.stamp }

// Returns the stamp for a round that's knitted now.
pub fn Progress.round_stamp(self) -> Stamp {
  claim if succeeds {
    every weighing in @weighings { weighing.stamp < result }
  }

  highest = @weighings.map(weighing => weighing.stamp).max() else return 0
  Size.of(highest + 1)
    else fail Refusal { message: "no round can follow the weighings. Take one back with unweigh" }
}

// Returns the stamp for a weighing that's made now.
pub fn Progress.weighing_stamp(self) -> Stamp {
  claim every _, rounds in @pieces {
    every round in rounds { round.stamp <= result }
  }

  var highest: Stamp = 0
  for _, rounds in @pieces {
    highest = max(highest, rounds.map(round => round.stamp).max() else 0)
  }

  highest
}

pub spec fn Knitted.is_record_of(self, round: Round, changes: [Change]) -> Bool {
  identical(@place, round.place)
    and @changes == changes.map(change => change.number)
    and is_tally_of(@colors, round.stitches)
}

pub spec fn is_tally_of(counts: [ColorCount], panels: [List<Stitch>]) -> Bool {
  counts.sum(count => count.stitches) == panels.sum(panel => panel.size) and every color: Symbol {
    stitches_in(counts, color) == panels.sum(panel => panel.count(stitch => stitch.color == color))
  }
}

pub spec fn stitches_in(counts: [ColorCount], color: Symbol) -> Int {
  if counts.find_where(count => count.color == color) is some(at) { counts[at].stitches } else { 0 }
}

pub fn Knitted.of(round: Round, changes: [Change]) -> Knitted {
  claim result.is_record_of(round, changes)

  var colors = List<ColorCount>()
  for at, panel in round.stitches {
    invariant is_tally_of(colors, round.stitches[..at])

    tally(edit colors, panel)
  }

  Knitted { place: round.place, colors, changes: changes.map(change => change.number) }
}

// A place names its chart, but only their colors tell one plain stripe from another.
pub fn Knitted.is_same_round(self, round: Round) -> Bool {
  claim if result { @place == round.place }
  claim if result and round.place.chart_row is some(row) and row.is_plain() {
    is_tally_of(@colors, round.stitches)
  }

  is_plain = @place.chart_row?.is_plain() else false
  @place == round.place and (not is_plain or @colors == Knitted.of(round, []).colors)
}

// Whether both have as many stitches of each color, in whatever order.
pub fn Knitted.has_same_colors(self, other: Knitted) -> Bool {
  claim result == every color: Symbol {
    stitches_in(@colors, color) == stitches_in(other.colors, color)
  }

  (@colors + other.colors).all(count => @stitches_of(count.color) == other.stitches_of(count.color))
}

fn Knitted.stitches_of(self, color: Symbol) -> Int {
  @colors.first_where(count => count.color == color)?.stitches else 0
}

fn tally(edit colors: List<ColorCount>, panel: [Stitch]) {
  claim colors.sum(count => count.stitches)
    == (old colors).sum(count => count.stitches) + panel.size
  claim every color: Symbol {
    stitches_in(colors, color)
      == stitches_in(old colors, color) + panel.count(stitch => stitch.color == color)
  }

  for stitch in panel {
    if colors.find_where(count => count.color == stitch.color) is some(at) {
      colors[at].stitches += 1
    } else {
      colors.push(ColorCount { color: stitch.color, stitches: 1 })
    }
  }
}

fn Change.was_recorded_for(self, name: Text) -> Bool {
  @piece == name or (@is_copied and @copied_to.has(name))
}

// A change stays with the pieces that it was recorded for, and any that are now like them share it.
pub fn Change.is_for(self, piece: Piece) -> Bool {
  // A sleeve's change never reaches the body, and one that's `--only` reaches no other piece.
  claim if result {
    any name in [@piece] + @copied_to { name == piece.name or piece.plan.piece_names.has(name) }
  }

  claim if not @is_copied { result == (@piece == piece.name) }

  @was_recorded_for(piece.name)
    or (@is_copied and piece.plan.piece_names.any(name => @was_recorded_for(name)))
}

pub spec fn changes_due(changes: [Change], piece: Piece, round: Int) -> [Change] {
  changes.filter(change => change.round == round and change.is_for(piece))
}

// Returns the changes to make when the piece's round of this number is knitted.
pub fn Progress.changes_on(self, piece: Piece, round: Int) -> List<Change> {
  claim result == changes_due(@changes, piece, round)

  @changes.filter(change => change.round == round and change.is_for(piece))
}

// Only a file that has been edited by hand isn't like this.
pub spec fn Progress.has_distinct_numbers(self) -> Bool {
  every a in @changes {
    every b in @changes { a.number != b.number or a == b }
  }
}

// Returns the changes that a round was knitted with.
pub fn Progress.changes_in(self, knitted: Knitted) -> List<Change> {
  @changes.filter(change => knitted.changes.has(change.number))
}

pub fn Progress.was_knitted_without(self, piece: Piece, change: Change) -> Bool {
  knitted = @rounds(piece.name).get(change.round - 1) else return false
  change.is_for(piece) and not knitted.changes.has(change.number)
}

pub fn Progress.rounds(self, piece: Str) -> [Knitted] {
  if @pieces.get(piece) is some(rounds) { rounds } else { [] }
}

// Whether all is as it was before, except for this piece's rounds.
pub spec fn Progress.differs_only_in(self, before: Progress, piece: Str) -> Bool {
  @changes == before.changes and @weighings == before.weighings and every other: Text {
    other == piece or identical(@rounds(other), before.rounds(other))
  }
}

// Whether every weighing is still there, with what the scale showed.
pub spec fn Progress.keeps_weights(self, before: Progress) -> Bool {
  @weighings.size == before.weighings.size and every at, was in before.weighings {
    now = @weighings[at]
    now == Weighing { ..was, lengths_knitted: now.lengths_knitted, recounts: now.recounts }
  }
}

// Whether each weighing has lost just what it says this change added. If none names the change,
// they're all as they were.
pub spec fn Progress.undoes_recount(self, before: Progress, number: Int) -> Bool {
  @keeps_weights(before)
    and every at, was in before.weighings {
      if was.recounts.first_where(each => each.change == number) is some(own) {
        @weighings[at].lengths_knitted + own.added == was.lengths_knitted
      }
    }
    and (@weighings == before.weighings or any was in before.weighings {
      any each in was.recounts { each.change == number }
    })
}

pub spec fn Progress.was_weighed_before(self, rounds: [Knitted]) -> Bool {
  every weighing in @weighings {
    every round in rounds { weighing.precedes(round) }
  }
}

// Whether each weighing from before this round was knitted still has its count.
pub spec fn Progress.keeps_earlier_counts(self, before: Progress, round: Knitted) -> Bool {
  @weighings.size == before.weighings.size and every at, was in before.weighings {
    if was.precedes(round) { @weighings[at].lengths_knitted == was.lengths_knitted }
  }
}

pub fn Progress.knit(edit self, piece: Str, take round: Knitted) {
  claim identical(@rounds(piece), (old self).rounds(piece) + [old round])
  claim @differs_only_in(old self, piece)

  @pieces.get_or_insert(piece, []).push(round)
}

// Keeps the piece's first `round` rounds.
pub fn Progress.unravel(edit self, piece: Str, round: Size) {
  require round <= @rounds(piece).size
  claim identical(@rounds(piece), (old self).rounds(piece)[..round])
  claim @differs_only_in(old self, piece)

  edit rounds = @pieces.get(piece) else return
  rounds.truncate(round)
  if round == 0 { @pieces.retain((name, _) => name != piece) }
}
