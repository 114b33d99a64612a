// All that's saved between commands.
import json { Json }
import ./panel { Symbol }
import ./round { Place, Round }

pub data Progress {
  // Each piece's rounds, from the first. A piece that hasn't been begun has no entry.
  pieces: Map<Text, List<Knitted>> = Map(),
}

pub Progress is Json { is_saved = true }

// What's kept of a round.
pub data Knitted { place: Place, colors: List<ColorCount> }

pub data ColorCount { color: Symbol, stitches: u32 }

pub fn Knitted.of(round: Round) -> Knitted {
  var colors = List<ColorCount>()
  for panel in round.stitches {
    for stitch in panel {
      if colors.find_where(count => count.color == stitch.color) is some(at) {
        colors[at].stitches += 1
      } else {
        colors.push(ColorCount { color: stitch.color, stitches: 1 })
      }
    }
  }

  Knitted { place: round.place, colors }
}

pub fn Progress.rounds(self, piece: Str) -> [Knitted] {
  if @pieces.get(piece) is some(rounds) { rounds } else { [] }
}

pub fn Progress.knit(edit self, piece: Str, take round: Knitted) {
  claim @rounds(piece) == (old self).rounds(piece) + [old round]
  claim every other: Text { other == piece or @rounds(other) == (old self).rounds(other) }

  @pieces.get_or_insert(piece, []).push(round)
}

// Keeps the piece's first `round` rounds.
pub fn Progress.unravel(edit self, piece: Str, round: Size) {
  require round <= @rounds(piece).size
  claim @rounds(piece) == (old self).rounds(piece)[..round]
  claim every other: Text { other == piece or @rounds(other) == (old self).rounds(other) }

  edit rounds = @pieces.get(piece) else return
  rounds.truncate(round)
  if round == 0 { @pieces.retain((name, _) => name != piece) }
}
