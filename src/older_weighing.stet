// A weighing from an older progress.json doesn't list how far each piece had got.
import ./progress { Progress, Weighing }
import ./yarn

// Returns how many of the piece's rounds were most likely knitted at such a weighing.
pub fn guess_rounds(progress: Progress, weighing: Weighing, piece: Str) -> Size {
  // If it has since been corrected, its correction was made at the same place.
  correction = progress.weighings.last_where(other => {
    other.color == weighing.color and other.corrects(weighing)
  })

  if correction?.listed_rounds(piece) is some(listed) { return listed }

  // Otherwise all the knitting since is taken to be in this piece.
  rounds = progress.rounds(piece)
  var since = -weighing.lengths_knitted, count = rounds.size
  for _, knitted in progress.pieces { since += yarn.lengths_in(knitted, weighing.color) }
  while since > 0 and count > 0 {
    since -= yarn.lengths_in(rounds[count - 1..count], weighing.color)
    count -= 1
  }

  count
}
