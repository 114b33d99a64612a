// The proof that where the pieces end depends only on the pattern, the changes and the rounds that
// are knitted. That's why unraveling a joined piece to round 0 gives the same join again.
part of project

// This is none if one of the pieces can't be finished.
pub spec fn Project.ends_of(self, pieces: [Piece]) -> Ends? {
  last = pieces.last() else return Map()
  above = try @ends_of(pieces[..pieces.size - 1])

  // Only the first of these rules out a call that never ends.
  if @with_end(above, last) returns _ and @with_end(above, last) returns ends { ends } else { none }
}

spec fn is_same_knitting(a: Project, b: Project) -> Bool {
  a.pattern == b.pattern
    and a.progress.changes == b.progress.changes
    and every name: Text { identical(a.progress.rounds(name), b.progress.rounds(name)) }
}

proof fn same_ends(a: Project, b: Project, pieces: [Piece]) {
  require is_same_knitting(a, b)
  decreases pieces.size
  claim if a.ends_of(pieces) is some(ours) and b.ends_of(pieces) is some(theirs) {
    identical(ours, theirs)
  }

  if pieces.last() is some(last) {
    same_ends(a, b, pieces[..pieces.size - 1])
    if a.ends_of(pieces[..pieces.size - 1]) is some(above) { same_end(a, b, above, last) }
  }
}

proof fn same_end(a: Project, b: Project, above: Ends, piece: Piece) {
  require is_same_knitting(a, b)
  claim if a.with_end(above, piece) returns ours and b.with_end(above, piece) returns theirs {
    identical(ours, theirs)
  }

  prove every from: Place, ours: List<Knitted>, theirs: List<Knitted> {
    if a.are_last_rounds(piece, from, ours) and b.are_last_rounds(piece, from, theirs) {
      identical(place_after(from, ours, ours.size), place_after(from, theirs, theirs.size))
    }
  } by {
    same_places(a, b, piece, from, ours, theirs, min(ours.size, theirs.size))
  }
}

proof fn same_places(
  a: Project,
  b: Project,
  piece: Piece,
  from: Place,
  ours: [Knitted],
  theirs: [Knitted],
  count: Int,
) {
  require is_same_knitting(a, b), 0 <= count <= min(ours.size, theirs.size)
  require a.are_last_rounds(piece, from, ours), b.are_last_rounds(piece, from, theirs)
  decreases count
  claim identical(place_after(from, ours, count), place_after(from, theirs, count))
  claim (count == ours.size) == (count == theirs.size)

  if count > 0 { same_places(a, b, piece, from, ours, theirs, count - 1) }
}
