// A joined piece begins where its sources end, so this works out where they will.
part of project

// Returns the place before the piece's round 1.
pub fn Project.first_place(self, piece: Piece) -> Place {
  join.first_place(piece, @ends_before(piece))
}

// Returns where each piece that leads to this one will end. Going down the pattern works each of
// them out once, however many joins lead from it.
pub fn Project.ends_before(self, piece: Piece) -> Ends {
  claim if succeeds {
    @ends_of(@pattern.leading_to(piece)) is some(found) and identical(result, found)
  }

  claim if succeeds { @has_saved_ends(result) }

  leading = @pattern.leading_to(piece)
  var ends: Ends = Map()
  for at, above in leading {
    invariant @ends_of(leading[..at]) is some(found) and identical(ends, found)
    invariant @has_saved_ends(ends)

    ends = @with_end(ends, above)
  }

  ends
}

fn Project.with_end(self, take ends: Ends, piece: Piece) -> Ends {
  claim if succeeds and @pattern.pieces.has(piece) and @has_saved_ends(old ends) {
    @has_saved_ends(result)
  }

  from = @progress.rounds(piece.name).last()?.place else join.first_place(piece, ends)
  ends[piece.name] = @rounds_ahead(piece, from).last()?.place else from
  ends
}
