// Works out where a piece begins, from the places where its sources end.
import ./counts
import ./panel { Count, Panel }
import ./pattern { Piece, Term }
import ./refusal { Refusal }
import ./round { Place }

// Where pieces will stand once they're finished, by name.
pub type Ends = Map<Text, Place>

// Returns the place before the piece's round 1. `ends` has to have each of its sources.
pub fn first_place(piece: Piece, ends: Ends) -> Place {
  match piece.plan.beginning {
    :cast_on(stitches) => round.cast_on(stitches)
    :join(terms) => Place { panels: terms.map(term => first_panel(piece, term, ends)) }
  }
}

fn first_panel(piece: Piece, term: Term, ends: Ends) -> Panel {
  match term {
    :cast_on(stitches) => Panel.new(stitches)
    :taken(taken) => {
      end = ends.get(taken.source) else panic("a source is above the piece that joins it")
      whole = end.panels.get(taken.panel - 1)
        else fail Refusal { message: "{taken.source} was knitted with no panel {taken.panel}" }
      stitches = Count.of(whole.stitches - taken.held_first - taken.held_last) else fail Refusal {
        message: "{piece.name} would hold the whole of {taken.describe(end.panels.size)}, "
          + "which ends with {counts.stitches(whole.stitches)}",
      }

      Panel { ..whole, stitches, first_column: whole.first_column + taken.held_first }
    }
  }
}
