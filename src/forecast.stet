// Which load each waiting pot would go in, if nothing on the list changed.
import ../share/measures { Kiln }
import ./planner
import ./shelves { Piece, pieces_on }

// Each load takes time to plan, and one that's further off than this is sure to change.
pub const loads_ahead = 8

// Returns each ticket's turn, where the next load is 1. A pot that's in none of them is left out.
pub fn turns(kiln: Kiln, waiting: [Piece]) -> Map<Int, Int> {
  var by_ticket = Map<Int, Int>(), left: List<Piece> = waiting
  for turn in 1..=loads_ahead {
    for piece in pieces_on(planner.propose(kiln, left)) { by_ticket[piece.ticket] = turn }
    left.retain(piece => not by_ticket.has(piece.ticket))
  }

  by_ticket
}
