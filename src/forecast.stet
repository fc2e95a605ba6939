// Which load each waiting pot would go in, if nothing on the list changed.
import ../share/measures { Kiln }
import ./planner
import ./shelves { Piece, pieces_on }

// Each load takes time to plan, and one that's further off than this is sure to change.
pub const loads_ahead = 8

// Returns each ticket's turn, where the next load is 1. A pot that's in none of them is left out.
pub fn turns(kiln: Kiln, waiting: [Piece]) -> Map<Int, Int> {
  // A pot is said to be in the next load just when it's in the proposal.
  spec next = pieces_on(planner.propose(kiln, waiting))
  claim go_first(next, result)

  var by_ticket = Map<Int, Int>(), left: List<Piece> = waiting
  for turn in 1..=loads_ahead {
    invariant if turn == 1 {
      by_ticket.is_empty() and left == waiting
    } else {
      go_first(next, by_ticket)
    }

    invariant every piece in left { not by_ticket.has(piece.ticket) }

    give_turn(edit by_ticket, next_load(kiln, left), turn)
    left.retain(piece => not by_ticket.has(piece.ticket))
  }

  by_ticket
}

spec fn go_first(pieces: [Piece], by_ticket: Map<Int, Int>) -> Bool {
  every ticket: Int {
    (by_ticket.get(ticket) == 1) == pieces.any(piece => piece.ticket == ticket)
  }
}

fn next_load(kiln: Kiln, waiting: [Piece]) -> List<Piece> {
  claim result == pieces_on(planner.propose(kiln, waiting))
  claim every piece in result { waiting.has(piece) }

  pieces_on(planner.propose(kiln, waiting))
}

fn give_turn(edit by_ticket: Map<Int, Int>, pieces: [Piece], turn: Int) {
  claim every ticket: Int {
    by_ticket.get(ticket)
      == if pieces.any(piece => piece.ticket == ticket) {
        some(turn)
      } else {
        (old by_ticket).get(ticket)
      }
  }

  for piece in pieces { by_ticket[piece.ticket] = turn }
}
