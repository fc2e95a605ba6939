// What a load is made of.
import ../share/measures { Area, Height, Temperature }

// All that matters about a pot when a load is planned.
pub data Piece { ticket: Int, height: Height, area: Area, temperature: Temperature }

pub data Shelf { height: Height, pieces: List<Piece> }

pub fn Shelf.area_used(self) -> Int { @pieces.sum(piece => piece.area) }

pub fn pieces_on(shelves: [Shelf]) -> List<Piece> {
  claim every it: Piece {
    result.count_of(it) == shelves.sum(shelf => shelf.pieces.count_of(it))
  }

  var pieces = List<Piece>()
  for shelf in shelves { pieces.extend(shelf.pieces) }
  pieces
}

// Takes off the pieces that don't stay. Each shelf is lowered to the tallest that's left on it, or
// goes if that's none, and nothing else moves.
pub fn keep_only(shelves: [Shelf], stays: fn(Piece) -> Bool) -> List<Shelf> {
  var kept = List<Shelf>()
  for shelf in shelves {
    pieces = shelf.pieces.filter(stays)
    tallest = pieces.max_by(piece => piece.height) else continue
    kept.push(Shelf { height: tallest.height, pieces })
  }

  kept
}
