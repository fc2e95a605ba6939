// What a load is made of.
import ../share/measures { Area, Height, Temperature }

// All that matters about a pot when a load is planned.
pub data Piece { ticket: Int, height: Height, area: Area, temperature: Temperature }

pub data Shelf { height: Height, pieces: List<Piece> }

pub fn Shelf.area_used(self) -> Int { @pieces.sum(piece => piece.area) }

pub fn pieces_on(shelves: [Shelf]) -> List<Piece> {
  claim every it: Piece {
    result.count_of(it) == shelves.sum(shelf => shelf.pieces.count_of(it))
  }

  var pieces = List<Piece>()
  for shelf in shelves { pieces.extend(shelf.pieces) }
  pieces
}
