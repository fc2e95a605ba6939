// What a load is made of.
import server/store
import ../share/measures { Area, Height, Kiln, Kind, Temperature }
import ./earlier { PieceV1, guess_kind }
import ./load_rules { includes, is_as_tall_as_its_tallest, stays_within, times_loaded }

// A Temperature in two bytes. The planner spends most of its time copying pieces.
pub type Degrees = u16 where 500 <= it <= 1400

// All that matters about a pot when a load is planned. `temperature` is the one that it prefers.
pub data Piece {
  ticket: Int,
  height: Height,
  area: Area,
  kind: Kind,
  temperature: Degrees,
  lowest: Degrees,
  highest: Degrees,
} where lowest <= temperature <= highest

pub Piece is store.Row {
  version = 2
  fn upgrade(take old: PieceV1) -> Piece {
    PieceV1 { ticket, height, area, temperature } = old
    only = u16(temperature)
    Piece {
      ticket,
      height,
      area,
      kind: guess_kind(temperature),
      temperature: only,
      lowest: only,
      highest: only,
    }
  }
}

pub data Shelf { height: Height, pieces: List<Piece> }

pub fn Shelf.area_used(self) -> Int { @pieces.sum(piece => piece.area) }

pub fn pieces_on(shelves: [Shelf]) -> List<Piece> {
  claim every it: Piece {
    result.count_of(it) == shelves.sum(shelf => shelf.pieces.count_of(it))
  }

  var pieces = List<Piece>()
  for shelf in shelves { pieces.extend(shelf.pieces) }
  pieces
}

pub fn tickets_of(pieces: [Piece]) -> List<Int> {
  claim every ticket: Int {
    result.has(ticket) == pieces.any(piece => piece.ticket == ticket)
  }

  pieces.map(piece => piece.ticket)
}

// Takes off the pieces that don't stay. Each shelf is lowered to the tallest that's left on it, or
// goes if that's none, and nothing else moves.
pub fn keep_only(shelves: [Shelf], stays: fn(Piece) -> Bool) -> List<Shelf> {
  claim result.map(shelf => shelf.pieces)
    == shelves.map(shelf => shelf.pieces.filter(stays)).filter(pieces => not pieces.is_empty())
  claim result.all(is_as_tall_as_its_tallest)
  claim every it: Piece {
    times_loaded(result, it) == if stays(it) { times_loaded(shelves, it) } else { 0 }
  }

  claim every it: Piece {
    includes(result, it) == (stays(it) and includes(shelves, it))
  }

  claim if shelves.all(shelf => is_as_tall_as_its_tallest(shelf) and shelf.pieces.all(stays)) {
    result == shelves
  }

  // So taking pots off never leaves a load that can't be fired.
  claim every kiln: Kiln {
    if stays_within(kiln, shelves) { stays_within(kiln, result) }
  }

  var kept = List<Shelf>()
  for done, shelf in shelves {
    invariant kept.size <= done
    invariant kept == shelves[..done]
      or not shelves.all(it => is_as_tall_as_its_tallest(it) and it.pieces.all(stays))
    invariant kept.sum(it => i128(it.height)) <= shelves[..done].sum(it => i128(it.height))
      or not shelves.all(is_as_tall_as_its_tallest)
    invariant every it in kept {
      any was in shelves {
        it.pieces.sum(piece => i128(piece.area)) <= was.pieces.sum(piece => i128(piece.area))
      }
    }

    pieces = shelf.pieces.filter(stays)
    tallest = pieces.max_by(piece => piece.height) else continue
    kept.push(Shelf { height: tallest.height, pieces })
  }

  kept
}
