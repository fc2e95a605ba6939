// The rules for a load, written plainly. They judge the planner, so they share no code with it.
import ../share/measures { Kiln, Kind }
import ./shelves { Piece, Shelf }

pub fn fits_by_itself(kiln: Kiln, piece: Piece) -> Bool {
  piece.height + kiln.spacing <= kiln.height and piece.area <= kiln.shelf_area
}

pub fn includes(shelves: [Shelf], piece: Piece) -> Bool {
  shelves.any(shelf => shelf.pieces.has(piece))
}

// `waiting` has the oldest first. If nothing fits, the load has to be empty.
pub fn includes_the_oldest(kiln: Kiln, waiting: [Piece], shelves: [Shelf]) -> Bool {
  oldest = waiting.first_where(piece => fits_by_itself(kiln, piece)) else return shelves.is_empty()
  includes(shelves, oldest)
}

pub fn accepts(piece: Piece, kind: Kind, temperature: Int) -> Bool {
  piece.kind == kind and piece.lowest <= temperature <= piece.highest
}

pub fn all_accept(kind: Kind, temperature: Int, shelves: [Shelf]) -> Bool {
  shelves.all(shelf => shelf.pieces.all(piece => accepts(piece, kind, temperature)))
}

// No firing suits them both.
pub spec fn clashes(piece: Piece, other: Piece) -> Bool {
  piece.kind != other.kind or piece.highest < other.lowest or other.highest < piece.lowest
}

// Ranges that all meet each other have a temperature in common.
pub spec fn can_share_a_firing(shelves: [Shelf]) -> Bool {
  every piece: Piece {
    every other: Piece {
      if includes(shelves, piece) and includes(shelves, other) { not clashes(piece, other) }
    }
  }
}

// Of the temperatures that they all accept, it's the nearest to what the oldest prefers.
pub spec fn is_the_firing_for(shelves: [Shelf], kind: Kind, temperature: Int) -> Bool {
  all_accept(kind, temperature, shelves) and every oldest: Piece {
    every other: Int {
      if is_the_oldest_in(shelves, oldest) and all_accept(kind, other, shelves) {
        (temperature - oldest.temperature).abs() <= (other - oldest.temperature).abs()
      }
    }
  }
}

pub spec fn is_the_oldest_in(shelves: [Shelf], piece: Piece) -> Bool {
  includes(shelves, piece) and every other: Piece {
    if includes(shelves, other) and other != piece { piece.ticket < other.ticket }
  }
}

pub fn is_as_tall_as_its_tallest(shelf: Shelf) -> Bool {
  shelf.pieces.all(piece => piece.height <= shelf.height)
    and shelf.pieces.any(piece => piece.height == shelf.height)
}

// `shelves` go from the top down.
pub fn has_the_tallest_on_top(shelves: [Shelf]) -> Bool {
  claim result == every lower in 0..shelves.size {
    every upper in 0..lower { shelves[upper].height >= shelves[lower].height }
  }

  for level in 1..shelves.size {
    if shelves[level].height > shelves[level - 1].height { return false }
  }

  true
}

// The sums are wide enough for a list of any length.
pub fn stays_within(kiln: Kiln, shelves: [Shelf]) -> Bool {
  shelves.size <= kiln.shelf_count
    and shelves.sum(shelf => i128(shelf.height)) + shelves.size * kiln.spacing <= kiln.height
    and shelves.all(shelf => shelf.pieces.sum(piece => i128(piece.area)) <= kiln.shelf_area)
    and shelves.all(is_as_tall_as_its_tallest)
}

pub spec fn times_loaded(shelves: [Shelf], piece: Piece) -> Int {
  shelves.sum(shelf => shelf.pieces.count_of(piece))
}

// Whether the piece could join a shelf, or have a new one, with nothing else moved.
pub fn has_a_gap_for(kiln: Kiln, shelves: [Shelf], piece: Piece) -> Bool {
  used = shelves.sum(shelf => i128(shelf.height)) + shelves.size * kiln.spacing
  fits_a_new_shelf = shelves.size < kiln.shelf_count
    and piece.area <= kiln.shelf_area
    and used + piece.height + kiln.spacing <= kiln.height

  fits_a_new_shelf or shelves.any(shelf => {
    shelf.pieces.sum(other => i128(other.area)) + piece.area <= kiln.shelf_area
      and used - shelf.height + max(shelf.height, piece.height) <= kiln.height
  })
}

// Each waiting piece is in the load, or has no gap, or can't be fired with one that's in.
pub spec fn leaves_no_gap(kiln: Kiln, waiting: [Piece], shelves: [Shelf]) -> Bool {
  every piece in waiting {
    includes(shelves, piece)
      or not has_a_gap_for(kiln, shelves, piece)
      or any other: Piece { includes(shelves, other) and clashes(piece, other) }
  }
}

pub spec fn is_oldest_first(pieces: [Piece]) -> Bool {
  every later in 0..pieces.size {
    every earlier in 0..later { pieces[earlier].ticket < pieces[later].ticket }
  }
}

// It has waited longer than the other, and could be fired in any place where that could.
pub spec fn goes_before(piece: Piece, other: Piece) -> Bool {
  piece.ticket < other.ticket
    and piece.kind == other.kind
    and piece.lowest <= other.lowest
    and piece.highest >= other.highest
    and piece.height <= other.height
    and piece.area <= other.area
}

// No piece is left waiting while a newer one of its kind goes in that's at least as tall and as
// wide, and whose range lies within its own.
pub spec fn lets_none_overtake(waiting: [Piece], shelves: [Shelf]) -> Bool {
  every piece in waiting {
    every other in waiting {
      if goes_before(piece, other) and includes(shelves, other) { includes(shelves, piece) }
    }
  }
}

// These two tie the sums in `has_a_gap_for` to `stays_within`, so a gap is any place where the
// rules would allow the piece.
pub proof fn room_on_a_shelf_is_a_gap(
  kiln: Kiln,
  shelves: [Shelf],
  piece: Piece,
  level: Int,
  fuller: [Shelf],
) {
  require stays_within(kiln, shelves) and stays_within(kiln, fuller)
  require 0 <= level < shelves.size and fuller.size == shelves.size
  require fuller == shelves.with_item_at(level, fuller[level])
  require fuller[level].pieces == shelves[level].pieces + [piece]
  claim has_a_gap_for(kiln, shelves, piece)
}

pub proof fn room_for_a_shelf_is_a_gap(
  kiln: Kiln,
  shelves: [Shelf],
  piece: Piece,
  added: Shelf,
  fuller: [Shelf],
) {
  require added.pieces == [piece] and fuller == shelves + [added] and stays_within(kiln, fuller)
  claim has_a_gap_for(kiln, shelves, piece)
}
