// The rules for a load, written plainly. They judge the planner, so they share no code with it.
import ../share/measures { Kiln }
import ./shelves { Piece, Shelf }

pub fn fits_by_itself(kiln: Kiln, piece: Piece) -> Bool {
  piece.height + kiln.spacing <= kiln.height and piece.area <= kiln.shelf_area
}

pub fn includes(shelves: [Shelf], piece: Piece) -> Bool {
  shelves.any(shelf => shelf.pieces.has(piece))
}

// `waiting` has the oldest first. If nothing fits, the load has to be empty.
pub fn includes_the_oldest(kiln: Kiln, waiting: [Piece], shelves: [Shelf]) -> Bool {
  oldest = waiting.first_where(piece => fits_by_itself(kiln, piece)) else return shelves.is_empty()
  includes(shelves, oldest)
}

pub fn is_all_at(temperature: Int, shelves: [Shelf]) -> Bool {
  shelves.all(shelf => shelf.pieces.all(piece => piece.temperature == temperature))
}

pub fn is_as_tall_as_its_tallest(shelf: Shelf) -> Bool {
  shelf.pieces.all(piece => piece.height <= shelf.height)
    and shelf.pieces.any(piece => piece.height == shelf.height)
}

// `shelves` go from the top down.
pub fn has_the_tallest_on_top(shelves: [Shelf]) -> Bool {
  claim result == every lower in 0..shelves.size {
    every upper in 0..lower { shelves[upper].height >= shelves[lower].height }
  }

  for level in 1..shelves.size {
    if shelves[level].height > shelves[level - 1].height { return false }
  }

  true
}

// The sums are wide enough for a list of any length.
pub fn stays_within(kiln: Kiln, shelves: [Shelf]) -> Bool {
  shelves.size <= kiln.shelf_count
    and shelves.sum(shelf => i128(shelf.height)) + shelves.size * kiln.spacing <= kiln.height
    and shelves.all(shelf => shelf.pieces.sum(piece => i128(piece.area)) <= kiln.shelf_area)
    and shelves.all(is_as_tall_as_its_tallest)
}

pub spec fn times_loaded(shelves: [Shelf], piece: Piece) -> Int {
  shelves.sum(shelf => shelf.pieces.count_of(piece))
}
