// Builds a kiln load in layers by height, starting with the pots that have waited longest.
import ../share/measures { Kiln }
import ./load_rules {
  fits_by_itself, has_a_gap_for, includes, leaves_no_gap, has_the_tallest_on_top,
  includes_the_oldest, is_all_at, is_oldest_first, lets_none_overtake, stays_within, times_loaded,
}
import ./shelves { Piece, Shelf, pieces_on }

part proofs/planner

pub type Misfit = too_tall | too_wide

// Returns why a piece can't go in even an empty kiln, or none if it can.
pub fn misfit(kiln: Kiln, piece: Piece) -> Misfit? {
  claim (result is none) == fits_by_itself(kiln, piece)

  if piece.height > kiln.tallest_pot() { return :too_tall }
  if piece.area > kiln.shelf_area { :too_wide } else { none }
}

// Returns the shelves from the top down, or none at all if nothing fits. `waiting` has the oldest
// first.
pub fn propose(kiln: Kiln, waiting: [Piece]) -> List<Shelf> {
  claim includes_the_oldest(kiln, waiting, result)
  claim stays_within(kiln, result) and has_the_tallest_on_top(result)
  claim leaves_no_gap(kiln, waiting, result)
  claim if is_oldest_first(waiting) { lets_none_overtake(waiting, result) }
  claim every shelf in result {
    every piece in shelf.pieces { is_all_at(piece.temperature, result) }
  }

  claim every piece: Piece { times_loaded(result, piece) <= waiting.count_of(piece) }

  candidates = candidates_in(kiln, waiting)
  oldest = candidates.first() else return []
  shelves = tallest_first(kiln, fill(kiln, candidates))

  // So whatever is on a shelf was a candidate, and has the oldest's temperature.
  prove every shelf in shelves {
    every piece in shelf.pieces { times_loaded(shelves, piece) > 0 }
  }

  prove is_all_at(oldest.temperature, shelves) and includes(shelves, oldest)

  // A candidate that was left out has no gap, and nor has a piece that's too big for the kiln.
  prove every it in candidates {
    includes(shelves, it) or not has_a_gap_for(kiln, shelves, it)
  }

  prove every it in waiting {
    if has_a_gap_for(kiln, shelves, it) { fits_by_itself(kiln, it) }
  }

  shelves
}

// Listing more pots never takes one out of the load. `older` is the queue before they were listed.
pub proof fn newer_pots_push_none_out(kiln: Kiln, older: [Piece], waiting: [Piece], piece: Piece) {
  require older.is_prefix_of(waiting)
  claim if propose(kiln, older) returns before and propose(kiln, waiting) returns after {
    if includes(before, piece) { includes(after, piece) }
  }

  if propose(kiln, older) returns _ and propose(kiln, waiting) returns _ {
    load_keeps(kiln, older, waiting, piece)
  }
}

// The pieces that fit and can be fired with the oldest of them, oldest first.
fn candidates_in(kiln: Kiln, waiting: [Piece]) -> List<Piece> {
  fitting = waiting.filter(piece => misfit(kiln, piece) is none)
  oldest = fitting.first() else return []
  fitting.filter(piece => piece.temperature == oldest.temperature)
}

// A pot that takes a gap can raise its shelf above the others, or start a tall one below them.
fn tallest_first(kiln: Kiln, shelves: [Shelf]) -> List<Shelf> {
  claim has_the_tallest_on_top(result)
  claim if stays_within(kiln, shelves) { stays_within(kiln, result) }
  claim every it: Piece { times_loaded(result, it) == times_loaded(shelves, it) }
  claim every it: Piece {
    has_a_gap_for(kiln, result, it) == has_a_gap_for(kiln, shelves, it)
  }

  shelves.sorted_by(shelf => -shelf.height)
}

// Offers each piece a place in turn. One that's in stays in, so a newer pot never pushes out an
// older one.
fn fill(kiln: Kiln, candidates: [Piece]) -> List<Shelf> {
  proved require candidates.size > 0 and fits_by_itself(kiln, candidates[0])
  claim stays_within(kiln, result) and times_loaded(result, candidates[0]) > 0
  claim every it: Piece { times_loaded(result, it) <= candidates.count_of(it) }
  claim every it in candidates {
    times_loaded(result, it) > 0 or not has_a_gap_for(kiln, result, it)
  }

  var shelves = List<Shelf>(), left_out = List<Piece>()
  for done, piece in candidates {
    invariant if done == 0 { shelves.is_empty() } else { times_loaded(shelves, candidates[0]) > 0 }
    invariant every it: Piece {
      times_loaded(shelves, it) + left_out.count_of(it) == candidates[..done].count_of(it)
    }

    invariant every it in left_out { not has_a_gap_for(kiln, shelves, it) }

    if stack(kiln, pieces_on(shelves) + [piece]) is some(restacked) {
      // Restacking moves the gaps, so a piece that was left out may fit now.
      shelves = restacked
      left_out = place_each(kiln, edit shelves, left_out)
    } else if not place(kiln, edit shelves, piece) {
      left_out.push(piece)
    }
  }

  shelves
}

// Stacks the pieces tallest first, so that those of a similar height share a shelf. Returns none if
// they don't all fit.
fn stack(kiln: Kiln, pieces: [Piece]) -> List<Shelf>? {
  claim if result is some(stacked) {
    stays_within(kiln, stacked)
      and every it: Piece { times_loaded(stacked, it) == pieces.count_of(it) }
  }

  var shelves = List<Shelf>()
  left_out =
    place_each(kiln, edit shelves, pieces.sorted_by(piece => (-piece.height, piece.ticket)))
  if left_out.is_empty() { shelves } else { none }
}

// Returns the pieces that there was no room for.
fn place_each(kiln: Kiln, edit shelves: List<Shelf>, pieces: [Piece]) -> List<Piece> {
  claim if stays_within(kiln, old shelves) { stays_within(kiln, shelves) }
  claim every it: Piece {
    added = times_loaded(shelves, it) - times_loaded(old shelves, it)
    added >= 0 and added + result.count_of(it) == pieces.count_of(it)
  }

  claim every it in result { not has_a_gap_for(kiln, shelves, it) }

  var left_out = List<Piece>()
  for piece in pieces {
    if not place(kiln, edit shelves, piece) { left_out.push(piece) }
  }

  left_out
}

// Puts a piece on the first shelf that has room, or else on a new one, and moves nothing else.
// Returns false if there's no room for it.
fn place(kiln: Kiln, edit shelves: List<Shelf>, piece: Piece) -> Bool {
  claim if stays_within(kiln, old shelves) { stays_within(kiln, shelves) }
  claim if (old shelves).is_empty() and fits_by_itself(kiln, piece) { result }
  claim every it: Piece {
    times_loaded(shelves, it)
      == times_loaded(old shelves, it) + (if result and it == piece { 1 } else { 0 })
  }

  claim if not result { not has_a_gap_for(kiln, shelves, piece) }
  claim if not result { shelves == old shelves }

  // Placing one piece never opens a gap for another.
  claim every it: Piece {
    if has_a_gap_for(kiln, shelves, it) { has_a_gap_for(kiln, old shelves, it) }
  }

  spare_height = kiln.height - shelves.sum(shelf => shelf.height) - shelves.size * kiln.spacing
  with_room = shelves.find_where(shelf => {
    shelf.area_used() + piece.area <= kiln.shelf_area
      and piece.height <= shelf.height + spare_height
  })

  if with_room is some(level) {
    edit shelf = shelves[level]
    shelf.height = max(shelf.height, piece.height)
    shelf.pieces.push(piece)
    return true
  }

  has_room_for_a_shelf =
    shelves.size < kiln.shelf_count and piece.height + kiln.spacing <= spare_height
  if not has_room_for_a_shelf or piece.area > kiln.shelf_area { return false }
  shelves.push(Shelf { height: piece.height, pieces: [piece] })
  true
}
