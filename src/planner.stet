// Builds a kiln load in layers by height, starting with the pots that have waited longest.
import ../share/measures { Kiln, Kind, Temperature }
import ./load_rules {
  fits_by_itself, goes_before, has_a_gap_for, includes, leaves_no_gap, has_the_tallest_on_top,
  includes_the_oldest, can_share_a_firing, clashes, is_the_firing_for, is_oldest_first,
  lets_none_overtake, stays_within, times_loaded,
}
import ./shelves { Degrees, Piece, Shelf, pieces_on }

part proofs/planner

// The temperatures that suit all the pots in a load so far.
data Range { lowest: Degrees = 500, highest: Degrees = 1400 } where lowest <= highest

fn range_of(piece: Piece) -> Range { Range { lowest: piece.lowest, highest: piece.highest } }

fn Range.meets(self, piece: Piece) -> Bool { piece.lowest <= @highest and @lowest <= piece.highest }

fn Range.narrowed_by(self, piece: Piece) -> Range {
  proved require @meets(piece)

  Range { lowest: max(@lowest, piece.lowest), highest: min(@highest, piece.highest) }
}

spec fn could_join(kiln: Kiln, shelves: [Shelf], range: Range, piece: Piece) -> Bool {
  range.meets(piece) and has_a_gap_for(kiln, shelves, piece)
}

// The range has been narrowed by the pieces that were added to the shelves, and by no others.
spec fn is_narrowed(was: Range, range: Range, before: [Shelf], shelves: [Shelf]) -> Bool {
  was.lowest <= range.lowest
    and range.highest <= was.highest
    and (every it: Piece {
      if times_loaded(shelves, it) > times_loaded(before, it) {
        it.lowest <= range.lowest and range.highest <= it.highest
      }
    })
    and (range.lowest == was.lowest or any it: Piece {
      times_loaded(shelves, it) > times_loaded(before, it) and it.lowest == range.lowest
    })
    and (range.highest == was.highest or any it: Piece {
      times_loaded(shelves, it) > times_loaded(before, it) and it.highest == range.highest
    })
}

pub type Misfit = too_tall | too_wide

// Returns why a piece can't go in even an empty kiln, or none if it can.
pub fn misfit(kiln: Kiln, piece: Piece) -> Misfit? {
  claim (result is none) == fits_by_itself(kiln, piece)

  if piece.height > kiln.tallest_pot() { return :too_tall }
  if piece.area > kiln.shelf_area { :too_wide } else { none }
}

// Returns the shelves from the top down, or none at all if nothing fits. `waiting` has the oldest
// first.
pub fn propose(kiln: Kiln, waiting: [Piece]) -> List<Shelf> {
  claim includes_the_oldest(kiln, waiting, result)
  claim stays_within(kiln, result) and has_the_tallest_on_top(result)
  claim leaves_no_gap(kiln, waiting, result)
  claim if is_oldest_first(waiting) { lets_none_overtake(waiting, result) }
  claim can_share_a_firing(result)
  claim every piece: Piece { times_loaded(result, piece) <= waiting.count_of(piece) }

  candidates = candidates_in(kiln, waiting)
  oldest = candidates.first() else return []
  filled = fill(kiln, candidates)
  shelves = tallest_first(kiln, filled)

  // So whatever is on a shelf was a candidate, and is of the oldest's kind.
  prove every shelf in shelves {
    every piece in shelf.pieces { times_loaded(shelves, piece) > 0 }
  }

  prove every it: Piece { includes(shelves, it) == (times_loaded(shelves, it) > 0) }
  prove every it: Piece {
    if includes(shelves, it) { candidates.has(it) and it.kind == oldest.kind }
  }

  prove includes(shelves, oldest)

  // A candidate that was left out has no gap or clashes. Any other piece is too big for the kiln,
  // or clashes with the oldest.
  prove every it in candidates {
    includes(shelves, it)
      or not has_a_gap_for(kiln, shelves, it)
      or any other: Piece { includes(shelves, other) and clashes(it, other) }
  }

  prove every it in waiting {
    if has_a_gap_for(kiln, shelves, it) { fits_by_itself(kiln, it) }
  }

  prove every it in waiting {
    if fits_by_itself(kiln, it) and it.kind == oldest.kind and range_of(oldest).meets(it) {
      candidates.has(it)
    }
  }

  prove every it: Piece { includes(filled, it) == (times_loaded(filled, it) > 0) }
  prove if is_oldest_first(waiting) { lets_none_overtake(candidates, shelves) }

  shelves
}

// Returns the kind and temperature to fire a proposal at, or none if it's empty.
pub fn firing_for(shelves: [Shelf]) -> (Kind, Temperature)? {
  proved require can_share_a_firing(shelves)
  claim (result is none) == shelves.all(shelf => shelf.pieces.is_empty())
  claim if result is some((kind, temperature)) { is_the_firing_for(shelves, kind, temperature) }

  pieces = pieces_on(shelves)
  oldest = try pieces.min_by(piece => piece.ticket)
  var nearest = oldest.temperature
  prove every it: Piece { pieces.has(it) == includes(shelves, it) }
  for done, piece in pieces {
    invariant every it in pieces[..done] { it.lowest <= nearest <= it.highest }
    invariant nearest <= oldest.temperature or any it in pieces { it.lowest == nearest }
    invariant nearest >= oldest.temperature or any it in pieces { it.highest == nearest }

    nearest = nearest.clamp(piece.lowest, piece.highest)
  }

  (oldest.kind, nearest)
}

// Listing more pots never takes one out of the load. `older` is the queue before they were listed.
pub proof fn newer_pots_push_none_out(kiln: Kiln, older: [Piece], waiting: [Piece], piece: Piece) {
  require older.is_prefix_of(waiting)
  claim if propose(kiln, older) returns before and propose(kiln, waiting) returns after {
    if includes(before, piece) { includes(after, piece) }
  }

  if propose(kiln, older) returns _ and propose(kiln, waiting) returns _ {
    load_keeps(kiln, older, waiting, piece)
  }
}

// The pieces that fit and can be fired with the oldest of them, oldest first.
fn candidates_in(kiln: Kiln, waiting: [Piece]) -> List<Piece> {
  claim if is_oldest_first(waiting) { is_oldest_first(result) }

  fitting = waiting.filter(piece => misfit(kiln, piece) is none)
  oldest = fitting.first() else return []
  fitting.filter(piece => piece.kind == oldest.kind and range_of(oldest).meets(piece))
}

// A pot that takes a gap can raise its shelf above the others, or start a tall one below them.
fn tallest_first(kiln: Kiln, shelves: [Shelf]) -> List<Shelf> {
  claim has_the_tallest_on_top(result)
  claim if stays_within(kiln, shelves) { stays_within(kiln, result) }
  claim every it: Piece { times_loaded(result, it) == times_loaded(shelves, it) }
  claim every it: Piece {
    has_a_gap_for(kiln, result, it) == has_a_gap_for(kiln, shelves, it)
  }

  shelves.sorted_by(shelf => -shelf.height)
}

// Offers each piece a place in turn. One that's in stays in, so a newer pot never pushes out an
// older one.
fn fill(kiln: Kiln, candidates: [Piece]) -> List<Shelf> {
  proved require candidates.size > 0 and fits_by_itself(kiln, candidates[0])
  claim stays_within(kiln, result) and times_loaded(result, candidates[0]) > 0
  claim every it: Piece { times_loaded(result, it) <= candidates.count_of(it) }
  claim every it: Piece {
    every other: Piece {
      if times_loaded(result, it) > 0 and times_loaded(result, other) > 0 {
        it.lowest <= other.highest
      }
    }
  }

  claim every it in candidates {
    times_loaded(result, it) > 0 or not has_a_gap_for(kiln, result, it) or any other: Piece {
      times_loaded(result, other) > 0 and (other.highest < it.lowest or it.highest < other.lowest)
    }
  }

  claim if is_oldest_first(candidates) { lets_none_overtake(candidates, result) }

  var shelves = List<Shelf>(), range = Range {}, left_out = List<Piece>()
  for done, piece in candidates {
    invariant is_narrowed(Range {}, range, [], shelves)
    invariant if done == 0 { shelves.is_empty() } else { times_loaded(shelves, candidates[0]) > 0 }
    invariant every it: Piece {
      times_loaded(shelves, it) + left_out.count_of(it) == candidates[..done].count_of(it)
    }

    invariant every it in left_out { not could_join(kiln, shelves, range, it) }
    invariant if is_oldest_first(candidates) { were_left_in_turn(candidates[..done], left_out) }

    prove every it in left_out { candidates[..done].has(it) }
    prove if is_oldest_first(candidates) { is_oldest_first(left_out + [piece]) }

    spec passed_over = left_out
    left_out = offer(kiln, edit shelves, edit range, piece, left_out)
    prove every it in left_out { passed_over.has(it) or it == piece }
  }

  prove if is_oldest_first(candidates) {
    every it in candidates { candidates.count_of(it) == 1 }
  }

  prove if is_oldest_first(candidates) {
    every it in candidates { includes(shelves, it) != left_out.has(it) }
  }

  shelves
}

// Those that were left out are still in order, and include every piece that one of them goes
// before.
spec fn were_left_in_turn(offered: [Piece], left_out: [Piece]) -> Bool {
  is_oldest_first(left_out) and every piece in left_out {
    every other in offered {
      if goes_before(piece, other) { left_out.has(other) }
    }
  }
}

// Looks for room for one more piece. Returns the pieces that are then left out, oldest first.
fn offer(
  kiln: Kiln,
  edit shelves: List<Shelf>,
  edit range: Range,
  newest: Piece,
  take passed_over: List<Piece>,
) -> List<Piece> {
  spec offered = (old passed_over) + [newest]
  spec had_no_gap = stays_within(kiln, old shelves)
    and every it in old passed_over { not could_join(kiln, old shelves, old range, it) }
  claim is_narrowed(old range, range, old shelves, shelves)
  claim if stays_within(kiln, old shelves) { stays_within(kiln, shelves) }
  claim if had_no_gap {
    every it in result { not could_join(kiln, shelves, range, it) }
  }

  claim every it: Piece {
    added = times_loaded(shelves, it) - times_loaded(old shelves, it)
    added >= 0 and added + result.count_of(it) == offered.count_of(it)
  }

  claim if (old shelves).is_empty()
      and (old passed_over).is_empty()
      and (old range).meets(newest)
      and fits_by_itself(kiln, newest) {
    result.is_empty()
  }

  claim if had_no_gap and is_oldest_first(offered) { were_left_in_turn(offered, result) }

  if not range.meets(newest) { return passed_over + [newest] }
  restacked = stack(kiln, pieces_on(shelves) + [newest]) else {
    refused = place_each(kiln, edit shelves, edit range, [newest])

    // If the newest took a gap, none of the others goes before it, or that would have had the gap.
    prove refused.is_empty() or refused == [newest]
    prove if had_no_gap and refused.is_empty() {
      every it in passed_over { not goes_before(it, newest) }
    }

    return passed_over + refused
  }

  // Restacking moves the gaps, so a piece that was passed over may fit now. The newest doesn't
  // narrow the range yet, since it may still lose its place.
  shelves = restacked
  still_out = place_each(kiln, edit shelves, edit range, passed_over)
  if still_out.is_empty() and range.meets(newest) {
    prove times_loaded(shelves, newest) > times_loaded(old shelves, newest)
    range = range.narrowed_by(newest)
    return []
  }

  prove every it in still_out { passed_over.has(it) }
  prove if had_no_gap and is_oldest_first(offered) { is_oldest_first(still_out + [newest]) }

  // The rest have waited longer than the newest, so they're offered its place too.
  var refilled = copy shelves
  take_off(edit refilled, newest)
  prove is_narrowed(old range, range, old shelves, refilled)
  left_out = place_each(kiln, edit refilled, edit range, still_out + [newest])
  prove is_narrowed(old range, range, old shelves, refilled)
  prove if left_out == still_out {
    every it: Piece { times_loaded(shelves, it) == times_loaded(refilled, it) }
  }

  if left_out != still_out { shelves = refilled }

  // A piece that's out now was out at the first try too, along with all that it goes before.
  prove every it in left_out { still_out.has(it) or it == newest }
  prove if had_no_gap and is_oldest_first(offered) {
    were_left_in_turn(passed_over, still_out) and were_left_in_turn(still_out + [newest], left_out)
  }

  prove if had_no_gap and is_oldest_first(offered) {
    every it in left_out {
      every other in passed_over {
        if goes_before(it, other) { (still_out + [newest]).has(other) }
      }
    }
  }

  left_out
}

// Lowers the piece's shelf to the tallest of the rest, or removes it if that leaves it empty.
fn take_off(edit shelves: List<Shelf>, piece: Piece) {
  claim every kiln: Kiln {
    if stays_within(kiln, old shelves) { stays_within(kiln, shelves) }
  }

  claim every it: Piece {
    times_loaded(shelves, it) == times_loaded(old shelves, it) - (if it == piece { 1 } else { 0 })
  }

  level = shelves.find_where(shelf => shelf.pieces.has(piece)) else panic("it's in the load")
  var rest = shelves[level].pieces
  _ = rest.remove(rest.find(piece) else panic("it's on this shelf"))
  if rest.max_by(other => other.height) is some(tallest) {
    shelves[level] = Shelf { height: tallest.height, pieces: rest }
  } else {
    _ = shelves.remove(level)
  }
}

// Stacks the pieces tallest first, so that those of a similar height share a shelf. Returns none if
// they don't all fit.
fn stack(kiln: Kiln, pieces: [Piece]) -> List<Shelf>? {
  claim if result is some(stacked) {
    stays_within(kiln, stacked)
      and every it: Piece { times_loaded(stacked, it) == pieces.count_of(it) }
  }

  var shelves = List<Shelf>(), range = Range {}
  left_out = place_each(
    kiln,
    edit shelves,
    edit range,
    pieces.sorted_by(piece => (-piece.height, piece.ticket)),
  )
  if left_out.is_empty() { shelves } else { none }
}

// Returns the pieces that there was no room for, or that no temperature in the range suits.
fn place_each(
  kiln: Kiln,
  edit shelves: List<Shelf>,
  edit range: Range,
  pieces: [Piece],
) -> List<Piece> {
  claim if stays_within(kiln, old shelves) { stays_within(kiln, shelves) }
  claim every it: Piece {
    added = times_loaded(shelves, it) - times_loaded(old shelves, it)
    added >= 0 and added + result.count_of(it) == pieces.count_of(it)
  }

  claim is_narrowed(old range, range, old shelves, shelves)
  claim every it in result { not could_join(kiln, shelves, range, it) }
  claim if stays_within(kiln, old shelves) and is_oldest_first(pieces) {
    were_left_in_turn(pieces, result)
  }

  claim if stays_within(kiln, old shelves) and pieces.size == 1 and result.is_empty() {
    every it: Piece {
      if goes_before(it, pieces[0]) { has_a_gap_for(kiln, old shelves, it) }
    }
  }

  var left_out = List<Piece>(), areas = shelves.map(shelf => shelf.area_used())
  for done, piece in pieces {
    invariant are_the_areas_used(areas, shelves)
    invariant if done == 0 { shelves == old shelves }
    invariant if stays_within(kiln, old shelves) and done == 1 and left_out.is_empty() {
      every it: Piece {
        if goes_before(it, pieces[0]) { has_a_gap_for(kiln, old shelves, it) }
      }
    }

    invariant every it in left_out {
      pieces[..done].has(it) and not could_join(kiln, shelves, range, it)
    }

    invariant if stays_within(kiln, old shelves) and is_oldest_first(pieces) {
      were_left_in_turn(pieces[..done], left_out)
    }

    if range.meets(piece) and place(kiln, edit shelves, edit areas, piece) {
      range = range.narrowed_by(piece)
    } else {
      left_out.push(piece)
    }
  }

  left_out
}

spec fn are_the_areas_used(areas: [Int], shelves: [Shelf]) -> Bool {
  areas.size == shelves.size
    and every level, shelf in shelves { areas[level] == shelf.pieces.sum(piece => piece.area) }
}

// Puts a piece on the first shelf that has room, or else on a new one, and moves nothing else.
// Returns false if there's no room for it. `areas` is a running total for each shelf, since each
// restacking calls this for every pot.
fn place(kiln: Kiln, edit shelves: List<Shelf>, edit areas: List<Int>, piece: Piece) -> Bool {
  proved require are_the_areas_used(areas, shelves)
  claim are_the_areas_used(areas, shelves)
  claim if stays_within(kiln, old shelves) { stays_within(kiln, shelves) }
  claim if (old shelves).is_empty() and fits_by_itself(kiln, piece) { result }
  claim every it: Piece {
    times_loaded(shelves, it)
      == times_loaded(old shelves, it) + (if result and it == piece { 1 } else { 0 })
  }

  claim if not result { not has_a_gap_for(kiln, shelves, piece) }
  claim if result and stays_within(kiln, old shelves) {
    every it: Piece {
      if goes_before(it, piece) { has_a_gap_for(kiln, old shelves, it) }
    }
  }

  claim if not result { shelves == old shelves }

  // Placing one piece never opens a gap for another.
  claim every it: Piece {
    if has_a_gap_for(kiln, shelves, it) { has_a_gap_for(kiln, old shelves, it) }
  }

  spare_height = kiln.height - shelves.sum(shelf => shelf.height) - shelves.size * kiln.spacing
  for level, edit shelf in shelves {
    if areas[level] + piece.area <= kiln.shelf_area
        and piece.height <= shelf.height + spare_height {
      shelf.height = max(shelf.height, piece.height)
      shelf.pieces.push(piece)
      areas[level] += piece.area
      return true
    }
  }

  has_room_for_a_shelf =
    shelves.size < kiln.shelf_count and piece.height + kiln.spacing <= spare_height
  if not has_room_for_a_shelf or piece.area > kiln.shelf_area { return false }
  shelves.push(Shelf { height: piece.height, pieces: [piece] })
  areas.push(piece.area)
  true
}
