// The steps that compare the load for a queue with the load for its older pots alone. `fill` goes
// through the older pots in the same way in both, and never takes one out afterward.
part of planner

proof fn load_keeps(kiln: Kiln, older: [Piece], waiting: [Piece], piece: Piece) {
  require older.is_prefix_of(waiting)
  require propose(kiln, older) returns _ and propose(kiln, waiting) returns _
  claim if includes(propose(kiln, older), piece) { includes(propose(kiln, waiting), piece) }

  candidates_begin_alike(kiln, older, waiting)
  is_a_fill(kiln, older, piece)
  is_a_fill(kiln, waiting, piece)
  if not candidates_in(kiln, older).is_empty() {
    fill_keeps(kiln, candidates_in(kiln, older), candidates_in(kiln, waiting), piece)
  }
}

proof fn candidates_begin_alike(kiln: Kiln, older: [Piece], waiting: [Piece]) {
  require older.is_prefix_of(waiting)
  claim candidates_in(kiln, older).is_prefix_of(candidates_in(kiln, waiting))
}

// A load has just the pieces that `fill` placed, whatever order its shelves are then put in.
proof fn is_a_fill(kiln: Kiln, waiting: [Piece], piece: Piece) {
  require propose(kiln, waiting) returns _

  spec candidates = candidates_in(kiln, waiting)
  claim if candidates.is_empty() {
    propose(kiln, waiting).is_empty()
  } else {
    fits_by_itself(kiln, candidates[0])
      and fill(kiln, candidates) returns _
      and includes(propose(kiln, waiting), piece)
        == (times_loaded(fill(kiln, candidates), piece) > 0)
  }

  is_loaded_if_included(propose(kiln, waiting), piece)
}

proof fn is_loaded_if_included(shelves: [Shelf], piece: Piece) {
  claim includes(shelves, piece) == (times_loaded(shelves, piece) > 0)
}

proof fn fill_keeps(kiln: Kiln, older: [Piece], all: [Piece], piece: Piece) {
  require older.size > 0 and fits_by_itself(kiln, older[0]) and older.is_prefix_of(all)
  require fill(kiln, older) returns _ and fill(kiln, all) returns _
  claim times_loaded(fill(kiln, older), piece) <= times_loaded(fill(kiln, all), piece)

  prove fill(kiln, older) == fill.given(kiln, older).after(older.size).shelves
  prove fill(kiln, all) == fill.given(kiln, all).after(all.size).shelves

  fills_begin_alike(kiln, older, all, older.size)
  later_turns_keep(kiln, all, older.size, all.size, piece)
}

proof fn fills_begin_alike(kiln: Kiln, older: [Piece], all: [Piece], done: Int) {
  require older.size > 0 and fits_by_itself(kiln, older[0])
  require older.is_prefix_of(all) and 0 <= done <= older.size
  require fill.given(kiln, older).reaches(done) and fill.given(kiln, all).reaches(done)
  claim fill.given(kiln, older).after(done).shelves == fill.given(kiln, all).after(done).shelves
  claim fill.given(kiln, older).after(done).range == fill.given(kiln, all).after(done).range
  claim fill.given(kiln, older).after(done).left_out == fill.given(kiln, all).after(done).left_out

  if done > 0 { fills_begin_alike(kiln, older, all, done - 1) }
}

proof fn later_turns_keep(kiln: Kiln, all: [Piece], from: Int, to: Int, piece: Piece) {
  require all.size > 0 and fits_by_itself(kiln, all[0]) and 0 <= from <= to <= all.size
  require fill.given(kiln, all).reaches(to)
  claim times_loaded(fill.given(kiln, all).after(from).shelves, piece)
    <= times_loaded(fill.given(kiln, all).after(to).shelves, piece)

  if from < to { later_turns_keep(kiln, all, from, to - 1, piece) }
}
