// Where a pot is, or when its turn will come.
import ../share/measures { Temperature }
import ./forecast
import ./planner
import ./pot { Pot, Reason }
import ./shelves { Shelf }
import ./state { State }

pub type Whereabouts =
  | kiln_not_measured
  | too_tall(limit: Int)
  | too_wide(limit: Int)
  | set_aside(reason: Text)
  | due(turn: Int)
  | due_after(loads: Int)
  | being_loaded(shelf: Int)
  | in_kiln(firing: Int, shelf: Int)
  | ready(firing: Int)
  | collected(firing: Int)

// Work this out once for all of a screen's pots, and pass it to `locate`.
pub fn turns(db: State) -> Map<Int, Int> {
  if db.kiln is some(kiln) { forecast.turns(kiln, db.waiting()) } else { Map() }
}

// `held` is `db.held_shelves()`, which is worked out once too.
pub fn locate(
  db: State,
  turns_by_ticket: Map<Int, Int>,
  held: [Shelf],
  ticket: Int,
  pot: Pot,
) -> Whereabouts {
  // Nobody is sent for a pot that's still in the kiln, or left waiting for one that's out.
  claim every number: Int {
    (result == :ready(number))
      == (pot.stage == :loaded(number) and db.loads.row(number)?.unloading is not none)
  }

  // A pot is said to be in the kiln, collected or set aside just when it is.
  claim (result is :in_kiln(_, _))
    == (pot.stage is :loaded(number) and db.loads.row(number)?.unloading is none)
  claim (result is :collected(_)) == (pot.stage is :collected(_))
  claim every reason: Reason {
    (result == :set_aside(reason)) == (pot.stage == :set_aside(reason))
  }

  claim (result is :being_loaded(_)) == (pot.stage is :being_loaded)

  // Shelves are numbered from the bottom.
  claim if result is :being_loaded(shelf) {
    1 <= shelf <= held.size and held[held.size - shelf].pieces.any(piece => piece.ticket == ticket)
  }

  claim if result is :in_kiln(number, shelf) {
    pot.stage == :loaded(number)
      and db.loads.row(number) is some(load)
      and 1 <= shelf <= load.shelves.size
      and load.shelves[load.shelves.size - shelf].pieces.any(piece => piece.ticket == ticket)
  }

  match pot.stage {
    :waiting => if turns_by_ticket.get(ticket) is some(turn) {
      :due(turn)
    } else {
      why_not_due(db, ticket, pot)
    }
    :set_aside(reason) => :set_aside(reason)
    :being_loaded => :being_loaded(shelf_number(held, ticket))
    :loaded(number) => in_load(db, number, ticket)
    :collected(number) => :collected(number)
  }
}

// This is none until the pot is being loaded.
pub fn load_temperature(db: State, pot: Pot) -> Temperature? {
  claim result == match pot.stage {
    :waiting | :set_aside(_) => none
    :being_loaded => db.loadings.row(db.loadings.size())?.temperature
    :loaded(number) | :collected(number) => db.loads.row(number)?.temperature
  }

  match pot.stage {
    :waiting | :set_aside(_) => none
    :being_loaded => (try db.held_firing()).1
    :loaded(number) | :collected(number) => db.loads.read(number, load => load.temperature)
  }
}

fn why_not_due(db: State, ticket: Int, pot: Pot) -> Whereabouts {
  kiln = db.kiln else return :kiln_not_measured
  match planner.misfit(kiln, pot.piece(ticket)) {
    some(:too_tall) => :too_tall(kiln.tallest_pot())
    some(:too_wide) => :too_wide(kiln.shelf_area)
    none => :due_after(forecast.loads_ahead)
  }
}

fn in_load(db: State, number: Int, ticket: Int) -> Whereabouts {
  load = db.loads.get(number) else panic("a load is never removed")
  if load.unloading is not none { return :ready(number) }
  :in_kiln(number, shelf_number(load.shelves, ticket))
}

fn shelf_number(stacked: [Shelf], ticket: Int) -> Int {
  level = stacked.find_where(shelf => shelf.pieces.any(piece => piece.ticket == ticket))
    else panic("a load's pot is on a shelf")
  stacked.size - level
}
