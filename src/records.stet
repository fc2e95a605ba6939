// What's always true of the saved data. Each rule in rules.stet is about one change, and these are
// what all of them together have to prevent, however long the studio runs.
import ../share/measures { Kind }
import ./load_rules { includes, times_loaded }
import ./pot { Details, Pot }
import ./shelves { Piece }
import ./state { State }

pub spec fn are_sound(db: State) -> Bool {
  only_the_last_load_is_in_the_kiln(db)
    and loads_keep_their_pots(db)
    and fired_pots_are_on_record(db)
    and held_pots_are_in_the_latest_loading(db)
    and no_ticket_is_ahead(db)
}

pub spec fn only_the_last_load_is_in_the_kiln(db: State) -> Bool {
  every number: Int {
    if db.loads.row(number) is some(load) {
      1 <= number <= db.loads.size() and (load.unloading is not none or number == db.loads.size())
    }
  }
}

// A load has each pot once, and they're still saved, with the measurements that it was planned for.
pub spec fn loads_keep_their_pots(db: State) -> Bool {
  every number: Int {
    every piece: Piece {
      if db.loads.row(number) is some(load) and includes(load.shelves, piece) {
        db.pots.row(piece.ticket) is some(pot)
          and pot.piece(piece.ticket) == piece
          and times_loaded(load.shelves, piece) == 1
          and (pot.stage == :loaded(number) or pot.stage == :collected(number))
      }
    }
  }
}

// A pot that has left the queue is on one of its load's shelves, and isn't collected while it's
// hot.
pub spec fn fired_pots_are_on_record(db: State) -> Bool {
  every ticket: Int {
    if db.pots.row(ticket) is some(pot) and pot.stage is :loaded(number) | :collected(number) {
      db.loads.row(number) is some(load)
        and includes(load.shelves, pot.piece(ticket))
        and (pot.stage is :loaded(_) or load.unloading is not none)
    }
  }
}

// A pot that's being loaded is on one shelf of the latest loading, and the kiln is empty for it.
pub spec fn held_pots_are_in_the_latest_loading(db: State) -> Bool {
  every ticket: Int {
    if db.pots.row(ticket) is some(pot) and pot.stage is :being_loaded {
      db.loadings.row(db.loadings.size()) is some(latest)
        and times_loaded(latest.shelves, pot.piece(ticket)) == 1
        and db.kiln == latest.kiln
        and db.load_in_kiln() is none
    }
  }
}

// So the next pot to be listed goes behind all of these.
pub spec fn no_ticket_is_ahead(db: State) -> Bool {
  every ticket: Int { db.pots.row(ticket) is none or ticket <= db.last_ticket }
}

pub proof fn a_new_studio_is_sound() { claim are_sound(State {}) }

pub proof fn no_pot_is_fired_twice(db: State, first: Int, second: Int, piece: Piece, other: Piece) {
  require are_sound(db) and piece.ticket == other.ticket
  require db.loads.row(first) is some(load) and includes(load.shelves, piece)
  require db.loads.row(second) is some(load) and includes(load.shelves, other)
  claim first == second
}

// Its maker asked for this kind of firing, and accepts this temperature.
pub spec fn suits(pot: Details, kind: Kind, temperature: Int) -> Bool {
  pot.kind == kind
    and (pot.lowest else pot.temperature) <= temperature <= (pot.highest else pot.temperature)
}

pub proof fn no_pot_gets_the_wrong_firing(db: State, ticket: Int, pot: Pot) {
  require are_sound(db) and db.pots.row(ticket) == pot
  claim if pot.stage is :being_loaded {
    db.loadings.row(db.loadings.size()) is some(held)
      and suits(pot.details, held.kind, held.temperature)
  }

  claim if pot.stage is :loaded(number) | :collected(number) {
    db.loads.row(number) is some(load) and suits(pot.details, load.kind, load.temperature)
  }
}
