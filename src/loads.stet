// Proposing a load, confirming it and unloading it.
import calls { Seen }
import server/backend { Staff, Tx, User }
import ../share/measures { Kiln }
import ./load { Load, Unloading }
import ./load_rules { includes, times_loaded }
import ./plan_rules { is_up_to_date, labels_its_pots, shows }
import ./planner
import ./plans { Plan }
import ./pot { Note, Pot, Pots }
import ./ready_mail
import ./records
import ./shelves { Piece, Shelf, pieces_on }
import ./state { State }

// A proposal isn't saved, but worked out each time, so it's never out of date.
export query proposal(user: User, db: State) -> Plan? {
  claim succeeds
    and (result is not none)
      == (db.kiln is some(kiln)
        and db.waiting().any(piece => load_rules.fits_by_itself(kiln, piece)))
  claim if succeeds and result is some(plan) {
    db.kiln is some(kiln)
      and shows(plan, kiln, planner.propose(kiln, db.waiting()))
      and labels_its_pots(plan, db, user.id)
  }

  kiln = try db.kiln
  plans.describe(db, user.id, kiln, next_shelves(db, kiln))
}

fn next_shelves(db: State, kiln: Kiln) -> List<Shelf> {
  claim result == planner.propose(kiln, db.waiting()) and is_up_to_date(db, result)
  claim load_rules.lets_none_overtake(db.waiting(), result)  // The real queue is in order.

  waiting = db.waiting()
  stacked = planner.propose(kiln, waiting)

  // So whatever is on a shelf was in the queue.
  prove every shelf in stacked {
    every piece in shelf.pieces { times_loaded(stacked, piece) > 0 }
  }

  stacked
}

const has_changed = "The load has changed since you saw it. Check the new one, and confirm again."

// The load is planned again here. What the technician saw is only compared with it.
// allow(mass-assignment): the Kiln in `seen` is only compared.
export mutation confirm(technician: Staff, edit db: State, edit tx: Tx, seen: Seen<Plan>) {
  // What's saved is what the technician saw.
  claim if succeeds { labels_its_pots(seen.value, old db, technician.id) }
  claim if succeeds {
    db.loads.row(old db.loads.size() + 1) is some(load)
      and shows(seen.value, load.kiln, load.shelves)
      and load.temperature == seen.value.temperature
  }

  // It's accepted just when the kiln is empty, and they saw the proposal as it is now.
  claim every viewer: User {
    if viewer.id == technician.id and proposal(viewer, old db) returns proposed {
      succeeds == (old db.load_in_kiln() is none and proposed == seen.value)
    }
  }

  claim if succeeds { takes_just_its_pots(old db, db, old db.loads.size() + 1) }
  claim if succeeds and records.are_sound(old db) { records.are_sound(db) }

  if db.load_in_kiln() is not none {
    fail calls.invalid("There's already a load in the kiln. Mark that unloaded first.")
  }

  kiln = db.kiln else fail calls.invalid("Measure the kiln first.")
  spec waiting = db.waiting()
  stacked = next_shelves(db, kiln)
  plan = plans.describe(db, technician.id, kiln, stacked)
    else fail calls.invalid("No pot that fits the kiln is waiting any more.")
  seen.check_unchanged(plan, message: has_changed)

  number = db.loads.size() + 1
  pieces = pieces_on(stacked)

  // These steps take the planner's claims to the rule that a load has only waiting pots, once each.
  prove every piece in pieces { times_loaded(stacked, piece) > 0 }
  prove every piece in pieces { waiting.has(piece) and includes(stacked, piece) }
  prove every piece in pieces { waiting.count_of(piece) == 1 }
  prove every it: Piece { pieces.has(it) == includes(stacked, it) }

  mark_loaded(edit db.pots, pieces, number)
  db.loads.insert(number, Load {
    kiln,
    temperature: plan.temperature,
    shelves: stacked,
    confirmed_at: tx.now,
  })
}

// The load's pots were waiting and have left the queue, and no other pot has changed.
spec fn takes_just_its_pots(before: State, after: State, number: Int) -> Bool {
  load = after.loads.row(number) else return false
  pieces = pieces_on(load.shelves)
  (every piece in pieces {
    before.waiting().has(piece)
      and pieces.count_of(piece) == 1
      and after.pots.row(piece.ticket)?.stage == :loaded(number)
  })
    and every ticket: Int {
      if before.pots.row(ticket) is some(pot) and includes(load.shelves, pot.piece(ticket)) {
        pot.stage is :waiting and after.pots.row(ticket) == Pot { ..pot, stage: :loaded(number) }
      } else {
        after.pots.row(ticket) == before.pots.row(ticket)
      }
    }
}

// This names its load, so a screen that's behind can't unload a later one.
export mutation unload(_: Staff, edit db: State, edit tx: Tx, number: Int, note: Note) {
  claim succeeds == ((old db).loads.row(number) is some(load) and load.unloading is none)
  claim if succeeds {
    db.loads.row(number)?.unloading == Unloading { at: old tx.now, note }
  }

  var load = db.loads.get(number) else fail calls.not_found("There's no such firing.")
  if load.unloading is not none {
    fail calls.invalid("Firing {number} has already been unloaded.")
  }

  load.unloading = Unloading { at: tx.now, note }
  db.loads.put(number, load)
  ready_mail.tell_makers(db, edit tx, number)
}

fn mark_loaded(edit pots: Pots, pieces: [Piece], number: Int) {
  claim every ticket: Int {
    pots.row(ticket) == marked((old pots).row(ticket), ticket, pieces, number)
  }

  for piece in pieces {
    _ = pots.update(piece.ticket, pot => { pot.stage = :loaded(number) })
  }
}

spec fn marked(row: Pot?, ticket: Int, pieces: [Piece], number: Int) -> Pot? {
  if row is some(pot) and pieces.any(piece => piece.ticket == ticket) {
    Pot { ..pot, stage: :loaded(number) }
  } else {
    row
  }
}
