// Proposing a load, holding it while it's stacked, confirming it and unloading it.
import calls { Edit, Seen }
import server/backend { Staff, Tx, User }
import ../share/measures { Kiln, Temperature }
import ../share/names { isolated }
import ./load { Load, Loading, Unloading }
import ./load_rules { includes, is_the_firing_for, times_loaded }
import ./plan_rules { is_up_to_date, labels_its_pots, shows }
import ./planner
import ./plans { Plan }
import ./pot { Note, Pot, Stage, move_all }
import ./ready_mail
import ./records
import ./shelves { Piece, Shelf, pieces_on, tickets_of }
import ./state { State }

// A proposal isn't saved, but worked out each time, so it's never out of date.
export query proposal(user: User, db: State) -> Plan? {
  claim succeeds
    and (result is not none)
      == (db.kiln is some(kiln)
        and db.waiting().any(piece => load_rules.fits_by_itself(kiln, piece)))
  claim if succeeds and result is some(plan) {
    db.kiln is some(kiln)
      and shows(plan, kiln, planner.propose(kiln, db.waiting()))
      and is_the_firing_for(planner.propose(kiln, db.waiting()), plan.kind, plan.temperature)
      and labels_its_pots(plan, db, user.id)
  }

  // No pot is proposed for a firing that its maker didn't ask for.
  claim if succeeds and result is some(plan) {
    every shelf in plan.shelves {
      every shown in shelf.pots { records.suits(shown.details, plan.kind, plan.temperature) }
    }
  }

  kiln = try db.kiln
  describe_next(db, user.id, kiln, next_shelves(db, kiln))
}

fn describe_next(db: State, viewer_id: Str, kiln: Kiln, stacked: [Shelf]) -> Plan? {
  proved require load_rules.can_share_a_firing(stacked)

  (kind, temperature) = try planner.firing_for(stacked)
  plans.describe(db, viewer_id, kiln, kind, temperature, stacked)
}

fn next_shelves(db: State, kiln: Kiln) -> List<Shelf> {
  claim result == planner.propose(kiln, db.waiting()) and is_up_to_date(db, result)
  claim load_rules.lets_none_overtake(db.waiting(), result)  // The real queue is in order.

  waiting = db.waiting()
  stacked = planner.propose(kiln, waiting)

  // So whatever is on a shelf was in the queue.
  prove every shelf in stacked {
    every piece in shelf.pieces { times_loaded(stacked, piece) > 0 }
  }

  stacked
}

// The number tells this from the same plan, if loading has stopped and started again.
pub data HeldLoad { number: Int, plan: Plan }

pub data Upcoming { held: HeldLoad?, proposal: Plan? }

// These are sent together, so that a pot which moves between them is never in both or in neither.
export query upcoming(user: User, db: State) -> Upcoming {
  claim if succeeds {
    result.held == held_load(db, user.id) and result.proposal == proposal(user, db)
  }

  Upcoming { held: held_load(db, user.id), proposal: proposal(user, db) }
}

fn held_load(db: State, viewer_id: Str) -> HeldLoad? {
  claim if records.are_sound(db) { (result is not none) == db.is_loading() }
  claim if result is some(held) {
    db.kiln is some(kiln)
      and held.number == db.loadings.size()
      and db.loadings.row(held.number) is some(started)
      and held.plan.kind == started.kind
      and held.plan.temperature == started.temperature
      and shows(held.plan, kiln, db.held_shelves())
      and labels_its_pots(held.plan, db, viewer_id)
  }

  (kind, temperature) = try db.held_firing()
  plan = try plans.describe(db, viewer_id, try db.kiln, kind, temperature, db.held_shelves())
  HeldLoad { number: db.loadings.size(), plan }
}

const has_changed = "The load has changed since you saw it. Check the new one, and try again."

// The load is planned again here. What the technician saw is only compared with it.
// allow(mass-assignment): the Kiln in `seen` is only compared.
export mutation start_loading(technician: Staff, edit db: State, seen: Seen<Plan>) {
  // What's held is what the technician saw.
  claim if succeeds { labels_its_pots(seen.value, old db, technician.id) }
  claim if succeeds {
    db.loadings.row(old db.loadings.size() + 1) is some(loading)
      and shows(seen.value, loading.kiln, loading.shelves)
      and loading.kind == seen.value.kind
      and loading.temperature == seen.value.temperature
      and moves_just(old db, db, loading.shelves, :waiting, :being_loaded)
  }

  // It's accepted just when the kiln is free, and they saw the proposal as it is now.
  claim every viewer: User {
    if viewer.id == technician.id and proposal(viewer, old db) returns proposed {
      succeeds
        == (old db.load_in_kiln() is none and not old db.is_loading() and proposed == seen.value)
    }
  }

  if db.load_in_kiln() is not none {
    fail calls.invalid("There's already a load in the kiln. Mark that unloaded first.")
  }

  if db.is_loading() { fail calls.invalid("The kiln is already being loaded.") }
  kiln = db.kiln else fail calls.invalid("Measure the kiln first.")
  spec waiting = db.waiting()
  stacked = next_shelves(db, kiln)
  plan = describe_next(db, technician.id, kiln, stacked)
    else fail calls.invalid("No pot that fits the kiln is waiting any more.")
  seen.check_unchanged(plan, message: has_changed)

  pieces = pieces_on(stacked)

  // These steps take the planner's claims to the rule that a load has only waiting pots, once each.
  prove every piece in pieces { times_loaded(stacked, piece) > 0 }
  prove every piece in pieces { waiting.has(piece) and includes(stacked, piece) }
  prove every piece in pieces { waiting.count_of(piece) == 1 }
  prove every it: Piece { pieces.has(it) == includes(stacked, it) }

  move_all(edit db.pots, tickets_of(pieces), :being_loaded)
  db.loadings.insert(db.loadings.size() + 1, Loading {
    kiln,
    kind: plan.kind,
    temperature: plan.temperature,
    shelves: stacked,
  })
}

// This names its loading, so a screen that's behind can't stop a later one. The pots keep their
// tickets, and so get their old places back.
export mutation stop_loading(_: Staff, edit db: State, number: Int) {
  claim succeeds == (old db.is_loading() and number == old db.loadings.size())
  claim if succeeds {
    every ticket: Int {
      if (old db).pots.row(ticket) is some(pot) and pot.stage is :being_loaded {
        db.pots.row(ticket) == Pot { ..pot, stage: :waiting }
      } else {
        db.pots.row(ticket) == (old db).pots.row(ticket)
      }
    }
  }

  claim identical(db.loads, old db.loads)

  check_is_held(db, number)
  tickets = db.pots.all_with_key(it => it.being_loaded, true).keys()
  move_all(edit db.pots, tickets, :waiting)
}

fn check_is_held(db: State, number: Int) {
  if not db.is_loading() or number != db.loadings.size() {
    fail calls.invalid("That load is no longer being loaded.")
  }
}

const temperature_has_changed =
  "The load's temperature has changed since you saw it. Check the new one, and try again."

// This names its loading too. Only the pots that are still being loaded have to accept the change.
export mutation change_temperature(
  _: Staff,
  edit db: State,
  number: Int,
  change: Edit<Temperature>,
) -> Temperature {
  // It's accepted just when they saw the held load's temperature, and its pots accept the new one.
  claim every was: Temperature {
    every now: Temperature {
      if change == Edit.of(was, now) {
        succeeds
            == (old db.is_loading()
              and number == old db.loadings.size()
              and (old db).loadings.row(number) is some(held)
              and held.temperature == was
              and load_rules.all_accept(held.kind, now, old db.held_shelves()))
          and if succeeds { result == now }
      }
    }
  }

  // The held load has the new temperature, and nothing else changes.
  claim if succeeds {
    (old db).held_firing() is some((kind, _))
      and db.held_firing() == some((kind, result))
      and db.held_shelves() == old db.held_shelves()
  }

  claim identical(db, State { ..old db, loadings: db.loadings })
  claim if fails { identical(db.loadings, old db.loadings) }

  // No pot is left in the kiln for a temperature that its maker didn't allow.
  claim if succeeds and records.are_sound(old db) {
    every ticket: Int {
      if db.pots.row(ticket) is some(pot) and pot.stage is :being_loaded {
        records.suits(pot.details, pot.details.kind, result)
      }
    }
  }

  check_is_held(db, number)
  Loading { kiln, kind, temperature: was, .. } =
    db.loadings.get(number) else panic("a loading is never removed")
  temperature = change.over(was, message: temperature_has_changed)

  stacked = db.held_shelves()
  pieces = pieces_on(stacked)
  prove every it: Piece { pieces.has(it) == includes(stacked, it) }
  prove every shelf in stacked {
    every piece in shelf.pieces { includes(stacked, piece) and pieces.has(piece) }
  }

  if pieces.first_where(it => temperature < it.lowest or temperature > it.highest) is some(piece) {
    fail calls.invalid(why_not_at(db, piece, temperature))
  }

  prove if records.are_sound(db) {
    every ticket: Int {
      if db.pots.row(ticket) is some(pot) and pot.stage is :being_loaded {
        includes(stacked, pot.piece(ticket))
      }
    }
  }

  db.loadings.put(number, Loading { kiln, kind, temperature, shelves: stacked })
  temperature
}

fn why_not_at(db: State, piece: Piece, temperature: Temperature) -> Text {
  pot = db.pots.get(piece.ticket) else panic("a load's pots are never removed")
  range = if piece.lowest == piece.highest {
    "{piece.lowest}"
  } else {
    "{piece.lowest}–{piece.highest}"
  }

  "#{piece.ticket} {isolated(pot.details.name)} can't be fired at {temperature} °C. It only accepts {range} °C."
}

// allow(mass-assignment): the Kiln in `seen` is only compared.
export mutation confirm(technician: Staff, edit db: State, edit tx: Tx, seen: Seen<HeldLoad>) {
  // What's saved is what the technician saw.
  claim if succeeds { labels_its_pots(seen.value.plan, old db, technician.id) }
  claim if succeeds {
    db.loads.row(old db.loads.size() + 1) is some(load)
      and shows(seen.value.plan, load.kiln, load.shelves)
      and load.kind == seen.value.plan.kind
      and load.temperature == seen.value.plan.temperature
      and moves_just(old db, db, load.shelves, :being_loaded, :loaded(old db.loads.size() + 1))
  }

  // It's accepted just when the kiln is empty, and they saw the held load as it is now.
  claim if held_load(old db, technician.id) returns shown {
    succeeds == (old db.load_in_kiln() is none and shown == seen.value)
  }

  claim if succeeds and records.are_sound(old db) { records.are_sound(db) }

  // It counts for every pot that's listed by now, and for no later one, whatever the clock says.
  claim if succeeds {
    every ticket: Int {
      every pot: Pot {
        db.has_fired_since(ticket, pot) == (ticket <= old db.last_ticket)
      }
    }
  }

  if db.load_in_kiln() is not none {
    fail calls.invalid("There's already a load in the kiln. Mark that unloaded first.")
  }

  current = held_load(db, technician.id)
    else fail calls.invalid("Nothing is being loaded. Start loading first.")
  seen.check_unchanged(current, message: has_changed)

  (number, stacked) = (db.loads.size() + 1, db.held_shelves())
  pieces = pieces_on(stacked)
  prove every it: Piece { pieces.has(it) == includes(stacked, it) }

  move_all(edit db.pots, tickets_of(pieces), :loaded(number))
  db.loads.insert(number, Load {
    kiln: current.plan.kiln,
    kind: current.plan.kind,
    temperature: current.plan.temperature,
    shelves: stacked,
    confirmed_at: tx.now,
    last_ticket: db.last_ticket,
  })
}

// The shelves' pots have gone from one stage to the other, and no other pot has changed.
spec fn moves_just(before: State, after: State, stacked: [Shelf], from: Stage, to: Stage) -> Bool {
  (every piece in pieces_on(stacked) {
    before.pots.row(piece.ticket) is some(pot) and pot.piece(piece.ticket) == piece
  })
    and every ticket: Int {
      if before.pots.row(ticket) is some(pot) and includes(stacked, pot.piece(ticket)) {
        pot.stage == from and after.pots.row(ticket) == Pot { ..pot, stage: to }
      } else {
        after.pots.row(ticket) == before.pots.row(ticket)
      }
    }
}

// This names its load, so a screen that's behind can't unload a later one.
export mutation unload(_: Staff, edit db: State, edit tx: Tx, number: Int, note: Note) {
  claim succeeds == ((old db).loads.row(number) is some(load) and load.unloading is none)
  claim if succeeds {
    db.loads.row(number)?.unloading == Unloading { at: old tx.now, note }
  }

  var load = db.loads.get(number) else fail calls.not_found("There's no such firing.")
  if load.unloading is not none {
    fail calls.invalid("Firing {number} has already been unloaded.")
  }

  load.unloading = Unloading { at: tx.now, note }
  db.loads.put(number, load)
  ready_mail.tell_makers(db, edit tx, number)
}
