// The rules that every change has to pass. `State.rules` gives each one its name.
import server/saved_state { Tx }
import ./load { Load, Loading }
import ./load_rules
import ./pot { Pot }
import ./roles { Role }
import ./shelves { Piece, pieces_on }
import ./state { State }

fn is_technician(tx: Tx) -> Bool { tx.role >= Role.technician.rank() }

// The server records at its start that an earlier release disabled this member. Nobody asks for
// that change, and it happens once.
fn is_catching_up_on(id: Str, before: State, after: State, tx: Tx) -> Bool {
  tx.caller_id == ""
    and tx.members.get(id)?.disabled == true
    and not before.disabled.has(id)
    and after.disabled.has(id)
}

pub fn people_name_themselves(before: State, after: State, tx: Tx) -> Bool {
  is_technician(tx) or after.names.all_changes(before.names, (id, _, _) => id == tx.user_id)
}

// They can't list more, since they're signed out.
pub fn disabling_sets_pots_aside(before: State, after: State, tx: Tx) -> Bool {
  after.disabled.all_changes(before.disabled, (id, _, now) => {
    if now is none { return is_technician(tx) }
    (is_technician(tx) or is_catching_up_on(id, before, after, tx))
      and has_nothing_to_load(after, id)
  })
    and after.pots.all_changes(before.pots, (_, old_pot, new_pot) => {
      (some(was), some(pot)) = (old_pot, new_pot) else return true
      not (was.stage is :set_aside(_)
        and pot.stage is :waiting
        and after.disabled.has(pot.owner_id))
    })
}

fn has_nothing_to_load(db: State, owner_id: Str) -> Bool {
  db.pots
    .all_with_key(it => it.owner, owner_id)
    .to_list()
    .all(((_, pot)) => pot.stage is not :waiting | :being_loaded)
}

pub fn technicians_run_the_kiln(before: State, after: State, tx: Tx) -> Bool {
  is_technician(tx)
    or (after.kiln == before.kiln
      and after.loadings.all_changes(before.loadings, (_, _, _) => false)
      and after.loads.all_changes(before.loads, (_, _, _) => false))
}

pub fn pots_keep_their_place(before: State, after: State, tx: Tx) -> Bool {
  after.last_ticket >= before.last_ticket
    and after.pots.all_changes(before.pots, (ticket, old_pot, new_pot) => {
      pot = new_pot else return true
      if old_pot is some(was) {
        return pot.owner_id == was.owner_id and pot.listed_at == was.listed_at
      }

      before.last_ticket < ticket <= after.last_ticket
        and pot.owner_id == tx.user_id
        and pot.listed_at == tx.now
        and pot.stage is :waiting
    })
}

pub fn only_owners_edit(before: State, after: State, tx: Tx) -> Bool {
  after.pots.all_changes(before.pots, (_, old_pot, new_pot) => {
    was = old_pot else return true
    new_pot?.details == was.details
      or (was.owner_id == tx.user_id and was.stage is :waiting | :set_aside(_))
  })
}

pub fn no_place_is_reserved(before: State, after: State) -> Bool {
  after.pots.all_changes(before.pots, (ticket, old_pot, new_pot) => {
    (some(was), some(pot)) = (old_pot, new_pot) else return true
    not reserves_a_place(before, ticket, was, pot)
  })
}

// Whether the pot's place was kept by something that couldn't be fired, and would now go to
// something that can.
pub fn reserves_a_place(db: State, ticket: Int, was: Pot, edited: Pot) -> Bool {
  db.kiln is some(kiln)
    and not load_rules.fits_by_itself(kiln, was.piece(ticket))
    and load_rules.fits_by_itself(kiln, edited.piece(ticket))
    and db.has_fired_since(ticket, was)
}

pub fn pots_move_in_order(before: State, after: State, tx: Tx) -> Bool {
  after.pots.all_changes(before.pots, (ticket, old_pot, new_pot) => {
    (some(was), some(pot)) = (old_pot, new_pot) else return true
    match (was.stage, pot.stage) {
      (:waiting | :being_loaded, :set_aside(_)) =>
        is_technician(tx) or is_catching_up_on(pot.owner_id, before, after, tx)
      (:set_aside(_), :waiting) => is_technician(tx)
      (:waiting, :being_loaded) => is_in_new_loading(before, after, ticket, pot)
      (:being_loaded, :waiting) => is_technician(tx) and not after.is_loading()
      (:being_loaded, :loaded(number)) => is_in_load(after, number, ticket, pot)
      (:loaded(number), :collected(_)) => pot.stage == :collected(number)
        and was.owner_id == tx.user_id
        and before.loads.get(number)?.unloading is not none
      else => was.stage == pot.stage
    }
  })
}

// So no pot joins a load once it's held.
fn is_in_new_loading(before: State, after: State, ticket: Int, pot: Pot) -> Bool {
  number = before.loadings.size() + 1
  not before.loadings.has(number)
    and after.loadings.get(number) is some(loading)
    and load_rules.includes(loading.shelves, pot.piece(ticket))
}

fn is_in_load(after: State, number: Int, ticket: Int, pot: Pot) -> Bool {
  after.loads.get(number) is some(load) and load_rules.includes(load.shelves, pot.piece(ticket))
}

pub fn one_load_at_a_time(before: State, after: State) -> Bool {
  after.loads.all_changes(before.loads, (number, old_load, _) => {
    old_load is not none or (number == before.loads.size() + 1 and before.load_in_kiln() is none)
  })
}

pub fn loads_stay_on_record(before: State, after: State) -> Bool {
  after.loads.all_changes(before.loads, (_, old_load, new_load) => {
    load = new_load else return false
    was = old_load else return load.unloading is none
    was.unloading is none and load == Load { ..was, unloading: load.unloading }
  })
}

pub fn loadings_hold_still(before: State, after: State) -> Bool {
  (after.kiln == before.kiln or not (before.is_loading() or after.is_loading()))
    and after.loadings.all_changes(before.loadings, (number, old_loading, new_loading) => {
      loading = new_loading else return false
      if old_loading is some(was) {
        // Only the held load's temperature changes.
        return number == before.loadings.size()
          and before.is_loading()
          and after.is_loading()
          and loading.kiln == was.kiln
          and loading.kind == was.kind
          and loading.shelves == before.held_shelves()
      }

      number == before.loadings.size() + 1
        and not before.is_loading()
        and before.load_in_kiln() is none
    })
}

// A Loading's own type keeps it within its kiln, and at a firing that all its pots accept, and so
// does a Load's.
pub fn loadings_start_with_the_oldest(before: State, after: State) -> Bool {
  all_new_loadings(before, after, loading => {
    before.kiln == loading.kiln
      and load_rules.includes_the_oldest(loading.kiln, before.waiting(), loading.shelves)
  })
}

pub fn loadings_take_waiting_pots(before: State, after: State) -> Bool {
  all_new_loadings(before, after, loading => {
    (waiting, pieces) = (before.waiting(), pieces_on(loading.shelves))
    pieces.all(piece => {
      waiting.has(piece)
        and times_in(pieces, piece) == 1
        and after.pots.get(piece.ticket)?.stage == :being_loaded
    })
  })
}

fn all_new_loadings(before: State, after: State, passes: fn(Loading) -> Bool) -> Bool {
  after.loadings.all_changes(before.loadings, (_, old_loading, new_loading) => {
    if old_loading is none and new_loading is some(loading) { passes(loading) } else { true }
  })
}

pub fn loads_are_what_was_held(before: State, after: State) -> Bool {
  after.loads.all_changes(before.loads, (number, old_load, new_load) => {
    (none, some(load)) = (old_load, new_load) else return true
    before.kiln == load.kiln
      and load.last_ticket == before.last_ticket
      and before.loadings.get(before.loadings.size()) is some(held)
      and load.kind == held.kind
      and load.temperature == held.temperature
      and load.shelves == before.held_shelves()
      and pieces_on(load.shelves)
        .all(piece => after.pots.get(piece.ticket)?.stage == :loaded(number))
  })
}

fn times_in(pieces: [Piece], piece: Piece) -> Int {
  claim result == pieces.count_of(piece)

  var times = 0
  for other in pieces {
    if other == piece { times += 1 }
  }

  times
}
