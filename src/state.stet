// What the server saves, and the rules that it follows. Rows are held in memory, and each change is
// synced to a log on disk before the reply is sent.
import server/members
import server/saved_state
import server/store
import ../share/measures { Kiln, Kind, Temperature }
import ./load { Load, Loading }
import ./load_rules { accepts, all_accept, includes, times_loaded }
import ./plan_rules { is_up_to_date }
import ./pot { Pot, Pots }
import ./records
import ./roles { Role }
import ./rules {
  loadings_start_with_the_oldest, loadings_take_waiting_pots, loads_are_what_was_held,
  loads_stay_on_record, loadings_hold_still, one_load_at_a_time, disabling_sets_pots_aside,
  no_place_is_reserved, only_owners_edit, pots_keep_their_place, pots_move_in_order,
  people_name_themselves, technicians_run_the_kiln,
}
import ./shelves { Piece, Shelf, keep_only }

// A form shows the message that follows each `where`.
pub type UserName = Text
  where not it.is_blank() and it.char_count() <= 100, "Enter a name of up to 100 characters."

// The studio's shelves are open to all of its members, so no table here is private.
pub type State {
  // By user id. Show these to others, and not email addresses.
  pub names: store.Table<Text, UserName> = store.Table(),

  // The ids of the members who are disabled. Their accounts say so too, but a query that reads
  // those isn't told of changes, and would plan every load again every two seconds.
  pub disabled: store.Table<Text, ()> = store.Table(),

  // By ticket number, so the oldest comes first.
  pub pots: Pots = store.Table(),
  pub last_ticket: Int = 0,
  pub kiln: Kiln? = none,
  pub loads: store.Table<Int, Load> = store.Table(),  // numbered from 1

  // Numbered from 1 too, but these aren't firings, since loading may stop with nothing confirmed.
  pub loadings: store.Table<Int, Loading> = store.Table(),
}

pub State is store.Tables

// The queue. The planner and the rules that judge it both read this, so only these claims would
// notice a mistake in it.
pub fn State.waiting(self) -> List<Piece> {
  claim every piece in result {
    @pots.row(piece.ticket) is some(pot)
      and pot.stage is :waiting
      and pot.piece(piece.ticket) == piece
  }

  claim every ticket: Int {
    if @pots.row(ticket) is some(pot) and pot.stage is :waiting { result.has(pot.piece(ticket)) }
  }

  claim every later in 0..result.size {
    every earlier in 0..later { result[earlier].ticket < result[later].ticket }
  }

  @pots.all()
    .to_list()
    .filter(((_, pot)) => pot.stage is :waiting)
    .map(((ticket, pot)) => pot.piece(ticket))
}

// Returns the load's number. Loads go in one at a time, so it can only be the latest.
pub fn State.load_in_kiln(self) -> Int? {
  claim if @loads.row(@loads.size()) is some(last) and last.unloading is none {
    result == @loads.size()
  } else {
    result is none
  }

  latest = try @loads.get(@loads.size())
  if latest.unloading is none { @loads.size() } else { none }
}

pub fn State.is_loading(self) -> Bool {
  claim result == any ticket: Int { @pots.row(ticket)?.stage == :being_loaded }

  @pots.count_by(it => it.being_loaded, true) > 0
}

// The load that's being stacked, from the top down. It's empty if nothing is being loaded. The
// confirmation and the rule that judges it both read this, so only these claims would notice a
// slip.
pub fn State.held_shelves(self) -> List<Shelf> {
  spec started = @loadings.row(@loadings.size())?.shelves else []
  claim if @is_loading() {
    result.map(shelf => shelf.pieces)
      == started
        .map(shelf => shelf.pieces.filter(piece => @is_held(piece)))
        .filter(rest => not rest.is_empty())
  }

  claim every piece: Piece {
    includes(result, piece) == (@is_held(piece) and includes(started, piece))
  }

  claim every piece: Piece { times_loaded(result, piece) <= times_loaded(started, piece) }
  claim is_up_to_date(self, result)
  claim if @loadings.row(@loadings.size()) is some(loading) {
    all_accept(loading.kind, loading.temperature, result)
  }

  if not @is_loading() { return [] }
  latest = @loadings.get(@loadings.size()) else panic("a loading is never removed")
  left = keep_only(latest.shelves, piece => @is_held(piece))

  // So whatever is left was in the loading, and accepts its firing.
  prove every shelf in left {
    every piece in shelf.pieces {
      includes(left, piece) and accepts(piece, latest.kind, latest.temperature)
    }
  }

  left
}

// The latest loading's kind and temperature, whichever pots are left.
pub fn State.held_firing(self) -> (Kind, Temperature)? {
  @loadings.read(@loadings.size(), latest => (latest.kind, latest.temperature))
}

pub fn State.is_held(self, piece: Piece) -> Bool {
  @pots.get(piece.ticket) is some(pot)
    and pot.stage is :being_loaded
    and pot.piece(piece.ticket) == piece
}

// Whether any load has been confirmed since the pot was listed. Tickets tell that exactly, where
// two times may tie, or the clock may have been set back.
pub fn State.has_fired_since(self, ticket: Int, pot: Pot) -> Bool {
  latest = @loads.get(@loads.size()) else return false
  if latest.last_ticket is some(last) {
    ticket <= last
  } else {
    pot.listed_at <= latest.confirmed_at
  }
}

pub fn State.is_unloaded(self, number: Int) -> Bool { @loads.get(number)?.unloading is not none }

pub const database = saved_state.Database<State>.new()

// Users sign in with an email address that they've shown is theirs. Their session is in a cookie.
pub const store_options: saved_state.Options = saved_state.Options {
  members: members.Options {
    token_transport: :cookie,
    names: :confirmed_emails,
    // So that an admin who leaves can be removed by another. Any admin can then demote or disable
    // the rest.
    top_role: Role.admin.rank(),
  },
}

pub State is saved_state.Stored {
  keeps_members = true
  keeps_jobs = true
  staff_role = Role.technician.rank()  // The lowest rank for an export that takes `Staff`.

  // This runs after every change, whichever mutation, job or sign-up made it. If a rule is broken,
  // nothing is saved. state.tests breaks each of them on purpose.
  fn rules(before: State, after: State, edit tx: saved_state.Tx) {
    // A new field won't compile until it's listed here, as a reminder to give it a rule.
    State { names: _, disabled: _, pots: _, last_ticket: _, kiln: _, loads: _, loadings: _ } = after

    kept_names = tx.keeps_rule(
      "only a technician can set someone else's name",
      people_name_themselves(before, after, tx),
    )
    proved require kept_names

    kept_disabled = tx.keeps_rule(
      "only a technician disables a member, and that keeps their pots out of the queue",
      disabling_sets_pots_aside(before, after, tx),
    )
    proved require kept_disabled

    kept_kiln =
      tx.keeps_rule("only a technician runs the kiln", technicians_run_the_kiln(before, after, tx))
    proved require kept_kiln

    kept_places = tx.keeps_rule(
      "a pot joins the back of the queue, and keeps its owner",
      pots_keep_their_place(before, after, tx),
    )
    proved require kept_places

    kept_edits = tx.keeps_rule(
      "only its owner edits a pot, and only until it's loaded",
      only_owners_edit(before, after, tx),
    )
    proved require kept_edits

    kept_unreserved = tx.keeps_rule(
      "a pot isn't edited to fit once a load has gone without it",
      no_place_is_reserved(before, after),
    )
    proved require kept_unreserved

    kept_stages =
      tx.keeps_rule("a pot moves one stage at a time", pots_move_in_order(before, after, tx))
    proved require kept_stages

    kept_one_load =
      tx.keeps_rule("the kiln holds one load at a time", one_load_at_a_time(before, after))
    proved require kept_one_load

    kept_record =
      tx.keeps_rule("a load only changes by being unloaded", loads_stay_on_record(before, after))
    proved require kept_record

    kept_oldest = tx.keeps_rule(
      "a load has the oldest pot that fits",
      loadings_start_with_the_oldest(before, after),
    )
    proved require kept_oldest

    kept_waiting = tx.keeps_rule(
      "a load has only waiting pots, once each",
      loadings_take_waiting_pots(before, after),
    )
    proved require kept_waiting

    kept_still = tx.keeps_rule(
      "loading starts in an empty kiln, and only its temperature changes while it's held",
      loadings_hold_still(before, after),
    )
    proved require kept_still

    kept_held =
      tx.keeps_rule("only the held load is confirmed", loads_are_what_was_held(before, after))
    proved require kept_held

    // This is only proved, and never runs. The `if` leaves out the tests that break a rule on
    // purpose.
    if not tx.skips_proof {
      proved require if records.are_sound(before) { records.are_sound(after) }
    }
  }
}
