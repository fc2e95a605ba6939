// What a member does with their own pots.
import calls { Edit, Seen }
import server/backend { Tx, User }
import ../share/limits { area_limit, height_limit, would_not_fit }
import ../share/measures { Kiln, Temperature }
import ./access
import ./load_rules { fits_by_itself }
import ./planner
import ./pot { Details, Pot }
import ./rules { reserves_a_place }
import ./shelves { Piece }
import ./state { State }
import ./whereabouts { Whereabouts }

// What a person saw of a pot when they decided something about it.
pub data SeenPot { ticket: Int, details: Details }

pub data OwnPot {
  key ticket: Int,
  details: Details,
  listed_at: Moment,
  place: Whereabouts,
  load_temperature: Temperature?,
  may_change: Bool,
  may_put_back: Bool,
}

export query mine(user: User, db: State) -> List<OwnPot> {
  claim if succeeds {
    every own in result {
      db.pots.row(own.ticket) is some(saved)
        and saved.owner_id == user.id
        and own.details == saved.details
        and own.load_temperature == whereabouts.load_temperature(db, saved)
    }
  }

  (turns, held) = (whereabouts.turns(db), db.held_shelves())
  access.own_pots(db, user).map(((ticket, saved)) => OwnPot {
    ticket,
    details: saved.details,
    listed_at: saved.listed_at,
    place: whereabouts.locate(db, turns, held, ticket, saved),
    load_temperature: whereabouts.load_temperature(db, saved),
    may_change: access.pot_refusal(user, saved, :change) is none,
    may_put_back: access.pot_refusal(user, saved, :put_back) is none,
  })
}

// Planning slows down when thousands of tiny pots fit one load, so one account mustn't list that
// many.
const most_unfired = 200

// Returns the pot's ticket number.
export mutation add(user: User, edit db: State, edit tx: Tx, details: Details) -> Int {
  spec own = access.own_pots(old db, user)
  claim succeeds
    == (own.count(((_, pot)) => pot.stage is :waiting | :set_aside(_) | :being_loaded) < 200)
  claim if succeeds {
    db.pots.row(result) == Pot { owner_id: user.id, listed_at: tx.now, details, stage: :waiting }
      and db.pots.differs_only_at(old db.pots, result)
  }

  if access.own_pots(db, user).count(((_, saved)) => saved.stage.is_unfired()) >= most_unfired {
    fail calls.invalid(
      "You already have {most_unfired} pots waiting. List more once some are fired."
    )
  }

  db.last_ticket += 1
  db.pots.insert(db.last_ticket, Pot { owner_id: user.id, listed_at: tx.now, details })
  db.last_ticket
}

spec fn may_change(db: State, user: User, ticket: Int, seen: Details) -> Bool {
  db.pots.row(ticket) is some(saved)
    and saved.owner_id == user.id
    and saved.stage is :waiting | :set_aside(_)
    and saved.details == seen
}

fn fits(db: State, piece: Piece) -> Bool {
  db.kiln is some(kiln) and planner.misfit(kiln, piece) is none
}

spec fn stops_fitting(db: State, ticket: Int, was: Pot, edited: Pot) -> Bool {
  db.kiln is some(kiln)
    and fits_by_itself(kiln, was.piece(ticket))
    and not fits_by_itself(kiln, edited.piece(ticket))
}

fn limits_exceeded(kiln: Kiln, details: Details) -> Text {
  var exceeded = List<Text>()
  if details.height > kiln.tallest_pot() { exceeded.push(height_limit(kiln.tallest_pot())) }
  if details.area > kiln.shelf_area { exceeded.push(area_limit(kiln.shelf_area)) }
  exceeded.join(" ")
}

// An edited pot keeps its place in the queue. The page says `must_still_fit` until it has asked the
// maker. That's judged here, since the kiln may have been measured since the page last heard.
export mutation update(
  user: User,
  edit db: State,
  ticket: Int,
  change: Edit<Details>,
  must_still_fit: Bool = false,
) -> Details {
  claim db.pots.differs_only_at(old db.pots, ticket)
  claim if succeeds {
    (old db).pots.row(ticket) is some(was) and db.pots.row(ticket) == Pot { ..was, details: result }
  }

  claim every was: Details {
    every now: Details {
      if change == Edit.of(was, now) and may_change(old db, user, ticket, was) {
        (old db).pots.row(ticket) is some(pot)
          and fails
            == (reserves_a_place(old db, ticket, pot, Pot { ..pot, details: now })
              or (must_still_fit
                and stops_fitting(old db, ticket, pot, Pot { ..pot, details: now })))
          and if succeeds { result == now }
      }
    }
  }

  // Whatever is sent with `must_still_fit`, a pot that fitted the kiln still does.
  claim if must_still_fit and (old db).pots.row(ticket) is some(was) {
    db.pots.row(ticket) is some(pot) and not stops_fitting(db, ticket, was, pot)
  }

  // An edit from a screen that's behind never overwrites a newer one.
  claim every was: Details {
    every now: Details {
      if change == Edit.of(was, now) and (old db).pots.row(ticket)?.details != was {
        db.pots.row(ticket) == (old db).pots.row(ticket)
      }
    }
  }

  saved = access.pot_for(db, user, ticket, :change)
  details = change.over(saved.details)
  edited = Pot { ..saved, details }
  if not fits(db, saved.piece(ticket))
      and fits(db, edited.piece(ticket))
      and db.has_fired_since(ticket, saved) {
    fail calls.invalid(
      "A load has been confirmed since you listed this pot, so it can't be edited to fit the kiln. Remove it and list it again."
    )
  }

  if must_still_fit
      and db.kiln is some(kiln)
      and fits(db, saved.piece(ticket))
      and not fits(db, edited.piece(ticket)) {
    fail calls.invalid(limits_exceeded(kiln, details)).with_code(would_not_fit)
  }

  db.pots.put(ticket, edited)
  details
}

export mutation remove(user: User, edit db: State, seen: Seen<SeenPot>) {
  claim succeeds == may_change(old db, user, seen.value.ticket, seen.value.details)
  claim db.pots.differs_only_at(old db.pots, seen.value.ticket)
  claim if succeeds { db.pots.row(seen.value.ticket) is none }

  ticket = seen.value.ticket
  saved = access.pot_for(db, user, ticket, :change)
  seen.check_unchanged(SeenPot { ticket, details: saved.details })
  db.pots.remove(ticket)
}

export mutation collect(user: User, edit db: State, ticket: Int) {
  claim succeeds
    == ((old db).pots.row(ticket) is some(saved)
      and saved.owner_id == user.id
      and match saved.stage {
        :loaded(number) => (old db).loads.row(number)?.unloading is not none
        :collected(_) => true
        else => false
      })

  claim db.pots.differs_only_at(old db.pots, ticket)
  claim if succeeds { db.pots.row(ticket)?.stage is some(:collected(_)) }

  saved = access.pot_for(db, user, ticket, :collect)
  match saved.stage {
    :loaded(number) if db.is_unloaded(number) =>
      db.pots.put(ticket, Pot { ..saved, stage: :collected(number) })
    :collected(_) => return
    else => fail calls.invalid("That pot hasn't come out of the kiln yet.")
  }
}
