// Every pot that isn't in a confirmed load, and setting one aside.
import calls { Seen }
import server/backend { User }
import ./access
import ./account
import ./pot { Details, Pot, Reason, Stage }
import ./pots { SeenPot }
import ./roles { Role }
import ./state { State }
import ./whereabouts { Whereabouts }

pub data ListedPot {
  ticket: Int,
  details: Details,
  maker: Text,
  listed_at: Moment,
  place: Whereabouts,
  may_set_aside: Bool,
  may_put_back: Bool,
}

export query everything(user: User, db: State) -> List<ListedPot> {
  (turns, held) = (whereabouts.turns(db), db.held_shelves())
  access.unfired_pots(db).map(((ticket, saved)) => ListedPot {
    ticket,
    details: saved.details,
    maker: account.name_of(db, saved.owner_id),
    listed_at: saved.listed_at,
    place: whereabouts.locate(db, turns, held, ticket, saved),
    may_set_aside: access.pot_refusal(user, saved, :set_aside) is none,
    may_put_back: access.pot_refusal(user, saved, :put_back) is none,
  })
}

spec fn only_moves(before: State, after: State, ticket: Int, stage: Stage) -> Bool {
  before.pots.row(ticket) is some(was) and after.pots.row(ticket) == Pot { ..was, stage }
}

// This is for a pot that's damp, cracked or missing, which would otherwise hold up every load.
export mutation set_aside(user: User, edit db: State, seen: Seen<SeenPot>, reason: Reason) {
  claim succeeds
    == (user.role >= Role.technician.rank()
      and (old db).pots.row(seen.value.ticket) is some(saved)
      and saved.stage is :waiting | :being_loaded
      and saved.details == seen.value.details)
  claim db.pots.differs_only_at(old db.pots, seen.value.ticket)
  claim if succeeds {
    only_moves(old db, db, seen.value.ticket, :set_aside(reason))
  }

  ticket = seen.value.ticket
  saved = access.pot_for(db, user, ticket, :set_aside)
  seen.check_unchanged(SeenPot { ticket, details: saved.details })
  db.pots.put(ticket, Pot { ..saved, stage: :set_aside(reason) })
}

// Why a person saw that a pot was set aside.
pub data SeenAside { ticket: Int, reason: Text }

const has_a_new_reason =
  "That pot has been set aside again since you saw it. Read why, and try again."

// It keeps its ticket, and so gets its old place back.
export mutation put_back(user: User, edit db: State, seen: Seen<SeenAside>) {
  claim succeeds
    == ((old db).pots.row(seen.value.ticket) is some(saved)
      and saved.stage is :set_aside(reason)
      and reason == seen.value.reason
      and not (old db).disabled.has(saved.owner_id)
      and user.role >= Role.technician.rank())
  claim db.pots.differs_only_at(old db.pots, seen.value.ticket)
  claim if succeeds { only_moves(old db, db, seen.value.ticket, :waiting) }

  ticket = seen.value.ticket
  saved = access.pot_for(db, user, ticket, :put_back)
  :set_aside(reason) = saved.stage else panic("only a pot that's set aside may be put back")
  seen.check_unchanged(SeenAside { ticket, reason }, message: has_a_new_reason)
  db.pots.put(ticket, Pot { ..saved, stage: :waiting })
}
