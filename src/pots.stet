// What a member does with their own pots.
import server/backend { Tx, User }
import ./access
import ./pot { Details, Pot }
import ./state { State }

pub data OwnPot { key ticket: Int, details: Details, listed_at: Moment }

export query mine(user: User, db: State) -> List<OwnPot> {
  access.own_pots(db, user)
    .map(((ticket, saved)) => OwnPot { ticket, details: saved.details, listed_at: saved.listed_at })
}

// Returns the pot's ticket number.
export mutation add(user: User, edit db: State, edit tx: Tx, details: Details) -> Int {
  db.last_ticket += 1
  db.pots.insert(db.last_ticket, Pot { owner_id: user.id, listed_at: tx.now, details })
  db.last_ticket
}
