// The kiln's loads.
import server/backend { User }
import ./planner
import ./plans { Plan }
import ./state { State }

// A proposal isn't saved, but worked out each time, so it's never out of date.
export query proposal(user: User, db: State) -> Plan? {
  kiln = try db.kiln
  plans.describe(db, user, kiln, planner.propose(kiln, db.waiting()))
}
