// The kiln's dimensions.
import calls { Edit }
import server/backend { Staff, User }
import ../share/measures { Kiln }
import ./state { State }

// This is none until a technician has measured the kiln.
export query dimensions(_: User, db: State) -> Kiln? { db.kiln }

// allow(mass-assignment): a technician sets every one of the dimensions.
export mutation measure(_: Staff, edit db: State, change: Edit<Kiln?>) -> Kiln? {
  if db.is_loading() {
    fail calls.invalid("The kiln is being loaded, so it can't be measured.")
  }

  kiln = change.over(db.kiln) else fail calls.invalid("Enter the kiln's dimensions.")
  db.kiln = kiln
  kiln
}
