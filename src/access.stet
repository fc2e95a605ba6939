// Who may see and do what. Queries and mutations get their rows from these functions, and don't
// test the user themselves.
import server/backend { User }
import ./pot { Pot }
import ./state { State }

// The user's pots with their tickets, oldest first.
pub fn own_pots(db: State, user: User) -> List<(Int, Pot)> {
  db.pots.all_with_key(it => it.owner, user.id).to_list()
}
