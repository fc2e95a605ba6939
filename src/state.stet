// What the server saves, and the rules that it follows. Rows are held in memory, and each change is
// synced to a log on disk before the reply is sent.
import server/members
import server/saved_state
import server/store
import ../share/measures { Kiln }
import ./pot { Pot, PotIndexes }
import ./roles { Role }
import ./shelves { Piece }

// A form shows the message that follows each `where`.
pub type UserName = Text
  where not it.is_blank() and it.char_count() <= 100, "Enter a name of up to 100 characters."

// The studio's shelves are open to all of its members, so no table here is private.
pub type State {
  // By user id. Show these to others, and not email addresses.
  pub names: store.Table<Text, UserName> = store.Table(),

  // By ticket number, so the oldest comes first.
  pub pots: store.Table<Int, Pot, store.InMemory, PotIndexes> = store.Table(),
  pub last_ticket: Int = 0,
  pub kiln: Kiln? = none,
}

pub State is store.Tables

// The queue, with the oldest first.
pub fn State.waiting(self) -> List<Piece> { @pots.all().map(row => row.value().piece(row.key())) }

pub const database = saved_state.Database<State>.new()

// Users sign in with an email address that they've shown is theirs. Their session is in a cookie.
pub const store_options: saved_state.Options = saved_state.Options {
  members: members.Options {
    token_transport: :cookie,
    names: :confirmed_emails,
    // So that an admin who leaves can be removed by another. Any admin can then demote or disable
    // the rest, so say that in your README.
    top_role: Role.admin.rank(),
  },
}

pub State is saved_state.Stored {
  keeps_members = true
  keeps_jobs = true
  staff_role = Role.technician.rank()  // The lowest rank for an export that takes `Staff`.

  // This runs after every change, whichever mutation, job or sign-up made it. If a rule is broken,
  // nothing is saved. state.tests breaks each of them on purpose.
  fn rules(before: State, after: State, edit tx: saved_state.Tx) {
    State { names, pots, last_ticket, kiln } = after
    is_technician = tx.role >= Role.technician.rank()

    only_own_name = names.all_changes(before.names, (member_id, _, _) => member_id == tx.user_id)
    tx.guard_rule("only a technician can set someone else's name", only_own_name or is_technician)

    keeps_its_place = last_ticket >= before.last_ticket
      and pots.all_changes(before.pots, (ticket, old_pot, new_pot) => {
        pot = new_pot else return true
        if old_pot is some(was) {
          pot.owner_id == was.owner_id and pot.listed_at == was.listed_at
        } else {
          before.last_ticket < ticket <= last_ticket
            and pot.owner_id == tx.user_id
            and pot.listed_at == tx.now
        }
      })

    tx.guard_rule("a pot joins the back of the queue, and keeps its owner", keeps_its_place)

    only_own_pots = pots.all_changes(before.pots, (_, old_pot, new_pot) => {
      was = old_pot else return true
      new_pot?.details == was.details or was.owner_id == tx.user_id
    })

    tx.guard_rule("only its owner can edit or remove a pot", only_own_pots)

    tx.guard_rule("only a technician measures the kiln", kiln == before.kiln or is_technician)
  }
}
