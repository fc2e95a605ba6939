// Who may see and do what. Queries and mutations get their rows from these functions, and don't
// test the user themselves.
import calls
import server/backend { User }
import ./pot { Pot, Stage }
import ./roles { Role }
import ./state { State }

// The user's pots with their tickets, oldest first.
pub fn own_pots(db: State, user: User) -> List<(Int, Pot)> {
  claim every ticket: Int {
    every pot: Pot {
      result.has((ticket, pot)) == (db.pots.row(ticket) == pot and pot.owner_id == user.id)
    }
  }

  claim every later in 0..result.size {
    every earlier in 0..later { result[earlier].0 != result[later].0 }
  }

  db.pots.all_with_key(it => it.owner, user.id).to_list()
}

// Every member may see every pot.
pub fn any_pot(db: State, ticket: Int) -> Pot? { db.pots.get(ticket) }

// A disabled member's are left out.
pub fn unfired_pots(db: State) -> List<(Int, Pot)> {
  db.pots.all_by(it => it.unfired).to_list().filter(((_, pot)) => not db.disabled.has(pot.owner_id))
}

pub fn is_owner(user_id: Str, pot: Pot) -> Bool { pot.owner_id == user_id }

pub type PotAction = change | collect | set_aside | put_back

// Returns why `user` may not do `action` to this pot, or none if they may. The queries ask this
// too, so the page offers only what the server would allow.
pub fn pot_refusal(user: User, pot: Pot, action: PotAction) -> Str? {
  claim if action is :change {
    (result is none) == (pot.owner_id == user.id and pot.stage is :waiting | :set_aside(_))
  }

  pot_rules(action, is_owner(user.id, pot), user.role >= Role.technician.rank(), pot.stage)
}

// The first row that matches wins.
table pot_rules(action: PotAction, is_own: Bool, is_technician: Bool, stage: Stage) -> Str? {
  :change    | false | _     | _                         => "You can only change your own pots."
  :change    | true  | _     | :waiting or :set_aside(_) => none
  :change    | true  | _     | :being_loaded             => "That pot is being loaded into the kiln, so it can't be changed."
  :change    | true  | _     | _                         => "That pot's load has been confirmed, so it can't be changed."
  :collect   | false | _     | _                         => "You can only collect your own pots."
  :collect   | true  | _     | _                         => none
  :set_aside | _     | false | _                         => "Only a technician can set a pot aside."
  :set_aside | _     | true  | :waiting or :being_loaded => none
  :set_aside | _     | true  | _                         => "That pot is no longer waiting."
  :put_back  | _     | false | _                         => "Ask a technician to put that pot back."
  :put_back  | _     | _     | :set_aside(_)             => none
  :put_back  | _     | _     | _                         => "That pot is no longer set aside."
}

// Returns the pot if `user` may do `action` to it. Otherwise the page shows why they may not.
pub fn pot_for(db: State, user: User, ticket: Int, action: PotAction) -> Pot {
  saved = db.pots.get(ticket) else fail calls.not_found("That pot is no longer on the list.")
  if pot_refusal(user, saved, action) is some(reason) { fail calls.forbidden(reason) }

  // Such a pot isn't listed, so only a screen that's behind offers this.
  if action is :put_back and db.disabled.has(saved.owner_id) {
    fail calls.forbidden("That pot stays set aside while its maker's account is disabled.")
  }

  saved
}
