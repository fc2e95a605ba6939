// These tests break each rule in `State.rules` on purpose. The mutations never do, so nothing else
// would notice if a rule were weakened or removed.
import ./pots { sized }

fn pot_of(owner_id: Str) -> Pot {
  Pot { owner_id, listed_at: Moment.epoch(), details: sized("Mug", 10, 100) }
}

// Ann's mug has ticket 2. Ticket 1 was given out, and its pot has been removed.
fn studio() -> State {
  var sample = State { last_ticket: 2 }
  sample.pots.insert(2, pot_of("ann"))
  sample
}

fn is_allowed(
  before: State,
  user_id: Str,
  role: Role = :member,
  make_edit: fn(edit State),
) -> Bool {
  var after = copy before, tx = saved_state.fake_tx(user_id, Moment.epoch(), role.rank())
  make_edit(edit after)
  saved_state.run_rules(before, after, edit tx)
  tx.broken_rule is none
}

test "only a technician can set someone else's name" {
  expect is_allowed(studio(), "ann", db => db.names.put("ann", "Ann"))
  expect not is_allowed(studio(), "bo", db => db.names.put("ann", "Ann"))
  expect is_allowed(studio(), "bo", :technician, db => db.names.put("ann", "Ann"))
}

fn list_as(edit db: State, ticket: Int, pot: Pot) {
  db.last_ticket = 3
  db.pots.put(ticket, pot)
}

test "a pot joins the back of the queue, and keeps its owner" {
  backdated = Pot { ..pot_of("ann"), listed_at: Moment.epoch() - 1h }
  expect is_allowed(studio(), "ann", db => list_as(edit db, 3, pot_of("ann")))
  expect not is_allowed(studio(), "ann", db => list_as(edit db, each(1, 4), pot_of("ann")))
  expect not is_allowed(studio(), "ann", db => list_as(edit db, each(2, 3), pot_of("bo")))
  expect not is_allowed(studio(), "ann", db => list_as(edit db, each(2, 3), backdated))
  expect not is_allowed(studio(), "ann", db => { db.last_ticket = 0 })
}

fn stretch(edit db: State, ticket: Int) {
  _ = db.pots.update(ticket, pot => { pot.details.height += 1 })
}

test "only its owner can edit or remove a pot" {
  expect is_allowed(studio(), "ann", db => stretch(edit db, 2))
  expect is_allowed(studio(), "ann", db => db.pots.remove(2))
  role = each(Role.all)
  expect not is_allowed(studio(), "bo", role, db => stretch(edit db, 2))
  expect not is_allowed(studio(), "bo", role, db => db.pots.remove(2))
}

test "only a technician measures the kiln" {
  taller = Kiln { height: 90, shelf_area: 400 }
  expect is_allowed(studio(), "tess", :technician, db => { db.kiln = taller })
  expect not is_allowed(studio(), "ann", db => { db.kiln = taller })
}
