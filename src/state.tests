// These tests break each rule in `State.rules` on purpose. The mutations never do, so nothing else
// would notice if a rule were weakened or removed.
import ./kiln { small_kiln }
import ./load { Unloading }
import ./pot { Pot }
import ./pots { sized }
import ./shelves { Shelf }

fn pot_of(owner_id: Str) -> Pot {
  Pot { owner_id, listed_at: Moment.epoch(), details: sized("Mug", 10, 100) }
}

// Ann's mug has ticket 2. Ticket 1 was given out, and its pot has been removed.
fn studio() -> State {
  var sample = State { last_ticket: 2, kiln: small_kiln }
  sample.pots.insert(2, pot_of("ann"))
  sample
}

// Returns the name of the first rule that the edit breaks.
fn refusal(before: State, user_id: Str, role: Role, make_edit: fn(edit State)) -> Text? {
  var after = copy before, tx = saved_state.fake_tx(user_id, Moment.epoch(), role.rank())
  make_edit(edit after)
  saved_state.run_rules(before, after, edit tx)
  tx.broken_rule.map(rule => "{rule.text()}")
}

fn is_allowed(
  before: State,
  user_id: Str,
  role: Role = :member,
  make_edit: fn(edit State),
) -> Bool {
  refusal(before, user_id, role, make_edit) is none
}

test "only a technician can set someone else's name" {
  expect is_allowed(studio(), "ann", db => db.names.put("ann", "Ann"))
  expect not is_allowed(studio(), "bo", db => db.names.put("ann", "Ann"))
  expect is_allowed(studio(), "bo", :technician, db => db.names.put("ann", "Ann"))
}

fn list_as(edit db: State, ticket: Int, pot: Pot) {
  db.last_ticket = 3
  db.pots.put(ticket, pot)
}

test "a pot joins the back of the queue, and keeps its owner" {
  backdated = Pot { ..pot_of("ann"), listed_at: Moment.epoch() - 1h }
  expect is_allowed(studio(), "ann", db => list_as(edit db, 3, pot_of("ann")))
  expect not is_allowed(studio(), "ann", db => list_as(edit db, each(1, 4), pot_of("ann")))
  expect not is_allowed(studio(), "ann", db => list_as(edit db, each(2, 3), pot_of("bo")))
  expect not is_allowed(studio(), "ann", db => list_as(edit db, each(2, 3), backdated))
  expect not is_allowed(studio(), "ann", db => { db.last_ticket = 0 })
}

fn stretch(edit db: State, ticket: Int) {
  _ = db.pots.update(ticket, pot => { pot.details.height += 1 })
}

test "only its owner can edit or remove a pot" {
  expect is_allowed(studio(), "ann", db => stretch(edit db, 2))
  expect is_allowed(studio(), "ann", db => db.pots.remove(2))
  role = each(Role.all)
  expect not is_allowed(studio(), "bo", role, db => stretch(edit db, 2))
  expect not is_allowed(studio(), "bo", role, db => db.pots.remove(2))
}

test "only a technician measures the kiln" {
  taller = Kiln { height: 90, shelf_area: 400 }
  expect is_allowed(studio(), "tess", :technician, db => { db.kiln = taller })
  expect not is_allowed(studio(), "ann", db => { db.kiln = taller })
}

// ## Loads

// Bo's mug has ticket 3, behind Ann's.
fn two_mugs() -> State {
  var sample = studio()
  list_as(edit sample, 3, pot_of("bo"))
  sample
}

fn one_shelf(tickets: [Int]) -> List<Shelf> {
  [Shelf { height: 10, pieces: tickets.map(ticket => pot_of("ann").piece(ticket)) }]
}

// These two save a load of one shelf, without any of the mutations' checks.
fn force_start(edit db: State, number: Int, tickets: [Int], kiln: Kiln = small_kiln) {
  db.loadings.put(number, Loading {
    kiln,
    kind: :glaze,
    temperature: 1220,
    shelves: one_shelf(tickets),
  })

  for ticket in tickets { move_to(edit db, ticket, :being_loaded) }
}

fn force_load(edit db: State, number: Int, tickets: [Int], kiln: Kiln = small_kiln) {
  shelves = one_shelf(tickets)
  db.loads.put(number, Load {
    kiln,
    kind: :glaze,
    temperature: 1220,
    shelves,
    confirmed_at: Moment.epoch(),
    last_ticket: db.last_ticket,
  })

  for ticket in tickets { move_to(edit db, ticket, :loaded(number)) }
}

// The studio once it has started loading these pots.
fn holding(take db: State, tickets: [Int]) -> State {
  force_start(edit db, db.loadings.size() + 1, tickets)
  db
}

fn move_to(edit db: State, ticket: Int, stage: pot.Stage) {
  _ = db.pots.update(ticket, moved => { moved.stage = stage })
}

// Ann's mug is in the kiln, and Bo's is waiting.
fn firing() -> State {
  var sample = holding(two_mugs(), [2])
  force_load(edit sample, 1, [2])
  sample
}

fn tess_breaks(before: State, make_edit: fn(edit State)) -> Text {
  refusal(before, "tess", :technician, make_edit) else "nothing"
}

test "only a technician loads the kiln" {
  expect tess_breaks(two_mugs(), db => force_start(edit db, 1, [2, 3])) == "nothing"
  expect not is_allowed(two_mugs(), "ann", db => force_start(edit db, 1, [2, 3]))
  expect tess_breaks(holding(two_mugs(), [2, 3]), db => force_load(edit db, 1, [2, 3])) == "nothing"
  expect not is_allowed(holding(two_mugs(), [2, 3]), "ann", db => force_load(edit db, 1, [2, 3]))
}

const bigger = Kiln { ..small_kiln, height: 90 }

test "a load has the oldest pot that fits the kiln as it was measured" {
  rule = "a load has the oldest pot that fits"
  expect tess_breaks(two_mugs(), db => force_start(edit db, 1, [3])) == rule
  expect tess_breaks(two_mugs(), db => force_start(edit db, 1, [2], bigger)) == rule
}

test "a load has only waiting pots, once each, and they all leave the queue" {
  rule = "a load has only waiting pots, once each"
  expect tess_breaks(two_mugs(), db => force_start(edit db, 1, [2, each(2, 9)])) == rule
  expect tess_breaks(two_mugs(), db => {
    force_start(edit db, 1, [2, 3])
    move_to(edit db, 3, :waiting)
  }) == rule
}

test "loading starts in a free kiln, and the plan, its pots and the kiln then hold still" {
  rule = "loading starts in an empty kiln, and only its temperature changes while it's held"
  held = holding(two_mugs(), [2])
  expect tess_breaks(each(firing(), copy held), db => force_start(edit db, 2, [3])) == rule
  expect tess_breaks(held, db => force_start(edit db, 1, [2], bigger)) == rule
  expect tess_breaks(held, db => db.loadings.remove(1)) == rule
  expect tess_breaks(held, db => { db.kiln = bigger }) == rule
  expect tess_breaks(held, db => move_to(edit db, 3, :being_loaded)) != "nothing"
  expect not is_allowed(held, "ann", each(Role.all), db => stretch(edit db, 2))
  expect not is_allowed(held, "ann", db => db.pots.remove(2))
}

test "only a technician stops loading, and for all of its pots at once" {
  (one, both) = (holding(two_mugs(), [2]), holding(two_mugs(), [2, 3]))
  expect tess_breaks(one, db => move_to(edit db, 2, :waiting)) == "nothing"
  expect not is_allowed(one, "ann", db => move_to(edit db, 2, :waiting))
  expect tess_breaks(both, db => move_to(edit db, 2, :waiting)) == "a pot moves one stage at a time"
}

test "only the held load is confirmed, less the pots that have been set aside" {
  rule = "only the held load is confirmed"
  expect tess_breaks(two_mugs(), db => force_load(edit db, 1, [2, 3])) != "nothing"

  var held = holding(two_mugs(), [2, 3])
  expect tess_breaks(held, db => force_load(edit db, 1, each([2], [3], [3, 2]))) == rule
  expect tess_breaks(held, db => force_load(edit db, 1, [2, 3], bigger)) == rule
  expect tess_breaks(held, db => {
    force_load(edit db, 1, [2, 3])
    move_to(edit db, 3, :being_loaded)
  }) == rule

  expect tess_breaks(held, db => move_to(edit db, 2, :set_aside("Damp"))) == "nothing"
  expect not is_allowed(held, "ann", db => move_to(edit db, 2, :set_aside("Damp")))
  move_to(edit held, 2, each(:set_aside("Damp"), :waiting))
  expect tess_breaks(held, db => move_to(edit db, 2, :being_loaded)) != "nothing"
  expect tess_breaks(held, db => force_load(edit db, 1, [3])) == "nothing"
}

// Both mugs accept 1220 to 1260 °C, and are being loaded.
fn held_at_1240() -> State {
  var db = two_mugs()
  for ticket in [2, 3] {
    _ = db.pots.update(ticket, pot => { pot.details.highest = 1260 })
  }

  shelves = [Shelf { height: 10, pieces: db.waiting() }]
  db.loadings.put(1, Loading { kiln: small_kiln, kind: :glaze, temperature: 1240, shelves })
  for ticket in [2, 3] { move_to(edit db, ticket, :being_loaded) }
  db
}

fn force_temperature(edit db: State, number: Int, shelves: [Shelf], kiln: Kiln = small_kiln) {
  db.loadings.put(number, Loading { kiln, kind: :glaze, temperature: 1250, shelves })
}

test "only a technician changes a loading, and only its temperature" {
  rule = "loading starts in an empty kiln, and only its temperature changes while it's held"
  var db = held_at_1240()
  both = db.held_shelves()
  expect tess_breaks(db, after => force_temperature(edit after, 1, both)) == "nothing"
  expect refusal(db, each("ann", ""), :member, after => force_temperature(edit after, 1, both))
    == "only a technician runs the kiln"
  expect tess_breaks(db, after => force_temperature(edit after, 1, both, bigger)) == rule

  // A pot only leaves by being set aside.
  one = [Shelf { height: 10, pieces: [both[0].pieces[0]] }]
  expect tess_breaks(db, after => force_temperature(edit after, 1, one)) == rule
  move_to(edit db, 3, :set_aside("Damp"))
  expect tess_breaks(db, after => force_temperature(edit after, 1, one)) == "nothing"
}

test "a loading's temperature doesn't change once it has ended, or as it ends" {
  rule = "loading starts in an empty kiln, and only its temperature changes while it's held"
  var db = held_at_1240()
  both = db.held_shelves()
  expect tess_breaks(db, after => {
    force_temperature(edit after, 1, both)
    for ticket in [2, 3] { move_to(edit after, ticket, :waiting) }
  }) == rule

  // The same pots are being loaded again.
  force_temperature(edit db, 2, both)
  expect tess_breaks(db, after => force_temperature(edit after, 1, both)) == rule

  for ticket in [2, 3] { move_to(edit db, ticket, :loaded(1)) }
  expect tess_breaks(db, after => _ = after.loadings.update(2, it => { it.temperature = 1230 }))
    == rule
}

test "a load is confirmed at the temperature that it was held at, even if its pots accept another" {
  db = held_at_1240()
  shelves = db.held_shelves()
  (temperature, rule) = each((1240, "nothing"), (1220, "only the held load is confirmed"))
  expect tess_breaks(db, after => {
    after.loads.put(1, Load {
      kiln: small_kiln,
      kind: :glaze,
      temperature,
      shelves,
      confirmed_at: Moment.epoch(),
      last_ticket: 3,
    })

    for ticket in [2, 3] { move_to(edit after, ticket, :loaded(1)) }
  }) == rule
}

test "the kiln holds one load at a time, which stays as it was" {
  rule = "the kiln holds one load at a time"
  expect tess_breaks(holding(firing(), [3]), db => force_load(edit db, 2, [3])) == rule
  expect tess_breaks(holding(two_mugs(), [2]), db => force_load(edit db, 5, [2])) == rule
  expect tess_breaks(firing(), db => force_load(edit db, 1, [2, 3])) != "nothing"
  expect tess_breaks(firing(), db => db.loads.remove(1)) == "a load only changes by being unloaded"
}

test "a loaded pot can't be edited, removed or put back, and no other can join it" {
  expect not is_allowed(firing(), "ann", db => stretch(edit db, 2))
  expect not is_allowed(firing(), "ann", db => db.pots.remove(2))
  expect not is_allowed(firing(), "ann", each(Role.all), db => move_to(edit db, 2, :waiting))
  expect not is_allowed(firing(), "bo", db => move_to(edit db, 3, :loaded(each(1, 2))))
  expect not is_allowed(studio(), "bo", db => list_as(edit db, 3, Pot {
    ..pot_of("bo"),
    stage: :loaded(1),
  }))
}

fn reshape(edit db: State, ticket: Int, height: Int, area: Int) {
  _ = db.pots.update(ticket, pot => { pot.details = sized("Urn", height, area) })
}

test "a pot isn't edited to fit once a load has gone without it" {
  (height, area) = each((39, 400), (38, 401))
  var fired = firing()
  reshape(edit fired, 3, height, area)
  move_to(edit fired, 3, each(:waiting, :set_aside("Damp")))
  expect is_allowed(fired, "bo", db => reshape(edit db, 3, 60, 100))
  expect refusal(fired, "bo", each(Role.all), db => reshape(edit db, 3, 38, 400))
    == "a pot isn't edited to fit once a load has gone without it"

  // This one is listed in the same millisecond as the load was confirmed, but after it.
  fired.pots.put(4, pot_of("bo"))
  reshape(edit fired, 4, height, area)
  expect is_allowed(fired, "bo", db => reshape(edit db, 4, 38, 400))
}

test "a load that was saved without its last ticket goes by its time" {
  var fired = firing()
  _ = fired.loads.update(1, load => { load.last_ticket = none })
  expect fired.has_fired_since(3, Pot { ..pot_of("bo"), listed_at: Moment.epoch() - 1ms })
  expect not fired.has_fired_since(3, Pot { ..pot_of("bo"), listed_at: Moment.epoch() + 1ms })
}

fn force_unload(edit db: State, note: Str = "") {
  _ = db.loads.update(1, load => { load.unloading = Unloading { at: Moment.epoch(), note } })
}

// Ann's mug has been fired.
fn unloaded() -> State {
  var sample = firing()
  force_unload(edit sample)
  sample
}

test "a technician unloads the kiln once, and it then takes another load" {
  expect tess_breaks(firing(), db => force_unload(edit db)) == "nothing"
  expect not is_allowed(firing(), "ann", db => force_unload(edit db))
  expect tess_breaks(unloaded(), db => force_start(edit db, 2, [3])) == "nothing"
  expect tess_breaks(holding(unloaded(), [3]), db => force_load(edit db, 2, [3])) == "nothing"

  rule = "a load only changes by being unloaded"
  expect tess_breaks(unloaded(), db => force_unload(edit db, "Rewritten")) == rule
  expect tess_breaks(unloaded(), db => force_load(edit db, 1, [2])) == rule
}

test "only its owner collects a pot, once it's out of the kiln" {
  expect is_allowed(unloaded(), "ann", db => move_to(edit db, 2, :collected(1)))
  expect not is_allowed(unloaded(), "bo", each(Role.all), db => move_to(edit db, 2, :collected(1)))
  expect not is_allowed(unloaded(), "bo", db => move_to(edit db, 3, :collected(1)))
  expect not is_allowed(unloaded(), "ann", db => move_to(edit db, 2, :collected(2)))
  expect not is_allowed(firing(), "ann", db => move_to(edit db, 2, :collected(1)))
}

test "a technician sets a pot aside, and it stays out of loads until a technician puts it back" {
  aside = pot.Stage.set_aside("Damp")
  expect is_allowed(two_mugs(), "tess", :technician, db => move_to(edit db, 2, aside))
  expect not is_allowed(two_mugs(), each("ann", "bo"), db => move_to(edit db, 2, aside))
  expect tess_breaks(firing(), db => move_to(edit db, 2, aside)) != "nothing"

  var held = two_mugs()
  move_to(edit held, 2, aside)
  expect tess_breaks(held, db => force_start(edit db, 1, [3])) == "nothing"
  expect tess_breaks(held, db => force_start(edit db, 1, [2, 3])) != "nothing"
  expect tess_breaks(held, db => move_to(edit db, 2, :waiting)) == "nothing"
  stage = each(pot.Stage.waiting, :set_aside("Fine"), :being_loaded, :loaded(1), :collected(1))
  expect not is_allowed(held, each("ann", "bo"), db => move_to(edit db, 2, stage))
}

test "only a technician disables a member, and that keeps their pots out of the queue" {
  rule = "only a technician disables a member, and that keeps their pots out of the queue"
  var db = each(two_mugs(), holding(two_mugs(), [2]))
  expect tess_breaks(db, after => after.disabled.put("ann", ())) == rule

  move_to(edit db, 2, :set_aside("Damp"))
  expect tess_breaks(db, after => after.disabled.put("ann", ())) == "nothing"
  expect not is_allowed(db, "bo", after => after.disabled.put("ann", ()))

  db.disabled.put("ann", ())
  expect tess_breaks(db, after => move_to(edit after, 2, :waiting)) == rule
  expect not is_allowed(db, "ann", after => after.disabled.remove("ann"))
}

// The empty id is for a change that has no caller.
test "a disabled member's pot is still only set aside by a technician" {
  var db = each(two_mugs(), holding(two_mugs(), [2]))
  db.disabled.put("ann", ())
  expect refusal(
    db,
    each("ann", "bo", ""),
    :member,
    after => move_to(edit after, 2, :set_aside("Damp")),
  ) == "a pot moves one stage at a time"
  expect tess_breaks(db, after => move_to(edit after, 2, :set_aside("Damp"))) == "nothing"
}
