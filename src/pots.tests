import tasks
import test_tabs { BrowserTab, css }
import server/scenarios { TestClient, anonymous, kill, start, wait }
import ../share/measures { Kiln, Kind }
import ./account { joined, signed_in }
import ./areas { what_it_takes }
import ./kiln { set_kiln, technician_with_kiln }
import ./loading { four_pots, plain_kiln }
import ./loads { Studio, confirm_held, confirm_next, seen_proposal, start_next }
import ./main { play }

with scenarios

pub fn sized(
  name: Str,
  height: Int,
  area: Int,
  temperature: Int = 1220,
  kind: Kind = :glaze,
) -> Details {
  Details { name, height, area, kind, temperature, note: "" }
}

// Returns the pot's ticket.
pub fn list_pot(
  owner: TestClient,
  name: Str,
  height: Int,
  area: Int,
  temperature: Int = 1220,
) -> Int {
  owner.send(Server.pots.add(sized(name, height, area, temperature)))
}

fn fill_in_a_jug(tab: BrowserTab) {
  tab.click("List a pot")
  tab.type("Name", "Jug")
  tab.type("Height (cm)", "18")
  tab.type("Shelf area (cm²)", "150")
  tab.type("Kind of firing", "Glaze")
  tab.type("Temperature (°C)", "1220")
}

test "a member lists a pot, gets the next ticket, and sees only their own" with test_tabs {
  play(() => {
    _ = list_pot(joined("bo"), "Bowl", 8, 200)
    tab = joined("ann").open_tab("/")
    expect tab.has_text(css(".empty"), "list it here")
    fill_in_a_jug(tab)
    tab.click("Add to the queue")
    expect tab.is_visible("Listed. Put ticket #2 with your pot.")
    expect tab.texts(css(".pot h3")) == ["Jug"]
    expect tab.texts(css(".pot :is(.measures, .firing)"))
      == ["#2 · 18 cm tall · 150 cm²", "Glaze, 1220 °C"]
  })
}

test "a ruler's measurements and a usual firing fill in the form" with test_tabs {
  play(() => {
    ann = joined("ann")
    tab = ann.open_tab("/")
    fill_in_a_jug(tab)
    tab.type("Width (cm)", "12")
    expect tab.value("Shelf area (cm²)") == "144"
    tab.type("Depth (cm)", "8.95")
    for choice in ["Jug", "Cobalt", "Bisque", "Add to the queue"] { tab.click(choice) }
    expect ann.send(Server.pots.mine())[0].details
      == Details { ..sized("Jug", 18, 108, 1000, :bisque), shape: :jug, color: :cobalt }
  })
}

test "a new form has no kind, and isn't accepted without one" with test_tabs {
  play(() => {
    tab = joined("ann").open_tab("/")
    tab.click("List a pot")
    expect tab.value("Kind of firing") == ""
    for field in ["Name", "Height (cm)", "Shelf area (cm²)"] { tab.type(field, "10") }
    tab.type("Temperature (°C)", "1220")
    tab.click("Add to the queue")
    expect tab.texts(css(".field-error")) == ["This is required."] and tab.count(css(".pot")) == 0
  })
}

test "a width that's too large doesn't save the area of its first digits" with test_tabs {
  play(() => {
    ann = joined("ann")
    tab = ann.open_tab("/")
    fill_in_a_jug(tab)
    tab.type("Width (cm)", "400")
    tab.click("Add to the queue")
    expect ann.send(Server.pots.mine()).map(own => own.details.area) == []
    expect tab.is_visible("Enter an area from 1 to 100,000 cm².")

    tab.type("Width (cm)", "8.8")
    tab.type("Depth (cm)", "25")
    expect tab.value("Shelf area (cm²)") == "220"
  })
}

type Millimeters = Int where -10 <= it <= 5000

fn in_centimeters(length: Int) -> Text {
  "{if length < 0 { "-" } else { "" }}{length.abs() / 10}.{length.abs() % 10}"
}

test "a pot's area is the least that covers its width and depth, and a shelf's the most that fits" (
  width: Millimeters,
  depth: Millimeters,
) with test_tabs {
  play(() => {
    (address, button) = each(("/", "List a pot"), ("/kiln", "Measure the kiln"))
    tab = signed_in("admin").open_tab(address)
    tab.click(button)
    tab.type("Shelf area (cm²)", "150")
    tab.type("Width (cm)", in_centimeters(width))
    tab.type("Depth (cm)", in_centimeters(depth))
    if width <= 0 or depth <= 0 {
      tab.press_in("Depth (cm)", "enter")
      expect tab.is_visible(what_it_takes) and tab.value("Shelf area (cm²)") == ""
      return
    }

    area = tab.value("Shelf area (cm²)").to_int() else panic("there's no area")
    spare = area * 100 - width * depth
    if address == "/" { expect 0 <= spare < 100 } else { expect -100 < spare <= 0 }
  })
}

test "a wrong measurement is explained, and what was typed stays" with test_tabs {
  play(() => {
    tab = joined("ann").open_tab("/")
    fill_in_a_jug(tab)
    tab.type("Height (cm)", "0")
    tab.type("Temperature (°C)", "6")
    tab.click("Add to the queue")
    expect tab.is_visible("Enter a height from 1 to 300, in whole centimeters.")
    expect tab.is_visible("Enter a temperature from 500 to 1400 °C.")
    expect tab.value("Name") == "Jug" and tab.count(css(".pot")) == 0
  })
}

test "a pot is listed once, whatever the network does, and outlasts a restart" with test_tabs {
  play(() => {
    ann = joined("ann")
    tab = ann.open_tab("/")
    fill_in_a_jug(tab)
    tab.set_network(each(:lost_request(1), :lost_reply(1), :repeat(5s)))
    tab.click("Add to the queue")
    wait(45s)
    kill()
    start([])
    expect ann.send(Server.pots.mine()).size == 1
  })
}

test "pots that are listed at the same time each get their own ticket" {
  play(() => {
    admin = signed_in("admin")
    tickets = simulate(only: [], () => tasks.map_index(3, i => list_pot(admin, "Cup {i}", 8, 60)))
    expect tickets.sorted() == [1, 2, 3]
    for own in admin.send(Server.pots.mine()) {
      expect tickets.find(own.ticket) is some(i) and own.details.name == "Cup {i}"
    }
  })
}

test "a visitor can't list a pot" {
  play(() => {
    expect list_pot(anonymous(), "Jug", 18, 150) fails e and e.kind is :signed_out
  })
}

pub fn seen_pot(owner: TestClient, ticket: Int) -> Seen<SeenPot> {
  own = owner.send(Server.pots.mine()).first_where(it => it.ticket == ticket) else panic("no pot")
  Seen.of(SeenPot { ticket, details: own.details })
}

test "a member edits a pot and removes it, and its ticket isn't used again" with test_tabs {
  play(() => {
    ann = joined("ann")
    _ = list_pot(ann, "Jug", 18, 150)
    tab = ann.open_tab("/")
    tab.click("Edit Jug #1")
    tab.type("Height (cm)", "21")
    tab.click("Save")
    expect tab.texts(css(".pot :is(.measures, .firing)"))
      == ["#1 · 21 cm tall · 150 cm²", "Glaze, 1220 °C"]

    tab.click("Remove Jug #1")
    tab.click("Keep it")
    expect tab.count(css(".pot")) == 1
    tab.click("Remove Jug #1")
    tab.click("Remove it")
    expect tab.count(css(".pot")) == 0 and list_pot(ann, "Bowl", 8, 200) == 2
  })
}

test "nobody edits or removes someone else's pot, not even an admin" {
  play(() => {
    ann = joined("ann")
    jug = seen_pot(ann, list_pot(ann, "Jug", 18, 150))
    other = if each(true, false) { joined("bo") } else { signed_in("admin") }
    change = Edit.of(jug.value.details, sized("Mine now", 1, 1))
    expect other.send(Server.pots.update(1, change)) fails e
      and e.message == "You can only change your own pots."
    expect other.send(Server.pots.remove(jug)) fails e and e.kind is :forbidden
    expect other.send(Server.pots.update(2, change)) fails e
      and e.message == "That pot is no longer on the list."
  })
}

test "a screen that's behind can't overwrite or remove a pot that has been edited" {
  play(() => {
    ann = joined("ann")
    jug = seen_pot(ann, list_pot(ann, "Jug", 18, 150))
    _ = ann.send(Server.pots.update(1, Edit.of(jug.value.details, sized("Jug", 19, 150))))
    late = Edit.of(jug.value.details, sized("Jug", 20, 150))
    expect ann.send(Server.pots.update(1, late)) fails e and e.code == "changed_elsewhere"
    expect ann.send(Server.pots.remove(jug)) fails e and e.code == "changed_elsewhere"
  })
}

fn resize(owner: TestClient, ticket: Int, height: Int, temperature: Int = 1220) {
  was = seen_pot(owner, ticket).value.details
  _ = owner.send(Server.pots.update(ticket, Edit.of(was, Details { ..was, height, temperature })))
}

test "a pot that didn't fit can't be edited to fit once a load has gone without it" with test_tabs {
  play(() => {
    Studio { tess, ann, .. } = four_pots()
    (urn, jar) = (list_pot(ann, "Urn", 50, 100), list_pot(ann, "Jar", 120, 100, 1000))
    resize(ann, jar, 12, 1000)
    confirm_next(tess)
    resize(ann, urn, 45)

    tab = ann.open_tab("/")
    tab.click("Edit Urn #5")
    tab.type("Height (cm)", "40")
    tab.click("Save")
    expect seen_pot(ann, urn).value.details.height == 45
    expect tab.screen().contains("Remove it and list it again.")

    resize(ann, jar, 12, 1220)
    expect seen_proposal(tess).value.first_ticket == 6
    set_kiln(tess, Kiln { ..plain_kiln, height: 50 })
    expect seen_proposal(tess).value.first_ticket == 5
  })
}

test "a member can have 200 pots waiting or being loaded, and lists more once some are in the kiln" {
  set_time_limit(2m)
  play(() => {
    (tess, ann) = (technician_with_kiln(), joined("ann"))
    for _ in 0..200 { _ = list_pot(ann, "Urn", 38, 400) }
    expect list_pot(ann, "Urn", 38, 400) fails e and e.message.contains("already have 200 pots")
    expect list_pot(tess, "Jug", 18, 150) == 201
    start_next(tess)
    expect list_pot(ann, "Urn", 38, 400) fails e and e.message.contains("already have 200 pots")
    confirm_held(tess)
    expect list_pot(ann, "Urn", 38, 400) == 202
  })
}

// ## Ranges

const out_of_bounds = "Enter a temperature from 500 to 1400 °C."

// For a pot at 1220: a field, what's entered in it, and why that's refused.
const bad_ends: List<(Text, Text, Text)> = [
  ("Lowest", "1221", "The lowest temperature can't be above the preferred one."),
  ("Highest", "1219", "The highest temperature can't be below the preferred one."),
  ("Lowest", "499", out_of_bounds),
  ("Highest", "1401", out_of_bounds),
]

test "a form refuses a range that's out of bounds or lacks the preferred temperature"
    with test_tabs {
  play(() => {
    ann = joined("ann")
    _ = list_pot(ann, "Jug", 18, 150)
    (end, entry, why) = each(bad_ends)
    is_new = each(true, false)
    tab = ann.open_tab("/")
    if is_new { fill_in_a_jug(tab) } else { tab.click("Edit Jug #1") }
    tab.type("{end} (°C)", entry)
    tab.click(if is_new { "Add to the queue" } else { "Save" })
    expect tab.is_visible(why)
    expect ann.send(Server.pots.mine()).map(own => own.details) == [sized("Jug", 18, 150)]
  })
}

// A Details can't hold such values, so this writes its JSON.
fn jug_json(firing: Str) -> Text {
  `{"name":"Jug","height":18,"area":150,"temperature":1220,"note":""` + firing + "}"
}

test "so does the server, if it's sent one directly, or no kind" {
  play(() => {
    ann = joined("ann")
    glaze = `,"kind":"glaze"`
    expect ann.post("/_calls/pots/add", `{"details":` + jug_json(glaze) + "}").status() == 200
    (firing, why) = each(
      bad_ends.map(((end, entry, why)) => ("{glaze},\"{end.lower_ascii()}\":{entry}", why))
        + [("", "kind")]
    )
    change = `{"was":` + jug_json(glaze) + `,"now":` + jug_json(firing) + "}"
    replies = [
      ann.post("/_calls/pots/add", `{"details":` + jug_json(firing) + "}"),
      ann.post("/_calls/pots/update", `{"ticket":1,"change":` + change + "}"),
    ]
    for reply in replies { expect reply.status() == 400 and reply.contains(why) }
    expect ann.send(Server.pots.mine()).map(own => own.details) == [sized("Jug", 18, 150)]
  })
}

test "an end can be blank, and a usual firing sets the kind and clears the range" with test_tabs {
  play(() => {
    ann = joined("ann")
    tab = ann.open_tab("/")
    fill_in_a_jug(tab)
    tab.type("Highest (°C)", "1240")
    tab.click("Add to the queue")
    expect seen_pot(ann, 1).value.details == Details { ..sized("Jug", 18, 150), highest: 1240 }

    tab.click("Edit Jug #1")
    tab.type("Lowest (°C)", each("1200", "warm"))
    tab.click("Bisque")
    expect tab.value("Lowest (°C)") == "" and tab.value("Highest (°C)") == ""
    tab.click("Save")
    expect seen_pot(ann, 1).value.details == sized("Jug", 18, 150, 1000, :bisque)

    for (button, temperature) in [("Earthenware", 1060), ("Stoneware", 1220), ("Porcelain", 1280)] {
      for choice in ["Edit Jug #1", "Bisque", button, "Save"] { tab.click(choice) }
      expect seen_pot(ann, 1).value.details == sized("Jug", 18, 150, temperature, :glaze)
    }
  })
}
