// The question that comes before an edit stops a pot from fitting the kiln.
import calls { Edit }
import test_tabs { BrowserTab, css }
import server/scenarios { TestClient, wait }
import ../share/measures { Kiln }
import ./account { joined, signed_in }
import ./kiln { set_kiln }
import ./loading { plain_kiln }
import ./loads { fire_next }
import ./main { play }
import ./people { invited }
import ./pots { list_pot, seen_pot, sized }
import ./shelf_list

with scenarios

const warning =
  "This pot can't be edited to fit again once any load has been confirmed since it was listed."

// What the question says, if one is open.
fn question(tab: BrowserTab) -> Text? { tab.texts(css("[role=alertdialog] p")).first() }

fn edit_mug(tab: BrowserTab, ticket: Int, field: Str, typed: Str) {
  tab.click("Edit Mug #{ticket}")
  tab.type(field, typed)
  tab.click("Save")
}

// Returns Ann, whose Mug is #2.
fn after_a_firing() -> TestClient {
  ((tess, _), ann) = (invited("tess", :technician), joined("ann"))
  set_kiln(tess, plain_kiln)
  _ = ann.send(Server.pots.add(sized("Jug", 10, 100, 1000, :bisque)))
  _ = list_pot(ann, "Mug", 10, 100)
  fire_next(tess)
  ann
}

test "an edit that stops a pot from fitting asks, and declining keeps the pot and the form"
    with test_tabs {
  play(() => {
    ann = after_a_firing()
    tab = ann.open_tab("/")
    edit_mug(tab, 2, "Height (cm)", "100")
    expect question(tab) == "The kiln takes pots of up to 40 cm. {warning}"
    if each(true, false) { tab.click("Keep editing") } else { tab.press("escape") }
    mug = ann.send(Server.pots.mine())[1]
    expect mug.details.height == 10 and mug.place == :due(1)
    expect tab.value("Height (cm)") == "100" and tab.count(css(".form-error")) == 0

    tab.type("Height (cm)", "40")
    tab.click("Save")
    edit_mug(tab, 2, "Shelf area (cm²)", "400")
    expect seen_pot(ann, 2).value.details == sized("Mug", 40, 400)
    edit_mug(tab, 2, "Shelf area (cm²)", "401")
    expect question(tab) == "A kiln shelf has 400 cm². {warning}"
  })
}

test "accepting saves it, and neither a later edit nor listing a pot asks" with test_tabs {
  play(() => {
    ann = after_a_firing()
    tab = ann.open_tab("/")
    edit_mug(tab, 2, "Height (cm)", "100")
    tab.click("Save anyway")
    expect tab.is_visible("Too tall") and tab.count(css("dialog")) == 0

    edit_mug(tab, 2, "Height (cm)", "90")
    edit_mug(tab, 2, "Height (cm)", "10")
    expect tab.has_text(css("form"), "Remove it and list it again.") and question(tab) is none
    tab.click("Cancel")

    tab.click("Fire again: Jug #1")
    tab.type("Height (cm)", "100")
    tab.click("Stoneware")
    tab.click("Add to the queue")
    expect ann.send(Server.pots.mine()).map(own => own.details.height) == [10, 90, 100]
  })
}

test "a pot that's set aside asks too, before any load, and the limit allows for the spacing"
    with test_tabs {
  play(() => {
    ((tess, _), ann) = (invited("tess", :technician), joined("ann"))
    set_kiln(tess, Kiln { ..plain_kiln, spacing: 3 })
    tess.send(Server.shelf_list.set_aside(seen_pot(ann, list_pot(ann, "Mug", 10, 100)), "Damp"))
    tab = ann.open_tab("/")
    edit_mug(tab, 1, "Height (cm)", "37")
    expect seen_pot(ann, 1).value.details.height == 37
    edit_mug(tab, 1, "Height (cm)", "38")
    expect question(tab) == "The kiln takes pots of up to 37 cm. {warning}"
  })
}

test "no edit asks if the kiln hasn't been measured" with test_tabs {
  play(() => {
    ann = joined("ann")
    _ = list_pot(ann, "Mug", 10, 100)
    edit_mug(ann.open_tab("/"), 1, "Height (cm)", "300")
    expect seen_pot(ann, 1).value.details.height == 300
  })
}

// ## Any pot, edit and kiln

// These are close together, so that a pot is often just at a limit or just over it.
type NearHeight = Int where 37 <= it <= 41
type NearArea = Int where 399 <= it <= 401
type NearSpacing = Int where 0 <= it <= 2
data PotSize { height: NearHeight, area: NearArea }
data Room { height: NearHeight, area: NearArea, spacing: NearSpacing }

fn kiln_with(room: Room) -> Kiln {
  Kiln { height: room.height + 1, shelf_area: room.area, spacing: room.spacing }
}

fn limits_over(kiln: Kiln, size: PotSize) -> List<Text> {
  tallest = kiln.height - kiln.spacing
  var over = List<Text>()
  if size.height > tallest { over.push("The kiln takes pots of up to {tallest} cm.") }
  if size.area > kiln.shelf_area { over.push("A kiln shelf has {kiln.shelf_area} cm².") }
  over
}

// The kiln is measured again while the edit is on its way, so the page can't know what it is.
test "an edit asks just when it stops a pot from fitting the kiln as it is then" (
  was: PotSize,
  now: PotSize,
  first: Room?,
  latest: Room,
  is_set_aside: Bool,
  is_accepted: Bool,
) with test_tabs {
  play(() => {
    (admin, ann) = (signed_in("admin"), joined("ann"))
    if first is some(room) { set_kiln(admin, kiln_with(room)) }
    mug = seen_pot(ann, list_pot(ann, "Mug", was.height, was.area))
    if is_set_aside { admin.send(Server.shelf_list.set_aside(mug, "Damp")) }

    tab = ann.open_tab("/")
    tab.click("Edit Mug #1")
    tab.type("Height (cm)", "{now.height}")
    tab.type("Shelf area (cm²)", "{now.area}")
    tab.set_network(:late_request(5s))
    tab.click("Save")
    kiln = kiln_with(latest)
    set_kiln(admin, kiln)
    wait(10s)

    over = limits_over(kiln, now)
    should_ask = limits_over(kiln, was).is_empty() and not over.is_empty()
    expect question(tab) == if should_ask { some("{over.join(" ")} {warning}") } else { none }
    if should_ask {
      expect seen_pot(ann, 1).value == mug.value
      tab.click(if is_accepted { "Save anyway" } else { "Keep editing" })
      wait(10s)
    }

    is_saved = is_accepted or not should_ask
    size = if is_saved { now } else { was }
    expect seen_pot(ann, 1).value.details == sized("Mug", size.height, size.area)
    expect tab.count(css("form")) == if is_saved { 0 } else { 1 }
  })
}

test "a yes doesn't save over an edit that was made elsewhere while the question was open"
    with test_tabs {
  play(() => {
    ann = after_a_firing()
    tab = ann.open_tab("/")
    edit_mug(tab, 2, "Height (cm)", "100")
    was = seen_pot(ann, 2).value.details
    _ = ann.send(Server.pots.update(2, Edit.of(was, sized("Mug", 10, 150))))
    wait(each(0s, 15s))
    tab.click("Save anyway")
    expect seen_pot(ann, 2).value.details == sized("Mug", 10, 150)
    expect tab.value("Height (cm)") == "100" and tab.value("Shelf area (cm²)") == "150"

    // The form stops one press to mark the other change.
    tab.click("Save")
    expect tab.is_visible("This changed while you were editing.")
    tab.click("Save")
    tab.click("Save anyway")
    expect seen_pot(ann, 2).value.details == sized("Mug", 100, 150)
  })
}

test "the question is asked once, and a yes is saved, whatever the network does" with test_tabs {
  play(() => {
    ann = after_a_firing()
    tab = ann.open_tab("/")
    tab.set_network(each(:lost_request(1), :lost_reply(1), :repeat(5s)))
    edit_mug(tab, 2, "Height (cm)", "100")
    wait(45s)
    expect seen_pot(ann, 2).value.details.height == 10
    tab.set_network(each(:lost_request(1), :lost_reply(1), :repeat(5s)))
    tab.click("Save anyway")
    wait(45s)
    expect seen_pot(ann, 2).value.details.height == 100 and tab.count(css("dialog")) == 0
  })
}
