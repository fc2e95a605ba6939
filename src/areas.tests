// The areas that the forms work out from a ruler's measurements.
import test_tabs { BrowserTab, css }
import server/scenarios
import ./account { joined, signed_in }
import ./kiln { set_kiln }
import ./loading { plain_kiln }
import ./main { play }
import ./pots { list_pot, seen_pot, sized }

with scenarios

const area_field = "Shelf area (cm²)"

const what_it_takes =
  "Enter a number such as 30.5, over 0 and up to 100,000, with at most two decimals."

fn message_at(tab: BrowserTab, field: Str) -> List<Text> {
  tab.texts(css(".field-row > div", showing: field))
    .filter_map(text => text.strip_prefix("{field} ").map(message => Text(message)))
}

test "a depth that can't be used blanks the area, and no pot is listed until it's corrected"
    with test_tabs {
  play(() => {
    ann = joined("ann")
    tab = ann.open_tab("/")
    tab.click("List a pot")
    tab.type("Name", "Tray")
    tab.type("Height (cm)", "5")
    tab.type("Width (cm)", "10")
    expect tab.value(area_field) == "100"

    depth = each("30 cm", "30,5", "30.125", "0")
    tab.type("Depth (cm)", depth)
    expect tab.value(area_field) == ""
    tab.click(each("Stoneware", "Bisque"))
    expect tab.value("Depth (cm)") == depth
    tab.click("Add to the queue")
    expect ann.send(Server.pots.mine()).is_empty()
    expect message_at(tab, "Depth (cm)") == [what_it_takes]

    tab.type("Depth (cm)", "30")
    expect tab.value(area_field) == "300"
    tab.click("Add to the queue")
    expect ann.send(Server.pots.mine()).map(own => own.details.area) == [300]
  })
}

test "an edit isn't saved beside a depth that can't be used, even if an area is typed"
    with test_tabs {
  play(() => {
    ann = joined("ann")
    _ = list_pot(ann, "Mug", 10, 100)
    tab = ann.open_tab("/")
    tab.click("Edit Mug #1")
    tab.type("Width (cm)", "10")
    tab.type("Depth (cm)", "30,5")
    tab.type(area_field, "250")
    tab.click("Porcelain")
    tab.click("Save")
    expect seen_pot(ann, 1).value.details == sized("Mug", 10, 100)

    tab.type("Depth (cm)", "")
    expect tab.value(area_field) == "100"
    tab.type("Depth (cm)", "30.5")
    tab.click("Save")
    expect seen_pot(ann, 1).value.details == sized("Mug", 10, 305, 1280)
  })
}

test "the kiln isn't saved beside a depth that can't be used" with test_tabs {
  play(() => {
    admin = signed_in("admin")
    set_kiln(admin, plain_kiln)
    tab = admin.open_tab("/kiln")
    tab.click("Measure the kiln")
    tab.type("Width (cm)", "50")
    tab.type("Depth (cm)", "30,5")
    expect tab.value(area_field) == ""
    tab.click("Save")
    expect admin.send(Server.kiln.dimensions()) == plain_kiln

    tab.type("Depth (cm)", "30.5")
    expect tab.value(area_field) == "1525"
    tab.click("Save")
    expect admin.send(Server.kiln.dimensions())?.shelf_area == 1525
  })
}
