// The areas that the forms work out from a ruler's measurements.
import test_tabs { BrowserTab, css }
import server/scenarios
import ../share/measures { Firing }
import ./account { joined, signed_in }
import ./kiln { set_kiln }
import ./loading { plain_kiln }
import ./main { play }
import ./pots { list_pot, seen_pot, sized }

with scenarios

const area_field = "Shelf area (cm²)"

pub const what_it_takes =
  "Enter a number such as 30.5, over 0 and up to 100,000, with at most two decimals."

fn message_at(tab: BrowserTab, field: Str) -> List<Text> {
  tab.texts(css(".field-row > div", showing: field))
    .filter_map(text => text.strip_prefix("{field} ").map(message => Text(message)))
}

test "a depth that can't be used blanks the area, and no pot is listed until it's corrected"
    with test_tabs {
  play(() => {
    ann = joined("ann")
    tab = ann.open_tab("/")
    tab.click("List a pot")
    tab.type("Name", "Tray")
    tab.type("Height (cm)", "5")
    tab.type("Width (cm)", "10")
    expect tab.value(area_field) == "100"

    depth = each("30 cm", "30,5", "30.125", "0")
    tab.type("Depth (cm)", depth)
    expect tab.value(area_field) == ""
    tab.click(each("Stoneware", "Bisque"))
    expect tab.value("Depth (cm)") == depth
    tab.click("Add to the queue")
    expect ann.send(Server.pots.mine()).is_empty()
    expect message_at(tab, "Depth (cm)") == [what_it_takes]

    tab.type("Depth (cm)", "30")
    expect tab.value(area_field) == "300"
    tab.click("Add to the queue")
    expect ann.send(Server.pots.mine()).map(own => own.details.area) == [300]
  })
}

test "an edit isn't saved beside a depth that can't be used, even if an area is typed"
    with test_tabs {
  play(() => {
    ann = joined("ann")
    _ = list_pot(ann, "Mug", 10, 100)
    tab = ann.open_tab("/")
    tab.click("Edit Mug #1")
    tab.type("Width (cm)", "10")
    tab.type("Depth (cm)", "30,5")
    tab.type(area_field, "250")
    tab.click("Porcelain")
    tab.click("Save")
    expect seen_pot(ann, 1).value.details == sized("Mug", 10, 100)

    tab.type("Depth (cm)", "")
    expect tab.value(area_field) == "100"
    tab.type("Depth (cm)", "30.5")
    tab.click("Save")
    expect seen_pot(ann, 1).value.details == sized("Mug", 10, 305, 1280)
  })
}

test "the kiln isn't saved beside a depth that can't be used" with test_tabs {
  play(() => {
    admin = signed_in("admin")
    set_kiln(admin, plain_kiln)
    tab = admin.open_tab("/kiln")
    tab.click("Measure the kiln")
    tab.type("Width (cm)", "50")
    tab.type("Depth (cm)", "30,5")
    expect tab.value(area_field) == ""
    tab.click("Save")
    expect admin.send(Server.kiln.dimensions()) == plain_kiln

    tab.type("Depth (cm)", "30.5")
    expect tab.value(area_field) == "1525"
    tab.click("Save")
    expect admin.send(Server.kiln.dimensions())?.shelf_area == 1525
  })
}

// ## Whatever is typed, in any order

type Form = new_pot | edited_pot | kiln

table Ruler | label: Str {
  diameter  | "Diameter (cm)"
  width     | "Width (cm)"
  depth     | "Depth (cm)"
}

// What can be typed, and how long that is in an English browser.
table Entry  | typed: Str  | millimeters: Int? {
  blank      | ""          | none
  spaces     | "  "        | none
  whole      | "12"        | 120
  decimal    | "30.5"      | 305
  padded     | " 7.3 "     | 73
  with_unit  | "30 cm"     | none
  with_comma | "30,5"      | none
  too_exact  | "30.125"    | none
  zero       | "0"         | none
  negative   | "-3"        | none
  too_long   | "100000.01" | none
}

fn Entry.is_unusable(self) -> Bool { not @typed.is_blank() and @millimeters is none }

type Step = measure(Ruler, Entry) | press(Firing) | type_area
type Steps = List<Step> where it.size <= 8

// The area for `entries`, which has one for each Ruler, just after `latest` has been changed.
fn right_area(form: Form, entries: [Entry], latest: Ruler) -> Int? {
  if entries.any(entry => entry.is_unusable()) { return none }
  [diameter, width, depth] = entries.map(entry => entry.millimeters) else panic("there are three")
  if latest is :diameter {
    return diameter.map(across => across * across * 7853 / 1_000_000)
  }

  square_millimeters = (try width) * (depth else try width)
  (square_millimeters + if form is :kiln { 0 } else { 99 }) / 100
}

test "a form's area is for just what its fields show, and it's only saved if they can all be used" (
  steps: Steps,
) with test_tabs {
  set_time_limit(3m)
  play(() => {
    admin = signed_in("admin")
    set_kiln(admin, plain_kiln)
    _ = list_pot(admin, "Mug", 10, 400)
    form = each(Form.all)
    tab = admin.open_tab(if form is :kiln { "/kiln" } else { "/" })
    tab.click(match form {
      :new_pot => "List another: Mug #1"
      :edited_pot => "Edit Mug #1"
      :kiln => "Measure the kiln"
    })

    rulers = Ruler.all.filter(ruler => form is :kiln or ruler is not :diameter)
    var entries = List.filled(3, Entry.blank), area: Int? = 400
    for step in steps {
      match step {
        :measure(ruler, entry) => if rulers.has(ruler) and entry != entries[Int(ruler)] {
          tab.type(ruler.label, entry.typed)
          entries[Int(ruler)] = entry
          area = right_area(form, entries, ruler)
        }
        :press(firing) => if form is not :kiln { tab.click(firing.label) }
        :type_area => {
          tab.type(area_field, "250")
          area = 250
        }
      }

      expect tab.value(area_field).to_int() == area
      for ruler in rulers { expect tab.value(ruler.label) == entries[Int(ruler)].typed }
    }

    tab.click(if form is :new_pot { "Add to the queue" } else { "Save" })
    refused = rulers.filter(ruler => entries[Int(ruler)].is_unusable())
    expect rulers.filter(ruler => message_at(tab, ruler.label) == [what_it_takes]) == refused

    saved = if refused.is_empty() { area } else { none }
    if form is :edited_pot and (saved else 400) > plain_kiln.shelf_area { tab.click("Save anyway") }
    pot_areas = admin.send(Server.pots.mine()).map(own => own.details.area)
    match form {
      :new_pot => { expect pot_areas.get(1) == saved }
      :edited_pot => { expect pot_areas == [saved else 400] }
      :kiln => {
        expect admin.send(Server.kiln.dimensions())?.shelf_area == (saved else 400)
      }
    }
  })
}
