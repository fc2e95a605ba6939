import test_tabs { css }
import server/scenarios { TestClient }
import ./account { joined, signed_in }
import ./main { play }
import ./people { invited }

with scenarios

pub const small_kiln = Kiln { height: 40, shelf_area: 400, spacing: 2, shelf_count: 4 }

pub fn set_kiln(technician: TestClient, kiln: Kiln) {
  was = technician.send(Server.kiln.dimensions())
  _ = technician.send(Server.kiln.measure(Edit.of(was, some(kiln))))
}

// Returns Tess, a technician who has measured the small kiln.
pub fn technician_with_kiln() -> TestClient {
  (tess, _) = invited("tess", :technician)
  set_kiln(tess, small_kiln)
  tess
}

test "a technician measures the kiln, and a member sees its dimensions" with test_tabs {
  play(() => {
    member = joined("ann").open_tab("/kiln")
    expect member.has_text(css(".empty"), "once a technician has measured the kiln")
    expect not member.is_visible("Measure the kiln")

    tab = invited("tess", :technician).0.open_tab("/kiln")
    tab.click("Measure the kiln")
    tab.type("Inside height (cm)", "2")
    tab.type("Diameter (cm)", "40")
    tab.click("Save")
    expect tab.is_visible("The spacing has to be less than the kiln's height.")
    tab.type("Inside height (cm)", "60")
    tab.click("Save")
    member.reload()
    expect member.is_visible("60 cm tall inside, with 6 shelves of 1256 cm²")
  })
}

test "a shelf's area is for all that was typed, and is rounded down" with test_tabs {
  play(() => {
    tab = signed_in("admin").open_tab("/kiln")
    tab.click("Measure the kiln")
    (field, typed, area) = each(
      ("Diameter (cm)", "450", "159023"),
      ("Diameter (cm)", "45.5", "1625"),
      ("Diameter (cm)", "45 cm", ""),
      ("Width (cm)", "30.5", "930"),
    )

    tab.type(field, typed)
    expect tab.value("Shelf area (cm²)") == area
  })
}

test "a member can't measure the kiln, and nobody can blank it or save over a newer size" {
  play(() => {
    tess = technician_with_kiln()
    taller = some(Kiln { ..small_kiln, height: 90 })
    expect set_kiln(joined("ann"), small_kiln) fails e and e.kind is :forbidden
    expect tess.send(Server.kiln.measure(Edit.of(some(small_kiln), none))) fails e
      and e.message == "Enter the kiln's dimensions."
    expect tess.send(Server.kiln.measure(Edit.of(none, taller))) fails e
      and e.code == "changed_elsewhere"
  })
}
