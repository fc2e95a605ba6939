// These run in Chromium, since the simulated browser has no layout.
import calls { Edit }
import test_tabs { BrowserTab, css }
import server/scenarios { TestClient, wait }
import ./account { signed_in }
import ./kiln { set_kiln, small_kiln }
import ./loads { fire_next, start_next }
import ./main { play }
import ./people
import ./pot { Details }
import ./pots { seen_pot, sized }
import ./shelf_list

with scenarios

fn unbroken(length: Int) -> Text { "w".repeat(length) }

const pot_name = unbroken(60)

// All that can be typed is as long as it may be. Pot 1 has been fired, 2 is being loaded, 3 is set
// aside and 4 is waiting.
fn long_winded_admin() -> TestClient {
  admin = signed_in("admin")
  set_kiln(admin, small_kiln)
  _ = admin.send(Server.account.rename(Edit.of(Text("Admin"), unbroken(100))))
  admin.send(Server.people.invite(unbroken(100), "{unbroken(64)}@example.com", :member))
  for _ in 0..4 {
    _ = admin.send(Server.pots.add(Details {
      ..sized(pot_name, 38, 400),
      lowest: 1200,
      highest: 1260,
      note: unbroken(300),
    }))
  }

  fire_next(admin, unbroken(300))
  start_next(admin)
  admin.send(Server.shelf_list.set_aside(seen_pot(admin, 3), unbroken(200)))
  admin
}

// Returns the kinds of element that hold something wider than themselves. A table may scroll to its
// other columns, so there it's each cell that has to fit on the screen. A row's icon button
// hangs out of its cell by design.
fn spills(tab: BrowserTab, width: Int) -> List<Text> {
  kinds: List<Text> = [
    "html", "dialog", "h2", "h3", "p", "li", "td:not(:has(button))", "[role=tooltip]",
  ]
  var found =
    kinds.filter(kind => tab.count(css(kind)) > 0 and tab.overflows_horizontally(css(kind)))
  if tab.bounding_boxes(css("main, td, th, dialog, [role=tooltip]"))
      .any(box => box.width > F64(width)) {
    found.push("wider than the screen")
  }

  found
}

test "whatever people type wraps, on every screen and in every dialog" with test_tabs {
  set_time_limit(3m)
  play(() => {
    tab = long_winded_admin().open_tab("/")
    var found = List<Text>()
    for width in [390, 1100] {
      tab.resize(width, 800)
      for address in ["/", "/shelf", "/kiln", "/firings", "/firings/1", "/people", "/account"] {
        tab.visit(address)
        for kind in spills(tab, width) { found.push("{address} at {width}: {kind}") }
      }

      tab.visit("/people")
      tab.click("Disable {unbroken(64)}@example.com")
      for kind in spills(tab, width) { found.push("Disable at {width}: {kind}") }
      tab.press("escape")

      for (address, button) in [("/", "Remove"), ("/", "Edit"), ("/kiln", "Set aside")] {
        tab.visit(address)
        tab.click("{button} {pot_name} #4")
        for kind in spills(tab, width) { found.push("{button} at {width}: {kind}") }
        tab.press("escape")
      }

      tab.click("Change temperature")
      tab.type("Temperature (°C)", "1300")
      tab.click("Save")
      expect tab.has_text(css("form"), pot_name)
      for kind in spills(tab, width) { found.push("a refused temperature at {width}: {kind}") }
      tab.click("Cancel")

      tab.visit("/firings/1")
      tab.resize(width, 2000)
      tab.hover(css("g[data-tip]"))
      wait(2s)
      expect tab.count(css("[role=tooltip]")) == 1
      for kind in spills(tab, width) { found.push("a pot's tip at {width}: {kind}") }
    }

    expect found == []
  })
}

test "a pot's kind and range stay on one line on a phone, even beside its badges" with test_tabs {
  set_time_limit(2m)
  play(() => {
    tab = long_winded_admin().open_tab("/")
    tab.resize(360, 800)
    for address in ["/", "/kiln", "/firings/1"] {
      tab.visit(address)
      lines = tab.bounding_boxes(css(".firing"))
      expect not lines.is_empty() and lines.all(box => box.height < 25.0)
    }
  })
}
