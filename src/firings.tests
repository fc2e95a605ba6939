import test_tabs { css }
import server/scenarios { wait }
import ../share/measures { Kiln }
import ./account { joined }
import ./kiln { set_kiln, small_kiln }
import ./loading { four_pots }
import ./loads { Studio, busy_studio, confirm_next, fire_next, unload_kiln }
import ./main { play }

with scenarios

test "the log has each firing, newest first, as it was when it was loaded" with test_tabs {
  play(() => {
    Studio { tess, bo, .. } = busy_studio()
    confirm_next(tess)
    wait(48h)
    unload_kiln(tess, "All came out well")
    confirm_next(tess)
    set_kiln(tess, Kiln { ..small_kiln, height: 10 })

    tab = bo.open_tab("/firings")
    cells = tab.texts(css("tbody td, tbody th"))
    expect cells[..7] == ["Firing 2", "Mar 3, 2027", "Glaze", "1000 °C", "1", "0", "In the kiln"]
    expect cells[7..]
      == ["Firing 1", "Mar 1, 2027", "Glaze", "1220 °C", "4", "2", "All came out well"]
    tab.click("Firing 1")
    expect tab.is_visible("Loaded Mar 1, 2027, and unloaded Mar 3, 2027")
    expect tab.texts(css(".stats dd")) == ["Glaze at 1220 °C", "4", "2 of 4", "34 of 40 cm"]
  })
}

test "an empty log and a missing firing say so" with test_tabs {
  play(() => {
    tab = joined("ann").open_tab("/firings")
    expect tab.is_visible("Nothing has been fired yet.")
    tab.visit("/firings/1")
    expect tab.is_visible("There's no such firing.")
  })
}

test "a long unbroken note stays inside its box on a phone" with test_tabs {
  play(() => {
    tess = four_pots().tess
    fire_next(tess, "w".repeat(300))
    tab = tess.open_tab("/firings/1")
    tab.resize(390, 800)
    expect tab.texts(css(".alert")) == ["w".repeat(300)]
    expect not tab.overflows_horizontally(css(".alert"))
    expect not tab.overflows_horizontally(css("html"))
  })
}
