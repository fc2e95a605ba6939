import test_tabs { BrowserTab, css }
import server/scenarios { kill, start }
import ../share/measures { Kiln }
import ./account { joined }
import ./kiln { set_kiln }
import ./loads { Studio }
import ./main { play }
import ./people { invited }
import ./pots { list_pot }

with scenarios

pub const plain_kiln = Kiln { height: 40, shelf_area: 400, spacing: 0, shelf_count: 3 }

// The proposal has Vase and Tile on top of Mug and Bowl.
pub fn four_pots() -> Studio {
  ((tess, _), ann, bo) = (invited("tess", :technician), joined("ann"), joined("bo"))
  set_kiln(tess, plain_kiln)
  _ = list_pot(ann, "Vase", 20, 300)
  _ = list_pot(ann, "Mug", 10, 200)
  _ = list_pot(bo, "Bowl", 8, 200)
  _ = list_pot(bo, "Tile", 2, 100)
  Studio { tess, ann, bo }
}

// The shelves in one section of the kiln's screen, from the top down.
pub fn sheet(tab: BrowserTab, section: Str) -> Text {
  tab.texts(css("{section} :is(.shelf h3, .shelf .name)")).join(" | ")
}

const all_four = "Shelf 2 | #1 Vase | #4 Tile | Shelf 1 (bottom) | #2 Mug | #3 Bowl"

test "a cup that's listed while the kiln is being stacked waits for the next load" with test_tabs {
  play(() => {
    Studio { tess, bo, .. } = four_pots()
    tab = tess.open_tab("/kiln")
    if tab.is_visible("Start loading") { tab.click("Start loading") }
    _ = list_pot(bo, "Cup", 9, 100)
    kill()
    start([])
    tab.reload()
    tab.click("Confirm this load")
    tab.click("Confirm")
    expect sheet(tab, ".in-kiln") == all_four
  })
}
