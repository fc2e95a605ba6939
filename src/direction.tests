// Names that are written from right to left, beside numbers that aren't.
import calls { Edit }
import test_tabs { BrowserTab, css }
import server/scenarios { TestClient }
import ./account { joined, signed_in }
import ./kiln { set_kiln }
import ./loading { plain_kiln }
import ./loads { confirm_held, start_next, unload_kiln }
import ./main { play }
import ./pots { list_pot }

with scenarios

fn member_named(name: Str) -> TestClient {
  ann = joined("ann")
  _ = ann.send(Server.account.rename(Edit.of(Text("ann"), name)))
  ann
}

// This needs Chromium. If the name got between the number and its unit, the boxes would overlap.
fn is_maker_left_of_height(tab: BrowserTab) -> Bool {
  maker = tab.bounding_box(css(".words .muted > :first-child"))
  height = tab.bounding_box(css(".words .muted > :last-child", text: "11 cm"))
  maker.x + maker.width <= height.x
}

test "a sheet draws a right-to-left maker's name and then the height, at each stage of a load"
    with test_tabs {
  set_time_limit(2m)
  play(() => {
    (admin, ann) = (signed_in("admin"), member_named("דנה"))
    set_kiln(admin, plain_kiln)
    _ = list_pot(ann, "Vase", 11, 100)
    tab = ann.open_tab("/kiln")
    expect tab.texts(css(".words .muted")) == ["דנה · 11 cm"]
    expect is_maker_left_of_height(tab)

    start_next(admin)
    tab.reload()
    expect tab.is_visible("Being loaded") and is_maker_left_of_height(tab)
    confirm_held(admin)
    tab.reload()
    expect tab.is_visible("In the kiln now") and is_maker_left_of_height(tab)
    unload_kiln(admin)
    tab.visit("/firings/1")
    expect is_maker_left_of_height(tab)
  })
}
