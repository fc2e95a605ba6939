// Scenes of changing a held load's temperature, in a kiln of 40 cm with 3 shelves of 400 cm².
import test_tabs { css }
import server/scenarios
import ./loads { Studio, start_next }
import ./main { play }
import ./pots { seen_pot, sized }
import ./ranges { for_bisque, ranged, studio_with }
import ./shelf_list

with scenarios

// Vase and Bowl are being loaded as glaze at 1222 °C, and share 1210–1260. Jug is next.
fn held_at_1222() -> Studio {
  studio = studio_with([
    ranged("Vase", 1222, 1200, 1260),
    ranged("Bowl", 1230, 1210, 1280),
    for_bisque(sized("Jug", 10, 100, 1000)),
  ])

  start_next(studio.tess)
  studio
}

fn put_aside(studio: Studio, ticket: Int) {
  studio.tess.send(Server.shelf_list.set_aside(seen_pot(studio.ann, ticket), "Damp"))
}

test "the shelf list counts held and waiting pots by kind, and leaves out a kind with none"
    with test_tabs {
  play(() => {
    studio = held_at_1222()
    (tab, counts) = (studio.ann.open_tab("/shelf"), css(".stats dt, .stats dd"))
    expect tab.texts(counts) == ["Bisque", "1 pot", "Glaze", "2 pots"]
    put_aside(studio, 3)
    tab.reload()
    expect tab.texts(counts) == ["Glaze", "2 pots"]
    for ticket in [1, 2] { put_aside(studio, ticket) }
    tab.reload()
    expect tab.count(counts) == 0
  })
}
