import test_tabs { css }
import server/scenarios { TestClient, becomes_true }
import ../share/measures { Kiln }
import ./account { joined }
import ./kiln { set_kiln, small_kiln, technician_with_kiln }
import ./main { play }
import ./pots { list_pot }

with scenarios

pub data Studio { tess: TestClient, ann: TestClient, bo: TestClient }

// The kiln is 40 cm tall, with shelves of 400 cm² and a spacing of 2 cm. The first load is 2 and 5
// on top of 6 and 4, the second is 3, and the third is 7. Pot 1 never fits.
pub fn busy_studio() -> Studio {
  (tess, ann, bo) = (technician_with_kiln(), joined("ann"), joined("bo"))
  _ = list_pot(ann, "Urn", 39, 100, 1280)
  _ = list_pot(bo, "Vase", 24, 200)
  _ = list_pot(ann, "Cup", 8, 60, 1000)
  _ = list_pot(ann, "Plate", 3, 250)
  _ = list_pot(bo, "Jug", 18, 150)
  _ = list_pot(ann, "Bowl", 6, 100)
  _ = list_pot(ann, "Planter", 20, 300)
  Studio { tess, ann, bo }
}

test "the proposal's figures and sheet match the load" with test_tabs {
  play(() => {
    tab = busy_studio().ann.open_tab("/kiln")
    expect tab.texts(css(".stats dd")) == ["1220 °C", "4", "2 of 4", "34 of 40 cm"]
    expect tab.texts(css(".shelf h3")) == ["Shelf 2", "Shelf 1 (bottom)"]
    expect tab.texts(css(".shelf-heading small"))
      == ["24 cm tall · 350 of 400 cm²", "6 cm tall · 350 of 400 cm²"]
    expect tab.texts(css(".shelf .name")) == ["#2 Vase", "#5 Jug", "#6 Bowl", "#4 Plate"]
    expect tab.texts(css(".words .muted"))
      == ["bo · 24 cm", "bo · 18 cm", "ann · 6 cm", "ann · 3 cm"]
    expect tab.texts(css(".shelf li:has(.warning) .name")) == ["#2 Vase"]
    expect tab.texts(css(".shelf li:has(.primary) .name")) == ["#6 Bowl", "#4 Plate"]
  })
}

// A centimeter is 480 / 40 = 12 units, and a square centimeter is 600 / 400 = 1.5 units of width.
test "the drawing is to scale" with test_tabs {
  play(() => {
    tab = busy_studio().ann.open_tab("/kiln")
    placing = [
      (".level:nth-of-type(2)", "translate(0 468)"),
      (".level:nth-of-type(1)", "translate(0 372)"),
      (".level:nth-of-type(1) > g:nth-of-type(2)", "translate(350 0)"),
      ("[data-tip='#5 Jug, by bo']", "translate(0 -216)"),
      ("[data-tip='#5 Jug, by bo'] path", "scale(2.25 2.16)"),
    ]
    for (part, transform) in placing { expect tab.attribute(css(part), "transform") == transform }
    expect tab.texts(css(".tag.mine")) == ["6", "4"]
  })
}

test "an open proposal follows the shelf list and the kiln's size" with test_tabs {
  play(() => {
    tess = technician_with_kiln()
    tab = tess.open_tab("/kiln")
    expect tab.is_visible("No pot that fits the kiln is waiting.")
    _ = list_pot(tess, "Urn", 39, 100, 1280)
    _ = list_pot(tess, "Vase", 24, 200)
    expect becomes_true(15s, () => tab.texts(css(".shelf .name")) == ["#2 Vase"])
    set_kiln(tess, Kiln { ..small_kiln, height: 41 })
    expect becomes_true(15s, () => tab.texts(css(".shelf .name")) == ["#1 Urn"])
  })
}
