import test_tabs { BrowserTab, css }
import server/scenarios { becomes_true }
import ./account { joined }
import ./kiln { technician_with_kiln }
import ./loads { Studio, busy_studio, confirm_next, fire_next, unload_kiln }
import ./main { play }
import ./pots { list_pot }

with scenarios

fn statuses(tab: BrowserTab) -> Text { tab.texts(css("h2, .pot h3, .pot .badge")).join(" | ") }

test "a member follows their pots from the queue to the kiln and home" with test_tabs {
  play(() => {
    Studio { tess, ann, bo } = busy_studio()
    tab = ann.open_tab("/")
    urn = "Needs attention (1) | Urn | Too tall"
    expect statuses(tab)
      == "{urn} | Waiting (4) | Cup | After 1 other load | Plate | In the next load"
        + " | Bowl | In the next load | Planter | After 2 other loads"
    expect tab.is_visible("The kiln takes pots of up to 38 cm.")

    confirm_next(tess)
    rest = "{urn} | Waiting (2) | Cup | In the next load | Planter | After 1 other load"
    expect becomes_true(15s, () => {
      statuses(tab) == "In the kiln (2) | Plate | On shelf 1 | Bowl | On shelf 1 | {rest}"
    })

    expect statuses(bo.open_tab("/")) == "In the kiln (2) | Vase | On shelf 2 | Jug | On shelf 2"

    unload_kiln(tess)
    expect becomes_true(15s, () => tab.is_visible("Ready to collect (2)"))
    tab.click("Collect Bowl #6")
    expect statuses(tab)
      == "Ready to collect (1) | Plate | Fired | {rest} | Collected (1) | Bowl | Collected"
  })
}

test "a pot that's too wide or far back says so, and only the latest collected ones show"
    with test_tabs {
  play(() => {
    tess = technician_with_kiln()
    _ = list_pot(tess, "Platter", 3, 401)
    for i in 0..9 { _ = list_pot(tess, "Tile {i}", 1, 10, 1000 + i) }
    tab = tess.open_tab("/")
    expect tab.is_visible("A kiln shelf has 400 cm².")
    expect tab.texts(css(".pot .badge"))[8..] == ["After 7 other loads", "After 8 loads or more"]

    for ticket in 2..=8 {
      fire_next(tess)
      tess.send(Server.pots.collect(ticket))
    }

    tab.reload()
    expect tab.is_visible("Tile 6") and tab.is_visible("Tile 1") and not tab.is_visible("Tile 0")
    tab.click("Show them all")
    expect tab.is_visible("Tile 0")
  })
}

test "a pot is only collected by its owner, once it's out of the kiln" {
  play(() => {
    Studio { tess, ann, bo } = busy_studio()
    confirm_next(tess)
    expect ann.send(Server.pots.collect(each(3, 6))) fails e
      and e.message == "That pot hasn't come out of the kiln yet."
    unload_kiln(tess)
    expect bo.send(Server.pots.collect(6)) fails e and e.kind is :forbidden
    for _ in 0..2 { ann.send(Server.pots.collect(6)) }
  })
}

test "a pot that's fired again keeps its size, and joins the back at a new temperature"
    with test_tabs {
  play(() => {
    Studio { tess, bo, .. } = busy_studio()
    fire_next(tess)
    tab = bo.open_tab("/")
    tab.click("Fire again: Vase #2")
    expect tab.value("Temperature (°C)") == "1220"
    tab.click("Earthenware")
    tab.click("Add to the queue")
    expect tab.texts(css(".measures")).last() == "#8 · 24 cm tall · 200 cm²"
    expect tab.texts(css(".pot .firing")).last() == "Glaze, 1060 °C"
    expect statuses(tab).ends_with("Waiting (1) | Vase | After 2 other loads")
  })
}

test "a pot waits for the kiln to be measured" with test_tabs {
  play(() => {
    ann = joined("ann")
    _ = list_pot(ann, "Jug", 18, 150)
    expect statuses(ann.open_tab("/")) == "Waiting (1) | Jug | In the queue"
  })
}
