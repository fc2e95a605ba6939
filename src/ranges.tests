// Scenes of pots that have kinds and ranges, in a kiln of 40 cm with 3 shelves of 400 cm².
import calls { Edit }
import test_tabs { BrowserTab, css }
import server/scenarios { TestClient, checkpoint, kill, last_as_reply, start, wait }
import ./account { joined }
import ./kiln { set_kiln }
import ./loading { plain_kiln }
import ./loads { Studio, fire_next, seen_proposal, start_next, unload_kiln }
import ./main { play }
import ./people { invited }
import ./pot { Details }
import ./pots { seen_pot, sized }
import ./shelf_list

with scenarios

fn at(name: Str, temperature: Int) -> Details { sized(name, 10, 100, temperature) }

pub fn ranged(name: Str, temperature: Int, lowest: Int, highest: Int) -> Details {
  Details { ..at(name, temperature), lowest, highest }
}

pub fn for_bisque(pot: Details) -> Details { Details { ..pot, kind: :bisque } }

fn list_all(maker: TestClient, listed: [Details]) {
  for details in listed { _ = maker.send(Server.pots.add(details)) }
}

// Ann lists the pots.
pub fn studio_with(listed: [Details]) -> Studio {
  ((tess, _), ann, bo) = (invited("tess", :technician), joined("ann"), joined("bo"))
  set_kiln(tess, plain_kiln)
  list_all(ann, listed)
  Studio { tess, ann, bo }
}

pub fn four_glazes() -> Studio {
  studio_with([
    ranged("Vase", 1240, 1200, 1260),
    at("Mug", 1220),
    ranged("Bowl", 1230, 1220, 1280),
    ranged("Cup", 1250, 1240, 1260),
  ])
}

// What one section of the screen says of its load's firing, and then its pots.
pub fn load_in(tab: BrowserTab, section: Str) -> Text {
  tab.texts(css("{section} :is(.stats > :first-child dd, .name)")).join(" | ")
}

fn next_load(viewer: TestClient) -> Text { load_in(viewer.open_tab("/kiln"), ".next-load") }

fn turns(maker: TestClient) -> List<Text> { maker.open_tab("/").texts(css(".pot .badge")) }

const next = "In the next load"
const later = "After 1 other load"

test "pots share a load where their ranges meet, as near as can be to the oldest's choice"
    with test_tabs {
  play(() => {
    ann = four_glazes().ann
    expect next_load(ann) == "Glaze at 1220 °C | #1 Vase | #2 Mug | #3 Bowl"
    expect turns(ann) == [next, next, next, later]
    ann.send(Server.pots.remove(seen_pot(ann, 2)))
    expect next_load(ann)
      == "Glaze at 1240 °C | Its pots share 1240–1260 °C | #1 Vase | #3 Bowl | #4 Cup"
  })
}

test "one degree in common is enough, and a pot that's edited out keeps its place" with test_tabs {
  play(() => {
    bowl = ranged("Bowl", 1260, 1240, 1280)
    Studio { tess, ann, .. } = studio_with([ranged("Vase", 1200, 1180, 1240), copy bowl])
    expect next_load(ann) == "Glaze at 1240 °C | #1 Vase | #2 Bowl"
    both = seen_proposal(tess)
    _ = ann.send(Server.pots.update(2, Edit.of(bowl, Details { ..bowl, lowest: 1241 })))
    expect next_load(ann) == "Glaze at 1200 °C | Its pots share 1180–1240 °C | #1 Vase"
    expect ann.send(Server.pots.mine()).map(own => (own.ticket, own.place))
      == [(1, :due(1)), (2, :due(2))]
    expect tess.send(Server.loads.start_loading(both)) fails e and e.code == "changed_elsewhere"
  })
}

test "age decides, even where another temperature would fill the kiln better" with test_tabs {
  play(() => {
    bo = studio_with([ranged("Vase", 1220, 1200, 1260)]).bo
    expect next_load(bo) == "Glaze at 1220 °C | Its pots share 1200–1260 °C | #1 Vase"
    list_all(bo, [at("Jar", 1250), at("Mug", 1220), at("Mug", 1220), at("Mug", 1220)])
    expect next_load(bo) == "Glaze at 1250 °C | #1 Vase | #2 Jar"
    expect turns(bo) == [next, later, later, later]
  })
}

test "a pot that there's no room for has no say in the temperature" with test_tabs {
  play(() => {
    vase = Details { ..ranged("Vase", 1220, 1200, 1260), height: 30, area: 400 }
    tab = studio_with([vase, sized("Urn", 30, 400, 1250), at("Mug", 1210)]).ann.open_tab("/kiln")
    expect load_in(tab, ".next-load") == "Glaze at 1210 °C | #1 Vase | #3 Mug"
    expect tab.texts(css(".shelf h3, .shelf .name"))
      == ["Shelf 2", "#1 Vase", "Shelf 1 (bottom)", "#3 Mug"]
  })
}

fn bisque_and_glaze() -> Studio {
  studio_with([
    for_bisque(ranged("Bowl", 1000, 980, 1060)),
    ranged("Tile", 1000, 980, 1060),
    for_bisque(at("Mug", 1040)),
  ])
}

test "bisque and glaze are fired apart, even at one temperature" with test_tabs {
  play(() => {
    Studio { tess, ann, .. } = bisque_and_glaze()
    expect next_load(ann) == "Bisque at 1040 °C | #1 Bowl | #3 Mug"
    since = checkpoint()
    fire_next(tess)
    wait(1m)
    expect next_load(ann) == "Glaze at 1000 °C | Its pots share 980–1060 °C | #2 Tile"
    expect ann.open_tab("/firings").texts(css("tbody tr > *"))[2..4] == ["Bisque", "1040 °C"]
    expect last_as_reply(since.outgoing_calls("MAIL ann@example.com")).contains("bisque at 1040 °C")
  })
}

fn form_after(tab: BrowserTab, button: Str) -> List<Text> {
  tab.click(button)
  fields: List<Text> = [
    "Name", "Height (cm)", "Shelf area (cm²)", "Kind of firing", "Temperature (°C)", "Lowest (°C)",
    "Highest (°C)",
  ]
  values = fields.map(field => tab.value(field))
  tab.click("Cancel")
  values
}

test "a copy has the same firing, except that a bisqued pot comes back for glaze" with test_tabs {
  play(() => {
    Studio { tess, ann, .. } = bisque_and_glaze()
    tab = ann.open_tab("/")
    expect form_after(tab, "List another: Bowl #1")
      == ["Bowl", "10", "100", "bisque", "1000", "980", "1060"]
    expect form_after(tab, "List another: Mug #3") == ["Mug", "10", "100", "bisque", "1040", "", ""]
    fire_next(tess)
    if each(false, true) { ann.send(Server.pots.collect(1)) }
    tab.reload()
    expect form_after(tab, "Fire again: Bowl #1") == ["Bowl", "10", "100", "glaze", "", "", ""]
    tile: List<Text> = ["Tile", "10", "100", "glaze", "1000", "980", "1060"]
    expect form_after(tab, "List another: Tile #2") == tile

    fire_next(tess)
    tab.reload()
    expect form_after(tab, "Fire again: Tile #2") == tile
    expect form_after(tab, "List a pot").all(value => value == "")
    for button in ["Fire again: Tile #2", "Add to the queue"] { tab.click(button) }
    expect seen_pot(ann, 4).value.details == ranged("Tile", 1000, 980, 1060)
  })
}

test "cards, the list and the sheet give each pot's firing, and the list is searched by kind"
    with test_tabs {
  play(() => {
    tab = bisque_and_glaze().ann.open_tab("/")
    (bowl, mug) = ("Bisque, 1000 °C (980–1060)", "Bisque, 1040 °C")
    expect tab.texts(css(".pot .firing")) == [bowl, "Glaze, 1000 °C (980–1060)", mug]
    expect tab.count(css(".fired-at")) == 0
    tab.visit("/kiln")
    expect tab.texts(css(".sheet .firing")) == [bowl, mug]
    tab.visit("/shelf")
    expect tab.texts(css("tbody tr:first-child > *"))[2..4] == ["Bisque", "1000 °C (980–1060)"]
    tab.type("Search", "bisque")
    expect tab.texts(css(".pot-name")) == ["#1 Bowl", "#3 Mug"]
    tab.type("Search", "glaze")
    expect tab.texts(css(".pot-name")) == ["#2 Tile"]
  })
}

test "a held load keeps its temperature, whichever pots are set aside" with test_tabs {
  play(() => {
    Studio { tess, ann, .. } = four_glazes()
    start_next(tess)
    for ticket in [1, 2] {
      tess.send(Server.shelf_list.set_aside(seen_pot(ann, ticket), "Damp"))
    }

    kill()
    start([])
    tab = tess.open_tab("/kiln")
    expect load_in(tab, ".being-loaded") == "Glaze at 1220 °C | #3 Bowl"
    expect load_in(tab, ".next-load") == "Glaze at 1250 °C | Its pots share 1240–1260 °C | #4 Cup"
    expect ann.open_tab("/").texts(css(".fired-at")) == ["Its load is fired at 1220 °C"]
    tab.click("Confirm this load")
    expect tab.is_visible("Fire 1 pot as glaze at 1220 °C?")
    tab.click("Confirm")
    expect load_in(tab, ".in-kiln") == "Glaze at 1220 °C | #3 Bowl"
    expect ann.open_tab("/").texts(css(".fired-at")) == ["Its load is fired at 1220 °C"]

    since = checkpoint()
    unload_kiln(tess)
    wait(1m)
    expect last_as_reply(since.outgoing_calls("MAIL ann@example.com")).contains("glaze at 1220 °C")
    tab.visit("/firings")
    expect tab.texts(css("tbody tr > *"))[2..4] == ["Glaze", "1220 °C"]
    tab.click("Firing 1")
    expect load_in(tab, "main") == "Glaze at 1220 °C | #3 Bowl"
    cards = ann.open_tab("/")
    bowl = css(".pot:has(.fired-at) :is(h3, .firing, .fired-at)")
    expect cards.texts(bowl) == ["Bowl", "Glaze, 1230 °C (1220–1280)", "Fired at 1220 °C"]

    // A later load doesn't change what the card says.
    cards.click("Collect Bowl #3")
    start_next(tess)
    cards.reload()
    expect cards.texts(css(".fired-at")) == ["Its load is fired at 1250 °C", "Fired at 1220 °C"]
  })
}
