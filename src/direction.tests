// Names that are written from right to left, beside numbers that aren't.
import calls { Edit }
import test_tabs { BrowserTab, css }
import server/scenarios { TestClient, checkpoint, last_as_reply, wait }
import ./account { joined, signed_in }
import ./kiln { set_kiln }
import ./loading { plain_kiln }
import ./loads { confirm_held, fire_next, start_next, unload_kiln }
import ./main { play }
import ./pots { list_pot }

with scenarios

fn member_named(name: Str) -> TestClient {
  ann = joined("ann")
  _ = ann.send(Server.account.rename(Edit.of(Text("ann"), name)))
  ann
}

// This needs Chromium. If the name got between the number and its unit, the boxes would overlap.
fn is_maker_left_of_height(tab: BrowserTab) -> Bool {
  maker = tab.bounding_box(css(".words .muted > :first-child"))
  height = tab.bounding_box(css(".words .muted > :last-child", text: "11 cm"))
  maker.x + maker.width <= height.x
}

test "a sheet draws a right-to-left maker's name and then the height, at each stage of a load"
    with test_tabs {
  set_time_limit(2m)
  play(() => {
    (admin, ann) = (signed_in("admin"), member_named("דנה"))
    set_kiln(admin, plain_kiln)
    _ = list_pot(ann, "Vase", 11, 100)
    tab = ann.open_tab("/kiln")
    expect tab.texts(css(".words .muted")) == ["דנה · 11 cm"]
    expect is_maker_left_of_height(tab)

    start_next(admin)
    tab.reload()
    expect tab.is_visible("Being loaded") and is_maker_left_of_height(tab)
    confirm_held(admin)
    tab.reload()
    expect tab.is_visible("In the kiln now") and is_maker_left_of_height(tab)
    unload_kiln(admin)
    tab.visit("/firings/1")
    expect is_maker_left_of_height(tab)
  })
}

// ## Every name, wherever it's shown

// Some of these try to get out of what holds them, by ending it early or leaving their own open.
const awkward_names: List<Text> = [
  "דנה",
  "2 דנה",
  "Dana דנה",
  "A\u{2069} דנה",
  "A\u{2067}\u{2067} דנה",
  "A\u{2029}דנה",
  "A\u{202e}דנה",
]

test "no name gets into the height on a sheet" with test_tabs {
  set_time_limit(2m)
  play(() => {
    (admin, ann) = (signed_in("admin"), member_named(each(awkward_names + ["دانة", "A\u{202e}na"])))
    set_kiln(admin, plain_kiln)
    _ = list_pot(ann, "Vase", 11, 100)
    expect is_maker_left_of_height(ann.open_tab("/kiln"))
  })
}

// Counts the names that can reorder the text around them. By Unicode's rules, that's any outside an
// isolate, which also ends with its paragraph. An isolate that's left open counts too. Each name
// has one נ, which isn't an initial, so an avatar doesn't show it.
fn loose_names(text: Str) -> Int {
  var depth = 0, loose = 0
  for char in text.chars {
    match char {
      '\u{2066}'..='\u{2068}' => depth += 1
      '\u{2069}' => depth = max(depth - 1, 0)
      '\n' | '\u{2029}' => depth = 0
      'נ' if depth == 0 => loose += 1
      else => {}
    }
  }

  loose + depth
}

// A `bdi` element isolates its text too.
fn has_only_isolated_names(tab: BrowserTab, part: Str) -> Bool {
  shown = tab.texts(css(part)).join(" ")
  shown.contains("נ")
    and loose_names(shown) == tab.texts(css("{part} bdi")).sum(it => it.count("נ"))
}

test "every screen, question, tip, refusal and mail isolates the names in it" with test_tabs {
  set_time_limit(2m)
  play(() => {
    name = each(awkward_names)
    (admin, _) = (signed_in("admin"), member_named(name))
    _ = admin.send(Server.account.rename(Edit.of(Text("Admin"), name)))
    set_kiln(admin, plain_kiln)
    for _ in 0..3 { _ = list_pot(admin, name, 40, 400) }
    since = checkpoint()
    fire_next(admin)
    start_next(admin)
    wait(1m)

    mail = last_as_reply(since.outgoing_calls("MAIL admin@example.com")).body
    expect mail.contains("נ") and loose_names(mail) == 0

    tab = admin.open_tab("/")
    for address in ["/", "/shelf", "/people", "/firings/1", "/kiln"] {
      tab.visit(address)
      expect has_only_isolated_names(tab, "main")
    }

    tip = tab.attribute(css(".being-loaded g[data-tip]"), "data-tip") else panic("there's no tip")
    expect tip.count("נ") == 2 and loose_names(tip) == 0

    tab.click("Change temperature")
    tab.type("Temperature (°C)", "1300")
    tab.click("Save")
    expect has_only_isolated_names(tab, "dialog")
    tab.click("Cancel")

    for (address, button) in [
      ("/", css("[aria-label^=Remove]")),
      ("/kiln", css(".next-load [aria-label^='Set aside']")),
      ("/people", Text("Disable ann@example.com")),
    ] {
      tab.visit(address)
      tab.click(button)
      expect has_only_isolated_names(tab, "dialog")
      tab.press("escape")
    }
  })
}
