// Scenes of changing a held load's temperature, in a kiln of 40 cm with 3 shelves of 400 cm².
import calls { Edit }
import tasks
import test_tabs { BrowserTab, css }
import server/scenarios { TestClient, checkpoint, kill, last_as_reply, start, wait }
import server/scenarios
import ./firings
import ./loading { stop_held }
import ./loads { Studio, confirm_held, seen_held, set_temperature, start_next, unload_kiln }
import ./main { play }
import ./people { invited }
import ./pots { seen_pot, sized }
import ./ranges { for_bisque, load_in, ranged, studio_with }
import ./shelf_list { return_to_queue }

with scenarios

// Vase and Bowl are being loaded as glaze at 1222 °C, and share 1210–1260. Jug is next.
fn held_at_1222() -> Studio {
  studio = studio_with([
    ranged("Vase", 1222, 1200, 1260),
    ranged("Bowl", 1230, 1210, 1280),
    for_bisque(sized("Jug", 10, 100, 1000)),
  ])

  start_next(studio.tess)
  studio
}

fn put_aside(studio: Studio, ticket: Int) {
  studio.tess.send(Server.shelf_list.set_aside(seen_pot(studio.ann, ticket), "Damp"))
}

fn held_at(viewer: TestClient) -> Int { seen_held(viewer).value.plan.temperature }

fn fired_at(viewer: TestClient) -> Int { viewer.send(Server.firings.one(1)).plan.temperature }

const has_ended = "That load is no longer being loaded."

const field = "Temperature (°C)"

fn save_temperature(tab: BrowserTab, typed: Str) {
  tab.click("Change temperature")
  tab.type(field, typed)
  tab.click("Save")
}

test "a changed temperature is the load's for everyone, and nothing else changes" with test_tabs {
  play(() => {
    Studio { tess, ann, .. } = held_at_1222()
    (tab, onlooker, since) = (tess.open_tab("/kiln"), ann.open_tab("/kiln"), checkpoint())
    tab.click("Change temperature")
    expect tab.value(field) == "1222" and tab.is_visible("Its pots share 1210–1260 °C.")
    tab.type(field, "1220")
    tab.set_network(each(:ok, :lost_reply(1), :repeat(5s)))
    tab.click("Save")
    wait(1m)
    expect not tab.is_visible("Save") and since.outgoing_calls("MAIL").is_empty()

    expect load_in(onlooker, ".being-loaded") == "Glaze at 1220 °C | #1 Vase | #2 Bowl"
    expect onlooker.texts(css(".being-loaded .shelf h3")) == ["Shelf 1 (bottom)"]
    expect load_in(onlooker, ".next-load") == "Bisque at 1000 °C | #3 Jug"
    onlooker.click("My pots")
    expect onlooker.texts(css(".pot :is(.firing, .fired-at)")) == [
      "Glaze, 1222 °C (1200–1260)", "Its load is fired at 1220 °C",
      "Glaze, 1230 °C (1210–1280)", "Its load is fired at 1220 °C", "Bisque, 1000 °C",
    ]
  })
}

test "the last change lasts through a restart, and reaches the log, the mail and the cards"
    with test_tabs {
  play(() => {
    Studio { tess, ann, .. } = held_at_1222()
    save_temperature(tess.open_tab("/kiln"), "1240")
    save_temperature(invited("tom", :technician).0.open_tab("/kiln"), "1220")
    kill()
    start([])
    tab = tess.open_tab("/kiln")
    tab.click("Confirm this load")
    expect tab.is_visible("Fire 2 pots as glaze at 1220 °C?")
    tab.click("Confirm")

    since = checkpoint()
    unload_kiln(tess)
    wait(1m)
    expect last_as_reply(since.outgoing_calls("MAIL ann@example.com")).contains("glaze at 1220 °C")
    tab.visit("/firings")
    expect tab.texts(css("tbody tr > *"))[2..4] == ["Glaze", "1220 °C"]
    tab.click("Firing 1")
    expect load_in(tab, "main") == "Glaze at 1220 °C | #1 Vase | #2 Bowl"
    expect ann.open_tab("/").texts(css(".fired-at")) == ["Fired at 1220 °C", "Fired at 1220 °C"]
  })
}

test "a technician can change the temperature twice, and then confirm at once" with test_tabs {
  play(() => {
    tess = held_at_1222().tess
    tab = tess.open_tab("/kiln")
    for typed in ["1240", "1220"] { save_temperature(tab, typed) }
    wait(each(0s, 1m))
    for button in ["Confirm this load", "Confirm"] { tab.click(button) }
    expect fired_at(tess) == 1220
  })
}

// After a minute the page has had the change, and refuses without asking the server.
test "a load isn't confirmed at a temperature that the technician hasn't seen" with test_tabs {
  play(() => {
    tess = held_at_1222().tess
    tab = invited("tom", :technician).0.open_tab("/kiln")
    tab.click("Confirm this load")
    set_temperature(tess, 1220)
    (delay, refusal) = each((0s, "Check the new one"), (1m, "this has changed since you opened it"))
    wait(delay)
    expect tab.is_visible("Fire 2 pots as glaze at 1222 °C?")
    tab.click("Confirm")
    expect tab.screen().contains(refusal) and held_at(tess) == 1220

    tab.click("Confirm this load")
    expect tab.is_visible("Fire 2 pots as glaze at 1220 °C?")
    tab.click("Confirm")
    expect fired_at(tess) == 1220
  })
}

// The page takes a technician's own change as seen, so it mustn't come while they're being asked.
test "the form stays until a slow change is saved, so the question has the new temperature"
    with test_tabs {
  play(() => {
    tess = held_at_1222().tess
    tab = tess.open_tab("/kiln")
    tab.set_network(:late_request(5s))
    save_temperature(tab, "1240")
    tab.press("escape")
    expect tab.is_visible("Save") and held_at(tess) == 1222
    tab.click("Confirm this load")
    expect tab.is_visible("Fire 2 pots as glaze at 1240 °C?")
    wait(1m)
    tab.click("Confirm")
    expect fired_at(tess) == 1240
  })
}

test "a form doesn't save over another technician's change until it has shown it" with test_tabs {
  play(() => {
    tess = held_at_1222().tess
    tab = invited("tom", :technician).0.open_tab("/kiln")
    tab.click("Change temperature")
    tab.type(field, "1240")
    set_temperature(tess, 1220)
    wait(each(0s, 1m))
    tab.click("Save")
    expect tab.screen().contains("This changed to “1220”") and held_at(tess) == 1220
    for button in ["Keep mine", "Save"] { tab.click(button) }
    expect held_at(tess) == 1240
  })
}

test "the form says why it refuses a temperature, and changes nothing" with test_tabs {
  play(() => {
    tess = held_at_1222().tess
    tab = tess.open_tab("/kiln")
    (typed, why) = each(
      ("", "required"),
      ("1220.5", "whole number"),
      ("1401", "Enter a temperature from 500 to 1400 °C."),
      ("1270", "#1 Vase can't be fired at 1270 °C."),
    )

    save_temperature(tab, typed)
    expect tab.has_text(css("form"), why) and held_at(tess) == 1222
    for button in ["Cancel", "Change temperature"] { tab.click(button) }
    expect tab.value(field) == "1222"
  })
}

test "only a technician has the button, and only on the load that's being loaded" with test_tabs {
  play(() => {
    Studio { tess, ann, .. } = held_at_1222()
    button = css("button", text: "Change temperature")
    expect ann.open_tab("/kiln").count(button) == 0 and tess.open_tab("/kiln").count(button) == 1
    if each(false, true) { stop_held(tess) } else { confirm_held(tess) }
    expect tess.open_tab("/kiln").count(button) == 0
  })
}

test "setting a pot aside keeps the changed temperature" with test_tabs {
  play(() => {
    studio = held_at_1222()
    set_temperature(studio.tess, 1240)
    put_aside(studio, 1)
    expect load_in(studio.ann.open_tab("/kiln"), ".being-loaded") == "Glaze at 1240 °C | #2 Bowl"
    confirm_held(studio.tess)
    expect load_in(studio.ann.open_tab("/kiln"), ".in-kiln") == "Glaze at 1240 °C | #2 Bowl"
  })
}

test "stopping forgets the change, and a screen that's behind can't change a later loading"
    with test_tabs {
  play(() => {
    tess = held_at_1222().tess
    set_temperature(tess, 1240)
    stop_held(tess)
    expect load_in(tess.open_tab("/kiln"), ".next-load")
      == "Glaze at 1222 °C | Its pots share 1210–1260 °C | #1 Vase | #2 Bowl"
    late = Server.loads.change_temperature(1, Edit.of(each(1222, 1240), 1220))
    expect tess.send(late) fails e and e.message == has_ended
    start_next(tess)
    expect tess.send(late) fails e and e.message == has_ended
    expect held_at(tess) == 1222
  })
}

test "a member can't change the temperature, and nobody can once the load is confirmed" {
  play(() => {
    Studio { tess, ann, .. } = held_at_1222()
    changing = Server.loads.change_temperature(1, Edit.of(1222, 1220))
    expect ann.send(changing) fails e and e.kind is :forbidden
    confirm_held(tess)
    expect tess.send(changing) fails e and e.message == has_ended
    expect fired_at(ann) == 1222
  })
}

test "a change from a temperature that's out of date is refused" {
  play(() => {
    tess = held_at_1222().tess
    set_temperature(tess, 1220)
    expect tess.send(Server.loads.change_temperature(1, Edit.of(1222, each(1222, 1240)))) fails e
      and e.message.contains("Check the new one")
    expect held_at(tess) == 1220
  })
}

test "the new temperature has to be in every pot's range, whose ends are included" {
  play(() => {
    tess = held_at_1222().tess
    expect set_temperature(tess, 1209) fails e
      and e.message == "#2 Bowl can't be fired at 1209 °C. It only accepts 1210–1280 °C."
    expect set_temperature(tess, 1261) fails e
      and e.message == "#1 Vase can't be fired at 1261 °C. It only accepts 1200–1260 °C."
    expect held_at(tess) == 1222
    for temperature in [1210, 1260] {
      set_temperature(tess, temperature)
      expect held_at(tess) == temperature
    }
  })
}

test "a pot with no range keeps its load at its own temperature" with test_tabs {
  play(() => {
    tess = studio_with([sized("Mug", 10, 100, 999)]).tess
    start_next(tess)
    tab = tess.open_tab("/kiln")
    save_temperature(tab, "1000")
    expect tab.is_visible("Its pots share only 999 °C.") and held_at(tess) == 999
    expect tab.is_visible("#1 Mug can't be fired at 1000 °C. It only accepts 999 °C.")
  })
}

test "a pot that has been set aside has no say, even once it's put back" with test_tabs {
  play(() => {
    studio = held_at_1222()
    put_aside(studio, 1)
    if each(false, true) { return_to_queue(studio.tess, 1, "Damp") }
    set_temperature(studio.tess, 1280)
    confirm_held(studio.tess)
    expect load_in(studio.ann.open_tab("/kiln"), ".in-kiln") == "Glaze at 1280 °C | #2 Bowl"
    expect studio.ann.send(Server.pots.mine())[0].load_temperature is none
  })
}

test "when two changes race with confirming, exactly one of them wins" {
  play(() => {
    (tess, (tom, _)) = (held_at_1222().tess, invited("tom", :technician))
    calls = [
      tess.new_call(Server.loads.change_temperature(1, Edit.of(1222, 1220))),
      tom.new_call(Server.loads.change_temperature(1, Edit.of(1222, 1240))),
      tom.new_call(Server.loads.confirm(seen_held(tom))),
    ]
    accepted = simulate(only: [], () => tasks.map(calls, call => call.send().status() == 200))
    expect accepted.count(it => it) == 1
    if accepted[2] {
      expect fired_at(tess) == 1222
    } else {
      expect held_at(tess) == if accepted[0] { 1220 } else { 1240 }
    }
  })
}

test "the shelf list counts held and waiting pots by kind, and leaves out a kind with none"
    with test_tabs {
  play(() => {
    studio = held_at_1222()
    (tab, counts) = (studio.ann.open_tab("/shelf"), css(".stats dt, .stats dd"))
    expect tab.texts(counts) == ["Bisque", "1 pot", "Glaze", "2 pots"]
    put_aside(studio, 3)
    tab.reload()
    expect tab.texts(counts) == ["Glaze", "2 pots"]
    for ticket in [1, 2] { put_aside(studio, ticket) }
    tab.reload()
    expect tab.count(counts) == 0
  })
}
