// Scenes of changing a held load's temperature, in a kiln of 40 cm with 3 shelves of 400 cm².
import calls { Edit }
import tasks
import test_tabs { css }
import server/scenarios { TestClient }
import server/scenarios
import ./firings
import ./loading { stop_held }
import ./loads { Studio, confirm_held, seen_held, set_temperature, start_next }
import ./main { play }
import ./people { invited }
import ./pots { seen_pot, sized }
import ./ranges { for_bisque, load_in, ranged, studio_with }
import ./shelf_list { return_to_queue }

with scenarios

// Vase and Bowl are being loaded as glaze at 1222 °C, and share 1210–1260. Jug is next.
fn held_at_1222() -> Studio {
  studio = studio_with([
    ranged("Vase", 1222, 1200, 1260),
    ranged("Bowl", 1230, 1210, 1280),
    for_bisque(sized("Jug", 10, 100, 1000)),
  ])

  start_next(studio.tess)
  studio
}

fn put_aside(studio: Studio, ticket: Int) {
  studio.tess.send(Server.shelf_list.set_aside(seen_pot(studio.ann, ticket), "Damp"))
}

fn held_at(viewer: TestClient) -> Int { seen_held(viewer).value.plan.temperature }

fn fired_at(viewer: TestClient) -> Int { viewer.send(Server.firings.one(1)).plan.temperature }

const has_ended = "That load is no longer being loaded."

test "setting a pot aside keeps the changed temperature" with test_tabs {
  play(() => {
    studio = held_at_1222()
    set_temperature(studio.tess, 1240)
    put_aside(studio, 1)
    expect load_in(studio.ann.open_tab("/kiln"), ".being-loaded") == "Glaze at 1240 °C | #2 Bowl"
    confirm_held(studio.tess)
    expect load_in(studio.ann.open_tab("/kiln"), ".in-kiln") == "Glaze at 1240 °C | #2 Bowl"
  })
}

test "stopping forgets the change, and a screen that's behind can't change a later loading"
    with test_tabs {
  play(() => {
    tess = held_at_1222().tess
    set_temperature(tess, 1240)
    stop_held(tess)
    expect load_in(tess.open_tab("/kiln"), ".next-load")
      == "Glaze at 1222 °C | Its pots share 1210–1260 °C | #1 Vase | #2 Bowl"
    late = Server.loads.change_temperature(1, Edit.of(each(1222, 1240), 1220))
    expect tess.send(late) fails e and e.message == has_ended
    start_next(tess)
    expect tess.send(late) fails e and e.message == has_ended
    expect held_at(tess) == 1222
  })
}

test "a member can't change the temperature, and nobody can once the load is confirmed" {
  play(() => {
    Studio { tess, ann, .. } = held_at_1222()
    changing = Server.loads.change_temperature(1, Edit.of(1222, 1220))
    expect ann.send(changing) fails e and e.kind is :forbidden
    confirm_held(tess)
    expect tess.send(changing) fails e and e.message == has_ended
    expect fired_at(ann) == 1222
  })
}

test "a change from a temperature that's out of date is refused" {
  play(() => {
    tess = held_at_1222().tess
    set_temperature(tess, 1220)
    expect tess.send(Server.loads.change_temperature(1, Edit.of(1222, each(1222, 1240)))) fails e
      and e.message.contains("Check the new one")
    expect held_at(tess) == 1220
  })
}

test "the new temperature has to be in every pot's range, whose ends are included" {
  play(() => {
    tess = held_at_1222().tess
    expect set_temperature(tess, 1209) fails e
      and e.message == "#2 Bowl can't be fired at 1209 °C. It only accepts 1210–1280 °C."
    expect set_temperature(tess, 1261) fails e
      and e.message == "#1 Vase can't be fired at 1261 °C. It only accepts 1200–1260 °C."
    expect held_at(tess) == 1222
    for temperature in [1210, 1260] {
      set_temperature(tess, temperature)
      expect held_at(tess) == temperature
    }
  })
}

test "a pot with no range keeps its load at its own temperature" {
  play(() => {
    tess = studio_with([sized("Mug", 10, 100, 999)]).tess
    start_next(tess)
    expect set_temperature(tess, 1000) fails e
      and e.message == "#1 Mug can't be fired at 1000 °C. It only accepts 999 °C."
  })
}

test "a pot that has been set aside has no say, even once it's put back" with test_tabs {
  play(() => {
    studio = held_at_1222()
    put_aside(studio, 1)
    if each(false, true) { return_to_queue(studio.tess, 1, "Damp") }
    set_temperature(studio.tess, 1280)
    confirm_held(studio.tess)
    expect load_in(studio.ann.open_tab("/kiln"), ".in-kiln") == "Glaze at 1280 °C | #2 Bowl"
    expect studio.ann.send(Server.pots.mine())[0].load_temperature is none
  })
}

test "when two changes race with confirming, exactly one of them wins" {
  play(() => {
    (tess, (tom, _)) = (held_at_1222().tess, invited("tom", :technician))
    calls = [
      tess.new_call(Server.loads.change_temperature(1, Edit.of(1222, 1220))),
      tom.new_call(Server.loads.change_temperature(1, Edit.of(1222, 1240))),
      tom.new_call(Server.loads.confirm(seen_held(tom))),
    ]
    accepted = simulate(only: [], () => tasks.map(calls, call => call.send().status() == 200))
    expect accepted.count(it => it) == 1
    if accepted[2] {
      expect fired_at(tess) == 1222
    } else {
      expect held_at(tess) == if accepted[0] { 1220 } else { 1240 }
    }
  })
}

test "the shelf list counts held and waiting pots by kind, and leaves out a kind with none"
    with test_tabs {
  play(() => {
    studio = held_at_1222()
    (tab, counts) = (studio.ann.open_tab("/shelf"), css(".stats dt, .stats dd"))
    expect tab.texts(counts) == ["Bisque", "1 pot", "Glaze", "2 pots"]
    put_aside(studio, 3)
    tab.reload()
    expect tab.texts(counts) == ["Glaze", "2 pots"]
    for ticket in [1, 2] { put_aside(studio, ticket) }
    tab.reload()
    expect tab.count(counts) == 0
  })
}
