import calls { Edit }
import tasks
import test_tabs { css }
import server/scenarios { TestClient, becomes_true, kill, start, wait }
import ../share/measures { Kiln }
import ./account { joined, signed_in }
import ./firings
import ./kiln { set_kiln, small_kiln, technician_with_kiln }
import ./main { play }
import ./pot { Details }
import ./pots { list_pot, seen_pot, sized }
import ./shelf_list

with scenarios

pub data Studio { tess: TestClient, ann: TestClient, bo: TestClient }

// The kiln is 40 cm tall, with shelves of 400 cm² and a spacing of 2 cm. The first load is 2 and 5
// on top of 6 and 4, the second is 3, and the third is 7. Pot 1 never fits.
pub fn busy_studio() -> Studio {
  (tess, ann, bo) = (technician_with_kiln(), joined("ann"), joined("bo"))
  _ = list_pot(ann, "Urn", 39, 100, 1280)
  _ = list_pot(bo, "Vase", 24, 200)
  _ = list_pot(ann, "Cup", 8, 60, 1000)
  _ = list_pot(ann, "Plate", 3, 250)
  _ = list_pot(bo, "Jug", 18, 150)
  _ = list_pot(ann, "Bowl", 6, 100)
  _ = list_pot(ann, "Planter", 20, 300)
  Studio { tess, ann, bo }
}

test "the proposal's figures and sheet match the load" with test_tabs {
  play(() => {
    tab = busy_studio().ann.open_tab("/kiln")
    expect tab.texts(css(".stats dd")) == ["Glaze at 1220 °C", "4", "2 of 4", "34 of 40 cm"]
    expect tab.texts(css(".shelf h3")) == ["Shelf 2", "Shelf 1 (bottom)"]
    expect tab.texts(css(".shelf-heading small"))
      == ["24 cm tall · 350 of 400 cm²", "6 cm tall · 350 of 400 cm²"]
    expect tab.texts(css(".shelf .name")) == ["#2 Vase", "#5 Jug", "#6 Bowl", "#4 Plate"]
    expect tab.texts(css(".words .muted"))
      == ["bo · 24 cm", "bo · 18 cm", "ann · 6 cm", "ann · 3 cm"]
    expect tab.texts(css(".shelf li:has(.warning) .name")) == ["#2 Vase"]
    expect tab.texts(css(".shelf li:has(.primary) .name")) == ["#6 Bowl", "#4 Plate"]
  })
}

test "the pot that has waited longest is marked, wherever it stands" with test_tabs {
  play(() => {
    tess = technician_with_kiln()
    for height in [10, 20, 5] { _ = list_pot(tess, "Vase", height, 100) }
    expect tess.open_tab("/kiln").texts(css(".shelf li:has(.warning) .name")) == ["#1 Vase"]
  })
}

// A centimeter is 480 / 40 = 12 units, and a square centimeter is 600 / 400 = 1.5 units of width.
test "the drawing is to scale" with test_tabs {
  play(() => {
    tab = busy_studio().ann.open_tab("/kiln")
    placing = [
      (".level:nth-of-type(2)", "translate(0 468)"),
      (".level:nth-of-type(1)", "translate(0 372)"),
      (".level:nth-of-type(1) > g:nth-of-type(2)", "translate(350 0)"),
      ("[data-tip='#5 Jug, by bo']", "translate(0 -216)"),
      ("[data-tip='#5 Jug, by bo'] path", "scale(2.25 2.16)"),
    ]
    for (part, transform) in placing { expect tab.attribute(css(part), "transform") == transform }
    expect tab.texts(css(".tag.mine")) == ["6", "4"]
  })
}

test "an open proposal follows the shelf list and the kiln's size" with test_tabs {
  play(() => {
    tess = technician_with_kiln()
    tab = tess.open_tab("/kiln")
    expect tab.is_visible("No pot that fits the kiln is waiting.")
    _ = list_pot(tess, "Urn", 39, 100, 1280)
    _ = list_pot(tess, "Vase", 24, 200)
    expect becomes_true(15s, () => tab.texts(css(".shelf .name")) == ["#2 Vase"])
    set_kiln(tess, Kiln { ..small_kiln, height: 41 })
    expect becomes_true(15s, () => tab.texts(css(".shelf .name")) == ["#1 Urn"])
  })
}

// ## Starting to load, and confirming

pub fn seen_proposal(viewer: TestClient) -> Seen<Plan> {
  Seen.of(viewer.send(Server.loads.proposal()) else panic("nothing is proposed"))
}

pub fn start_next(technician: TestClient) {
  technician.send(Server.loads.start_loading(seen_proposal(technician)))
}

pub fn seen_held(viewer: TestClient) -> Seen<HeldLoad> {
  Seen.of(viewer.send(Server.loads.upcoming()).held else panic("nothing is being loaded"))
}

pub fn set_temperature(technician: TestClient, temperature: Int) {
  HeldLoad { number, plan } = seen_held(technician).value
  _ = technician.send(
    Server.loads.change_temperature(number, Edit.of(plan.temperature, temperature))
  )
}

pub fn confirm_held(technician: TestClient) {
  technician.send(Server.loads.confirm(seen_held(technician)))
}

pub fn confirm_next(technician: TestClient) {
  start_next(technician)
  confirm_held(technician)
}

test "a confirmed load goes in the kiln once, whatever the network does" with test_tabs {
  play(() => {
    tab = busy_studio().tess.open_tab("/kiln")
    tab.set_network(each(:ok, :lost_reply(1), :repeat(5s)))
    tab.click("Start loading")
    wait(45s)
    tab.click("Confirm this load")
    tab.set_network(each(:ok, :lost_reply(1), :repeat(5s)))
    tab.click("Confirm")
    wait(45s)
    kill()
    start([])
    tab.reload()
    expect tab.texts(css(".in-kiln .name")) == ["#2 Vase", "#5 Jug", "#6 Bowl", "#4 Plate"]
    expect tab.texts(css(".next-load .name")) == ["#3 Cup"]
    expect not tab.is_visible("Confirm this load") and not tab.is_visible("Start loading")
  })
}

// A control character takes six bytes in JSON, which is the most that any does.
test "a load of 800 beads with the longest names and notes can be confirmed" {
  set_time_limit(3m)
  play(() => {
    tess = technician_with_kiln()
    longest = Details { ..sized("\u{1}".repeat(60), 1, 1), note: "\u{1}".repeat(300) }
    for name in ["ann", "bo", "cy", "di"] {
      maker = joined(name)
      _ = maker.send(Server.account.rename(Edit.of(Text(name), "\u{1}".repeat(100))))
      for _ in 0..200 { _ = maker.send(Server.pots.add(longest)) }
    }

    confirm_next(tess)
    expect tess.send(Server.firings.list()).map(row => row.pot_count) == [800]
  })
}

test "a member can't start or confirm a load, and a full kiln takes no other" with test_tabs {
  play(() => {
    Studio { tess, ann, .. } = busy_studio()
    expect not ann.open_tab("/kiln").is_visible("Start loading")
    expect start_next(ann) fails e and e.kind is :forbidden
    start_next(tess)
    expect not ann.open_tab("/kiln").is_visible("Confirm this load")
    expect confirm_held(ann) fails e and e.kind is :forbidden
    confirm_held(tess)
    expect confirm_next(tess) fails e and e.message.contains("already a load in the kiln")
  })
}

test "a proposal that has changed isn't held unseen" {
  play(() => {
    Studio { tess, ann, .. } = busy_studio()
    (seen, bowl) = (seen_proposal(tess), seen_pot(ann, 6))
    match each(0..4) {
      0 => _ = list_pot(ann, "Thimble", 2, 4)
      1 => _ = ann.send(Server.pots.update(6, Edit.of(bowl.value.details, sized("Bowl", 7, 100))))
      2 => ann.send(Server.pots.remove(bowl))
      else => set_kiln(tess, Kiln { ..small_kiln, height: 39 })
    }

    expect tess.send(Server.loads.start_loading(seen)) fails e and e.message == has_changed
    _ = list_pot(ann, "Another temperature", 2, 4, 1060)
    confirm_next(tess)
  })
}

test "loading doesn't start with a change that the technician may not have noticed" with test_tabs {
  play(() => {
    Studio { tess, ann, .. } = busy_studio()
    tab = tess.open_tab("/kiln")
    _ = list_pot(ann, "Thimble", 2, 4)
    (delay, refusal) = each((0s, has_changed), (1m, "this has changed since you opened it"))
    wait(delay)
    tab.click("Start loading")
    expect tab.screen().contains(refusal) and ann.send(Server.loads.upcoming()).held is none

    tab.click("Start loading")
    expect tab.texts(css(".being-loaded .name")).has("#8 Thimble")
  })
}

test "a change that comes while the technician is being asked isn't confirmed unseen"
    with test_tabs {
  play(() => {
    Studio { tess, ann, .. } = busy_studio()
    tab = tess.open_tab("/kiln")
    tab.click("Start loading")
    tab.click("Confirm this load")
    expect tab.is_visible("Fire 4 pots as glaze at 1220 °C?")
    tess.send(Server.shelf_list.set_aside(seen_pot(ann, 6), "Cracked"))

    // If the page behind the question has lost the bowl by then, it refuses without asking the
    // server.
    (delay, refusal) = each((0s, has_changed), (1m, "this has changed since you opened it"))
    wait(delay)
    tab.click("Confirm")
    expect tab.screen().contains(refusal) and ann.send(Server.firings.in_kiln()) is none

    tab.click("Confirm this load")
    expect tab.is_visible("Fire 3 pots as glaze at 1220 °C?")
    tab.click("Confirm")
    expect tab.texts(css(".in-kiln .name")) == ["#2 Vase", "#5 Jug", "#4 Plate"]
  })
}

test "a pot can't be edited once its load is confirmed, even by a form that was open"
    with test_tabs {
  play(() => {
    Studio { tess, ann, .. } = busy_studio()
    tab = ann.open_tab("/")
    tab.click("Edit Bowl #6")
    tab.type("Height (cm)", "30")
    confirm_next(tess)
    wait(each(0s, 1m))
    tab.click("Save")
    expect tab.is_visible("That pot's load has been confirmed, so it can't be changed.")
    expect ann.send(Server.pots.remove(seen_pot(ann, 6))) fails e and e.kind is :forbidden
    tab.click("Cancel")
    expect not tab.is_visible("Edit Bowl #6") and tab.is_visible("Edit Planter #7")
  })
}

test "when two starts and an edit race, exactly one of them wins" {
  play(() => {
    Studio { tess, ann, .. } = busy_studio()
    starting = Server.loads.start_loading(seen_proposal(tess))
    editing = Server.pots.update(6, Edit.of(sized("Bowl", 6, 100), sized("Bowl", 30, 100)))
    simulate(only: [], () => {
      replies = tasks.map_index(3, i => if i == 1 {
        ann.post_call(editing)
      } else {
        tess.post_call(starting)
      })

      expect replies.count(reply => reply.status() == 200) == 1
      expect (ann.send(Server.loads.upcoming()).held is none) == (replies[1].status() == 200)
    })
  })
}

test "when two confirmations race with setting a pot aside, exactly one of them wins" {
  play(() => {
    Studio { tess, ann, .. } = busy_studio()
    start_next(tess)
    calls = [
      tess.new_call(Server.loads.confirm(seen_held(tess))),
      tess.new_call(Server.shelf_list.set_aside(seen_pot(ann, 6), "Cracked")),
      tess.new_call(Server.loads.confirm(seen_held(tess))),
    ]
    accepted = simulate(only: [], () => tasks.map(calls, call => call.send().status() == 200))
    expect accepted.count(it => it) == 1
    expect (ann.send(Server.firings.in_kiln()) is none) == accepted[1]
  })
}

// One person has every part, which keeps each run short enough to try many orders.
test "a start that races with a change holds the load that was seen, or nothing" {
  play(() => {
    admin = signed_in("admin")
    set_kiln(admin, small_kiln)
    jug = seen_pot(admin, list_pot(admin, "Jug", 18, 150))
    seen = seen_proposal(admin)
    (change, is_locked_out, takes_the_jug_off) = each(
      (admin.new_call(Server.pots.remove(jug)), true, false),
      (admin.new_call(Server.shelf_list.set_aside(jug, "Damp")), false, true),
      (admin.new_call(Server.pots.add(sized("Cup", 8, 60))), false, false),
      (
        admin.new_call(
          Server.kiln.measure(Edit.of(some(small_kiln), some(Kiln { ..small_kiln, height: 10 })))
        ),
        true,
        false,
      ),
    )

    calls = [admin.new_call(Server.loads.start_loading(seen)), change]
    accepted = simulate(only: [], () => tasks.map(calls, call => call.send().status() == 200))
    expect accepted[1] == not (accepted[0] and is_locked_out)
    expect admin.send(Server.loads.upcoming()).held?.plan
      == if accepted[0] and not takes_the_jug_off { some(seen.value) } else { none }
  })
}

test "a load is held whole or not at all, even if the server crashes or its disk fails" {
  set_time_limit(2m)
  play(() => {
    Studio { tess, ann, .. } = busy_studio()
    starting = Server.loads.start_loading(seen_proposal(tess))
    _ = simulate(() => tess.post_call(starting))
    is_held = ann.send(Server.loads.upcoming()).held is not none
    locked = ann.send(Server.pots.mine()).filter(own => not own.may_change).map(own => own.ticket)
    if is_held { expect locked == [4, 6] } else { expect locked.is_empty() }
  })
}

test "a load is confirmed whole or not at all, even if the server crashes or its disk fails" {
  set_time_limit(2m)
  play(() => {
    Studio { tess, ann, .. } = busy_studio()
    start_next(tess)
    confirming = Server.loads.confirm(seen_held(tess))
    _ = simulate(() => tess.post_call(confirming))
    is_loaded = ann.send(Server.firings.in_kiln()) is not none
    expect (ann.send(Server.loads.upcoming()).held is none) == is_loaded
    fired =
      ann.send(Server.pots.mine()).filter(own => own.place is :in_kiln(_, _)).map(own => own.ticket)
    if is_loaded { expect fired == [4, 6] } else { expect fired.is_empty() }
  })
}

// ## Unloading

pub fn unload_kiln(technician: TestClient, note: Str = "") {
  firing = technician.send(Server.firings.in_kiln()) else panic("the kiln is empty")
  technician.send(Server.loads.unload(firing.number, note))
}

pub fn fire_next(technician: TestClient, note: Str = "") {
  confirm_next(technician)
  unload_kiln(technician, note)
}

test "once the kiln is unloaded, the next load can be confirmed" with test_tabs {
  play(() => {
    Studio { tess, ann, .. } = busy_studio()
    confirm_next(tess)
    expect not ann.open_tab("/kiln").is_visible("Mark unloaded")
    tab = tess.open_tab("/kiln")
    tab.click("Mark unloaded")
    tab.click("It's unloaded")
    expect tab.count(css(".in-kiln")) == 0
    tab.click("Start loading")
    tab.click("Confirm this load")
    expect tab.is_visible("Fire 1 pot as glaze at 1000 °C?")
    tab.click("Confirm")
    expect tab.texts(css(".in-kiln .name")) == ["#3 Cup"]
    expect tab.texts(css(".next-load .name")) == ["#7 Planter"]
  })
}

test "a member can't unload the kiln, and a late press doesn't unload the next load" {
  play(() => {
    Studio { tess, ann, .. } = busy_studio()
    fire_next(tess)
    confirm_next(tess)
    expect unload_kiln(ann) fails e and e.kind is :forbidden
    expect tess.send(Server.loads.unload(1, "")) fails e
      and e.message == "Firing 1 has already been unloaded."
    expect tess.send(Server.loads.unload(3, "")) fails e and e.kind is :not_found
    expect ann.send(Server.firings.in_kiln())?.number == 2
  })
}
