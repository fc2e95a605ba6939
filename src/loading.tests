import calls { Edit, Seen }
import tasks
import test_tabs { BrowserTab, css }
import server/scenarios { TestClient, checkpoint, kill, start, wait }
import ../share/measures { Kiln }
import ./account { joined, signed_in }
import ./firings
import ./kiln { set_kiln }
import ./loads { HeldLoad, Studio, confirm_held, seen_held, seen_proposal, start_next, unload_kiln }
import ./main { play }
import ./people { id_of, invited }
import ./plans { PlacedPot, Plan }
import ./pot { Details }
import ./pots { SeenPot, list_pot, seen_pot, sized }
import ./ready_mail { mailed_pots }
import ./shelf_list { SeenAside, return_to_queue }

with scenarios

pub const plain_kiln = Kiln { height: 40, shelf_area: 400, spacing: 0, shelf_count: 3 }

// The proposal has Vase and Tile on top of Mug and Bowl.
pub fn four_pots() -> Studio {
  ((tess, _), ann, bo) = (invited("tess", :technician), joined("ann"), joined("bo"))
  set_kiln(tess, plain_kiln)
  _ = list_pot(ann, "Vase", 20, 300)
  _ = list_pot(ann, "Mug", 10, 200)
  _ = list_pot(bo, "Bowl", 8, 200)
  _ = list_pot(bo, "Tile", 2, 100)
  Studio { tess, ann, bo }
}

// The shelves in one section of the kiln's screen, from the top down.
fn sheet(tab: BrowserTab, section: Str) -> Text {
  tab.texts(css("{section} :is(.shelf h3, .shelf .name)")).join(" | ")
}

const all_four = "Shelf 2 | #1 Vase | #4 Tile | Shelf 1 (bottom) | #2 Mug | #3 Bowl"

fn shelf_sizes(tab: BrowserTab) -> List<Text> {
  tab.texts(css(".being-loaded .shelf-heading small"))
}

test "a cup that's listed while the kiln is being stacked waits for the next load" with test_tabs {
  play(() => {
    Studio { tess, bo, .. } = four_pots()
    unheld = Seen.of(HeldLoad { number: each(0, 1), plan: seen_proposal(tess).value })
    expect tess.send(Server.loads.confirm(unheld)) fails e and e.kind is :invalid
    tab = tess.open_tab("/kiln")
    expect not tab.is_visible("Confirm this load")
    tab.click("Start loading")
    _ = list_pot(bo, "Cup", 9, 100)
    kill()
    start([])

    onlooker = bo.open_tab("/kiln")
    expect onlooker.texts(css("h2")) == ["Being loaded", "Next load"]
    expect sheet(onlooker, ".being-loaded") == all_four
    expect onlooker.count(css(".being-loaded svg.kiln .level")) == 2
    expect sheet(onlooker, ".next-load") == "Shelf 1 (bottom) | #5 Cup"
    statuses: List<Text> = [
      "Being loaded on shelf 1",
      "Being loaded on shelf 2",
      "In the next load",
    ]
    onlooker.click("Shelf list")
    expect onlooker.texts(css("tbody .badge"))[2..] == statuses
    onlooker.click("My pots")
    expect onlooker.texts(css("h2")) == ["Being loaded (2)", "Waiting (1)"]
    expect onlooker.texts(css(".pot .badge")) == statuses
      and not onlooker.is_visible("Edit Tile #4")

    tab.reload()
    expect not tab.is_visible("Start loading")
    tab.click("Confirm this load")
    tab.click("Confirm")
    expect sheet(tab, ".in-kiln") == all_four and tab.screen().contains("Firing 1,")

    since = checkpoint()
    unload_kiln(tess)
    wait(1m)
    expect mailed_pots(since, "bo") == ["#3 Bowl, #4 Tile"]
    expect bo.send(Server.pots.mine())[2].place == :due(1)
  })
}

// ## Setting aside

fn take_off(tab: BrowserTab, pot: Str, reason: Str) {
  tab.click("Set aside {pot}")
  tab.type("Why? (everyone sees it)", reason)
  tab.click("Set it aside")
}

test "setting a pot aside takes just that one off, and it doesn't rejoin" with test_tabs {
  play(() => {
    Studio { tess, bo, .. } = four_pots()
    tab = tess.open_tab("/kiln")
    tab.click("Start loading")
    with_vase = seen_held(tess)
    take_off(tab, "Vase #1", "damp")
    the_rest = "Shelf 2 | #4 Tile | Shelf 1 (bottom) | #2 Mug | #3 Bowl"
    expect sheet(tab, ".being-loaded") == the_rest
    expect shelf_sizes(tab) == ["2 cm tall · 100 of 400 cm²", "10 cm tall · 400 of 400 cm²"]
    expect tess.send(Server.loads.confirm(with_vase)) fails e and e.code == "changed_elsewhere"

    return_to_queue(tess, 1, "damp")
    tab.reload()
    expect sheet(tab, ".being-loaded") == the_rest
    expect sheet(tab, ".next-load") == "Shelf 1 (bottom) | #1 Vase"
    tab.click("Confirm this load")
    tab.click("Confirm")
    expect sheet(tab, ".in-kiln") == the_rest
    expect bo.send(Server.pots.mine())[1].place == :in_kiln(1, 2)
  })
}

test "a technician who has just set a pot aside can confirm the rest at once" with test_tabs {
  play(() => {
    tab = four_pots().tess.open_tab("/kiln")
    tab.click("Start loading")
    take_off(tab, "Mug #2", "cracked")
    wait(each(0s, 1m))
    tab.click("Confirm this load")
    expect tab.is_visible("Fire 3 pots as glaze at 1220 °C?")
    tab.click("Confirm")
    expect sheet(tab, ".in-kiln") == "Shelf 2 | #1 Vase | #4 Tile | Shelf 1 (bottom) | #3 Bowl"
  })
}

test "an emptied shelf goes, and loading stops when the last one does" with test_tabs {
  play(() => {
    Studio { tess, bo, .. } = four_pots()
    tab = tess.open_tab("/kiln")
    tab.click("Start loading")
    for pot in ["Mug #2", "Bowl #3"] { take_off(tab, pot, "damp") }
    expect sheet(tab, ".being-loaded") == "Shelf 1 (bottom) | #1 Vase | #4 Tile"
    expect bo.send(Server.pots.mine())[1].place == :being_loaded(1)

    for pot in ["Vase #1", "Tile #4"] { take_off(tab, pot, "damp") }
    expect tab.texts(css("h2")) == ["Next load"] and tess.send(Server.firings.list()).is_empty()
    set_kiln(tess, Kiln { ..plain_kiln, height: 50 })
  })
}

test "the form to set a pot aside stays open when someone else starts or stops loading"
    with test_tabs {
  play(() => {
    Studio { tess, bo, .. } = four_pots()
    was_held = each(false, true)
    if was_held { start_next(tess) }
    tab = tess.open_tab("/kiln")
    tab.click("Set aside Tile #4")
    tab.type("Why? (everyone sees it)", "cracked")
    if was_held { stop_held(tess) } else { start_next(tess) }
    wait(1m)
    tab.click("Set it aside")
    expect bo.send(Server.pots.mine())[1].place == :set_aside("cracked")
  })
}

// ## Stopping

pub fn stop_held(technician: TestClient) {
  technician.send(Server.loads.stop_loading(seen_held(technician).value.number))
}

test "a held load is locked until any technician stops loading, which leaves no trace"
    with test_tabs {
  play(() => {
    Studio { tess, ann, .. } = four_pots()
    (tom, _) = invited("tom", :technician)
    (at_first, mug, since) = (seen_proposal(tess), seen_pot(ann, 2), checkpoint())
    editing = Server.pots.update(2, Edit.of(mug.value.details, sized("Mug", 11, 200)))
    expect start_next(ann) fails e and e.kind is :forbidden
    start_next(tess)

    is_locked = "That pot is being loaded into the kiln, so it can't be changed."
    expect ann.send(editing) fails e and e.message == is_locked
    expect ann.send(Server.pots.remove(mug)) fails e and e.message == is_locked
    expect stop_held(ann) fails e and e.kind is :forbidden
    expect not ann.open_tab("/kiln").is_visible("Stop loading")
    expect set_kiln(tess, Kiln { ..plain_kiln, height: 50 }) fails e
      and e.message == "The kiln is being loaded, so it can't be measured."
    expect tom.send(Server.loads.start_loading(at_first)) fails e
      and e.message == "The kiln is already being loaded."

    tab = tom.open_tab("/kiln")
    for button in ["Stop loading", "Keep loading", "Stop loading", "Stop"] { tab.click(button) }
    expect tab.count(css(".being-loaded")) == 0 and seen_proposal(tess).value == at_first.value
    wait(10m)
    expect tess.send(Server.firings.list()).is_empty() and since.outgoing_calls("MAIL").is_empty()
    expect ann.send(editing).height == 11

    start_next(tess)
    confirm_held(tom)
    expect tess.send(Server.firings.in_kiln())?.number == 1
  })
}

test "a screen that's behind can't stop or confirm a later loading, even of the same pots" {
  play(() => {
    tess = four_pots().tess
    start_next(tess)
    earlier = seen_held(tess)
    stop_held(tess)
    expect tess.send(Server.loads.confirm(earlier)) fails e
      and e.message == "Nothing is being loaded. Start loading first."
    start_next(tess)
    expect tess.send(Server.loads.stop_loading(earlier.value.number)) fails e
      and e.message == "That load is no longer being loaded."
    expect tess.send(Server.loads.confirm(earlier)) fails e and e.code == "changed_elsewhere"
  })
}

test "a technician who has been disabled can't start or confirm a load, and another can finish it" {
  play(() => {
    (tess, admin) = (four_pots().tess, signed_in("admin"))
    starting = Server.loads.start_loading(seen_proposal(tess))
    tess.send(starting)
    confirming = Server.loads.confirm(seen_held(tess))
    admin.send(Server.people.set_disabled(id_of(admin, "tess"), true))
    expect tess.send(starting) fails e and e.kind is :signed_out
    expect tess.send(confirming) fails e and e.kind is :signed_out
    confirm_held(admin)
  })
}

test "when stopping races with confirming, exactly one of them wins" {
  play(() => {
    tess = four_pots().tess
    start_next(tess)
    calls = [
      tess.new_call(Server.loads.confirm(seen_held(tess))),
      tess.new_call(Server.loads.stop_loading(1)),
    ]
    accepted = simulate(only: [], () => tasks.map(calls, call => call.send().status() == 200))
    expect accepted[0] != accepted[1] and tess.send(Server.loads.upcoming()).held is none
    expect (tess.send(Server.firings.in_kiln()) is none) == accepted[1]
    expect (tess.send(Server.loads.proposal()) is none) == accepted[0]
  })
}

// ## Whatever happens meanwhile

// Coarse sizes, so that shelves fill up and heights tie.
type Steps = Int where 1 <= it <= 4

data Sample { height: Steps, width: Steps }

type Ticket = Int where 1 <= it <= 7

type Event =
  | list(Sample)
  | correct(Ticket, Sample)
  | remove(Ticket)
  | set_aside(Ticket)
  | put_back(Ticket)
  | measure(Steps)
  | crash

type Extras = List<Sample> where it.size <= 3
type Events = List<Event> where it.size <= 10

fn details_of(sample: Sample) -> Details { sized("Pot", 4 * sample.height, 70 * sample.width) }

// Returns the ticket that was set aside, if any. Only the load is judged, so a refusal is let by.
fn go_through(studio: Studio, event: Event) -> Int? {
  match event {
    :list(sample) => _ = studio.bo.send(Server.pots.add(details_of(sample)))
    :correct(ticket, sample) => {
      change = Edit.of((try look_up(studio, ticket)).details, details_of(sample))
      for maker in [studio.ann, studio.bo] {
        _ = maker.post_call(Server.pots.update(ticket, change))
      }
    }
    :remove(ticket) => {
      seen = Seen.of(try look_up(studio, ticket))
      for maker in [studio.ann, studio.bo] { _ = maker.post_call(Server.pots.remove(seen)) }
    }
    :set_aside(ticket) => {
      reply = studio.tess.post_call(
        Server.shelf_list.set_aside(Seen.of(try look_up(studio, ticket)), "Damp")
      )
      if reply.status() == 200 { return ticket }
    }
    :put_back(ticket) => {
      _ = studio.tess.post_call(Server.shelf_list.put_back(Seen.of(SeenAside {
        ticket,
        reason: "Damp",
      })))
    }
    :measure(size) => {
      was = studio.tess.send(Server.kiln.dimensions())
      now = Kiln { ..plain_kiln, height: 15 * size }
      _ = studio.tess.post_call(Server.kiln.measure(Edit.of(was, some(now))))
    }
    :crash => {
      kill()
      start([])
    }
  }

  none
}

fn look_up(studio: Studio, ticket: Int) -> SeenPot? {
  listed = studio.tess.send(Server.shelf_list.everything())
  SeenPot { ticket, details: (try listed.first_where(it => it.ticket == ticket)).details }
}

fn pots_by_shelf(plan: Plan) -> List<List<PlacedPot>> { plan.shelves.map(shelf => shelf.pots) }

test "a confirmed load is what loading started with, less the pots set aside since" (
  extras: Extras,
  events: Events,
) with test_tabs {
  set_time_limit(3m)
  play(() => {
    studio = four_pots()
    for sample in extras { _ = go_through(studio, :list(sample)) }
    var in_the_kiln = pots_by_shelf(seen_proposal(studio.tess).value)
    tab = studio.tess.open_tab("/kiln")
    tab.click("Start loading")

    for event in events {
      taken_out = go_through(studio, event) else continue
      for edit shelf in in_the_kiln { shelf.retain(pot => pot.ticket != taken_out) }
      in_the_kiln.retain(shelf => not shelf.is_empty())
    }

    tab.reload()
    expect tab.is_visible("Confirm this load") != in_the_kiln.is_empty()
    if in_the_kiln.is_empty() { return }
    tab.click("Confirm this load")
    tab.click("Confirm")
    fired = studio.tess.send(Server.firings.one(1)).plan
    expect pots_by_shelf(fired) == in_the_kiln and fired.kiln == plain_kiln
    for i, shelf in fired.shelves {
      expect shelf.number == fired.shelves.size - i
      expect shelf.height == shelf.pots.map(pot => pot.details.height).max()
    }
  })
}
