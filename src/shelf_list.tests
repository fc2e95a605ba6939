import calls { Edit }
import tasks
import test_tabs { css }
import server/scenarios { TestClient, wait }
import ./account { joined, signed_in }
import ./kiln { set_kiln, small_kiln }
import ./loading { four_pots }
import ./loads { Studio, busy_studio, confirm_next, fire_next, seen_proposal, start_next }
import ./main { play }
import ./people { id_of }
import ./planner { Sample }
import ./pots { list_pot, seen_pot, sized }

with scenarios

test "the list has every unfired pot, oldest first, with a count for each kind" with test_tabs {
  play(() => {
    Studio { tess, bo, .. } = busy_studio()
    tab = bo.open_tab("/shelf")
    expect tab.texts(css(".stats dt, .stats dd")) == ["Glaze", "7 pots"]
    confirm_next(tess)
    tab.reload()
    expect tab.texts(css(".pot-name")) == ["#1 Urn", "#3 Cup", "#7 Planter"]
    expect tab.texts(css("tbody tr:last-child > *"))[..8]
      == ["#7 Planter", "ann", "Glaze", "1220 °C", "20 cm", "300 cm²", "now", "After 1 other load"]
    tab.type("Search", "cup")
    expect tab.texts(css(".pot-name")) == ["#3 Cup"]
    expect not tab.is_visible("Set aside Cup #3")
    expect joined("cy").send(Server.shelf_list.everything()).size == 3
  })
}

test "a pot is found by its ticket, as that's written everywhere" with test_tabs {
  play(() => {
    tab = busy_studio().bo.open_tab("/shelf")
    tab.type("Search", "#5")
    expect tab.texts(css(".pot-name")) == ["#5 Jug"]
  })
}

// The times are left out, since only the page knows how they're worded.
test "a row of either table is found by what any of its cells says" with test_tabs {
  play(() => {
    Studio { tess, bo, .. } = busy_studio()
    fire_next(tess, "All came out well")
    confirm_next(tess)
    (address, time_column) = each(("/shelf", 7), ("/firings", 2))
    tab = bo.open_tab(address)
    first_cells = css("tbody tr > :first-child")
    for row, name in tab.texts(first_cells) {
      tab.type("Search", "")
      cells = css("tbody tr:nth-child({row + 1}) > :not(:nth-child({time_column}))")
      for words in tab.texts(cells) {
        tab.type("Search", words)
        expect tab.texts(first_cells).has(name)
      }
    }
  })
}

test "a pot that's set aside leaves the load, and a technician puts it back in its old place"
    with test_tabs {
  play(() => {
    Studio { tess, ann, bo } = busy_studio()
    kiln_room = tess.open_tab("/kiln")
    kiln_room.click("Set aside Vase #2")
    kiln_room.type("Why? (everyone sees it)", "Still damp")
    kiln_room.click("Set it aside")
    expect kiln_room.texts(css(".shelf .name")) == ["#3 Cup"]

    onlooker = ann.open_tab("/shelf")
    expect onlooker.is_visible("Still damp") and not onlooker.is_visible("Put back Vase #2")
    expect onlooker.texts(css(".stats dd")) == ["6 pots"]
    expect not ann.open_tab("/kiln").is_visible("Set aside Cup #3")

    maker = bo.open_tab("/")
    expect maker.is_visible("Still damp") and maker.is_visible("Edit Vase #2")
    kiln_room.click("Shelf list")
    kiln_room.click("Put back Vase #2")
    expect seen_proposal(tess).value.first_ticket == 2
  })
}

test "a maker can edit a pot that's set aside, but has to ask a technician to put it back"
    with test_tabs {
  play(() => {
    Studio { tess, ann, .. } = four_pots()
    tess.send(Server.shelf_list.set_aside(seen_pot(ann, 1), "wrong clay"))
    expect return_to_queue(ann, 1, "wrong clay") fails e
      and e.kind is :forbidden
      and e.message == "Ask a technician to put that pot back."
    expect not ann.open_tab("/shelf").is_visible("Put back Vase #1")
    tab = ann.open_tab("/")
    expect not tab.is_visible("Put back Vase #1") and tab.is_visible("Remove Vase #1")
    expect tab.is_visible("Ask a technician to put it back.")

    vase = seen_pot(ann, 1).value.details
    _ = ann.send(Server.pots.update(1, Edit.of(vase, Details { ..vase, note: "It's stoneware" })))
    expect ann.send(Server.pots.mine())[0].place == :set_aside("wrong clay")
    tess.open_tab("/shelf").click("Put back Vase #1")
    expect seen_proposal(tess).value.first_ticket == 1
  })
}

test "a pot isn't put back by someone who hasn't seen why it's now set aside" with test_tabs {
  play(() => {
    Studio { tess, bo, .. } = busy_studio()
    signed_in("admin").send(Server.people.set_role(id_of(tess, "bo"), :technician))
    tess.send(Server.shelf_list.set_aside(seen_pot(bo, 2), "Still damp"))
    (maker, kiln_room) = (signed_in("bo").open_tab(each("/", "/shelf")), tess.open_tab("/shelf"))

    // The maker, who is a technician too, presses before their page has heard of the new reason, or
    // without noticing it.
    maker.set_network(:offline)
    kiln_room.click("Put back Vase #2")
    tess.send(Server.shelf_list.set_aside(seen_pot(bo, 2), "Wrong clay, so it would melt"))
    maker.set_network(:ok)
    wait(each(0s, 1m))
    maker.click("Put back Vase #2")
    wait(1m)
    expect seen_proposal(tess).value.first_ticket == 3
    expect maker.is_visible("Wrong clay, so it would melt")

    maker.click("Put back Vase #2")
    expect seen_proposal(tess).value.first_ticket == 2
  })
}

fn put_aside(asker: TestClient, seen: Seen<SeenPot>) {
  asker.send(Server.shelf_list.set_aside(seen, "Cracked"))
}

const why = "Why? (everyone sees it)"

test "the form to set a pot aside stays open when its shelf is renumbered" with test_tabs {
  play(() => {
    Studio { tess, ann, bo } = busy_studio()
    tab = tess.open_tab("/kiln")
    tab.click("Set aside Jug #5")
    tab.type(why, "Cracked")
    for ticket in [4, 6] { ann.send(Server.pots.remove(seen_pot(ann, ticket))) }
    wait(1m)
    expect tab.texts(css(".shelf h3")) == ["Shelf 1 (bottom)"]
    tab.click("Set it aside")
    expect bo.send(Server.pots.mine())[1].place == :set_aside("Cracked")
  })
}

test "the form closes if someone else sets its pot aside, and stays closed" with test_tabs {
  play(() => {
    Studio { tess, bo, .. } = busy_studio()
    tab = tess.open_tab(each("/kiln", "/shelf"))
    tab.click("Set aside Jug #5")
    tab.type(why, "Chipped")
    put_aside(tess, seen_pot(bo, 5))
    wait(1m)
    expect tab.screen().contains("You had typed: “Chipped”")
    return_to_queue(tess, 5)
    wait(1m)
    expect tab.is_visible("Set aside Jug #5") and not tab.is_visible("Set it aside")
  })
}

test "a pot that was edited before its form was opened isn't set aside unnoticed" with test_tabs {
  play(() => {
    Studio { tess, bo, .. } = busy_studio()
    tab = tess.open_tab(each("/kiln", "/shelf"))
    _ = bo.send(Server.pots.update(5, Edit.of(sized("Jug", 18, 150), sized("Jug", 17, 150))))
    wait(1m)
    tab.click("Set aside Jug #5")
    tab.type(why, "Cracked")
    tab.click("Set it aside")
    expect tab.screen().contains("this has changed since you opened it")
  })
}

type Crowd = List<Sample> where it.size <= 6

// The jug is the oldest pot that fits, so it's always in the proposal. The urns ahead of it put it
// on the shelf list's second page until they're removed.
test "only a change to the pot itself gets in the way of setting it aside" (
  others: Crowd,
  is_edited: Bool,
) with test_tabs {
  set_time_limit(2m)
  play(() => {
    (tess, ann) = (signed_in("admin"), joined("ann"))
    set_kiln(tess, small_kiln)
    urn_count = each(0, 10)
    for _ in 0..urn_count { _ = list_pot(ann, "Urn", 39, 100) }
    jug = seen_pot(ann, list_pot(ann, "Jug", 8, 150)).value
    tab = tess.open_tab(if urn_count == 0 { "/kiln" } else { "/shelf" })
    if urn_count > 0 {
      tab.type("Rows per page", "10")
      tab.click("Next page")
    }

    tab.click("Set aside Jug #{jug.ticket}")
    tab.type(why, "Cracked")

    for other in others {
      _ = list_pot(ann, "Other", other.height, other.width * other.width)
    }

    if urn_count > 0 { ann.send(Server.pots.remove(seen_pot(ann, 1))) }
    if is_edited {
      _ = ann.send(Server.pots.update(jug.ticket, Edit.of(jug.details, sized("Jug", 9, 150))))
    }

    wait(5s)
    tab.click("Set it aside")
    if is_edited {
      expect tab.screen().contains("this has changed since you opened it")
      tab.click("Set it aside")
    }

    own = ann.send(Server.pots.mine()).first_where(it => it.ticket == jug.ticket)
    expect own?.place == :set_aside("Cracked")
  })
}

pub fn return_to_queue(asker: TestClient, ticket: Int, reason: Str = "Cracked") {
  asker.send(Server.shelf_list.put_back(Seen.of(SeenAside { ticket, reason })))
}

test "only a technician sets aside a waiting pot, or puts it back" {
  play(() => {
    Studio { tess, ann, bo } = busy_studio()
    expect put_aside(bo, seen_pot(ann, 3)) fails e and e.kind is :forbidden
    expect put_aside(ann, seen_pot(ann, 3)) fails e and e.kind is :forbidden
    put_aside(tess, seen_pot(ann, 3))
    for member in [copy ann, bo] {
      expect return_to_queue(member, 3) fails e and e.kind is :forbidden
    }

    return_to_queue(tess, 3)

    cup = seen_pot(ann, 3)
    _ = ann.send(Server.pots.update(3, Edit.of(cup.value.details, sized("New cup", 8, 60, 1000))))
    expect put_aside(tess, cup) fails e and e.code == "changed_elsewhere"

    confirm_next(tess)
    expect put_aside(tess, seen_pot(ann, 6)) fails e
      and e.message == "That pot is no longer waiting."
    expect return_to_queue(tess, 6) fails e and e.message == "That pot is no longer set aside."
  })
}

// ## Disabling

fn set_disabled(technician: TestClient, name: Str, is_disabled: Bool) {
  technician.send(Server.people.set_disabled(id_of(technician, name), is_disabled))
}

test "a disabled member's pots are set aside, and are off the list until they're enabled"
    with test_tabs {
  play(() => {
    Studio { tess, ann, bo } = four_pots()
    tess.send(Server.shelf_list.set_aside(seen_pot(bo, 4), "cracked"))
    start_next(tess)
    (kiln_room, list) = (tess.open_tab("/kiln"), ann.open_tab("/shelf"))
    set_disabled(tess, "bo", true)
    wait(1m)
    expect kiln_room.texts(css(".shelf .name")) == ["#1 Vase", "#2 Mug"]
    expect list.texts(css(".pot-name")) == ["#1 Vase", "#2 Mug"]
    expect return_to_queue(bo, 4, "cracked") fails e and e.kind is :signed_out
    expect return_to_queue(tess, 4, "cracked") fails e
      and e.message == "That pot stays set aside while its maker's account is disabled."

    set_disabled(tess, "bo", false)
    wait(1m)
    expect list.texts(css(".pot-name"))[2..] == ["#3 Bowl", "#4 Tile"]
    expect list.texts(css("tbody .badge"))[2..] == ["Set aside", "Set aside"]
    expect list.texts(css(".why")) == ["Account disabled", "cracked"]
  })
}

test "nothing that races with disabling a member leaves a pot of theirs to be loaded" {
  play(() => {
    Studio { tess, bo, .. } = four_pots()
    tess.send(Server.shelf_list.set_aside(seen_pot(bo, 4), "Damp"))
    other = each(
      bo.new_call(Server.pots.add(sized("Cup", 9, 100))),
      tess.new_call(Server.shelf_list.put_back(Seen.of(SeenAside { ticket: 4, reason: "Damp" }))),
      tess.new_call(Server.loads.start_loading(seen_proposal(tess))),
    )

    racing = [tess.new_call(Server.people.set_disabled(id_of(tess, "bo"), true)), other]
    _ = simulate(only: [], () => tasks.map(racing, call => call.send()))
    upcoming = tess.send(Server.loads.upcoming())
    plan = upcoming.held?.plan else upcoming.proposal else panic("Ann's pots are waiting")
    expect plan.shelves.flat_map(shelf => shelf.pots).map(pot => pot.maker) == ["ann", "ann"]
    expect upcoming.held is none or upcoming.proposal is none
  })
}
