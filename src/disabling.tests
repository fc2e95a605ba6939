// The question that comes before anyone is disabled.
import test_tabs { css }
import server/scenarios { wait }
import ./account { joined, signed_in }
import ./kiln { set_kiln }
import ./loading { plain_kiln }
import ./loads { start_next }
import ./main { play }
import ./people { id_of, invited }
import ./pots { list_pot }
import ./shelf_list
import ./whereabouts { Whereabouts }

with scenarios

test "Disable asks before it takes a member's pots off the load, and Enable doesn't ask"
    with test_tabs {
  play(() => {
    ((tess, _), ann, bo) = (invited("tess", :technician), joined("ann"), joined("bo"))
    set_kiln(tess, plain_kiln)
    for maker in [ann, ann, bo, bo] { _ = list_pot(maker, "Mug", 10, 100) }
    start_next(tess)
    (held, aside) = (Whereabouts.being_loaded(1), Whereabouts.set_aside("Account disabled"))

    tab = tess.open_tab("/people")
    tab.click("Disable bo@example.com")
    expect tab.texts(css("dialog :is(h2, p)")) == [
      "Disable bo (bo@example.com)?",
      "Their waiting pots will be set aside, and any that are being loaded will come off that load. Enabling them again won't undo this.",
    ]
    tab.click("Cancel")
    expect bo.send(Server.shelf_list.everything()).map(pot => pot.place) == [held, held, held, held]

    tab.click("Disable bo@example.com")
    tab.click("Disable")
    expect bo.send(Server.pots.mine()) fails e and e.kind is :signed_out
    tab.click("Enable bo@example.com")
    expect tab.count(css("dialog")) == 0
    expect tess.send(Server.shelf_list.everything()).map(pot => pot.place)
      == [held, held, aside, aside]
  })
}

test "a yes still disables someone whom another technician disabled while the question was open"
    with test_tabs {
  play(() => {
    ((tess, _), admin, _) = (invited("tess", :technician), signed_in("admin"), joined("bo"))
    tab = tess.open_tab("/people")
    tab.click("Disable bo@example.com")
    admin.send(Server.people.set_disabled(id_of(admin, "bo"), true))
    wait(15s)
    tab.click("Disable")
    expect admin.send(Server.people.list()).filter(it => it.is_disabled).map(it => it.name)
      == ["bo"]
  })
}
