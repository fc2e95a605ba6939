// Scenes run the real main on a simulated network, disk and clock.
import server/members
import server/rules
import server/scenarios
import ./account { joined }  // so that stet eval has it
import ./loading { four_pots }
import ./people { id_of }
import ./shelf_list

// Starts the server and runs a scene. Put any settings that the server needs here, as in "LIMIT=5".
pub fn play(scene: fn()) { scenarios.run(main, settings: test_settings(), scene) }

pub fn test_settings() -> List<Text> {
  [
    "ADMIN_EMAIL=admin@example.com",
    "ADMIN_PASSWORD=a-password",
    "SMTP={scenarios.mail_relay_address("smtp")}",
    "MAIL_FROM=app@example.com",
    "SITE_URL=https://app.example",
  ]
}

fn disable_as_an_earlier_release_did(id: Str) {
  with saved_state.Store = database.open(state.store_options) {
    database.change(rules.no_caller(), (_, tx) => {
      members.disable(edit tx, id, members.allowed_by_app(), database)
    })
  }
}

// The arguments are the ids of the members to disable first.
fn main_after_an_earlier_release() -> u8 {
  for id in Env.args() {
    disable_as_an_earlier_release_did(id) catch _ { return 1 }
  }

  main()
}

test "the pots of a member whom an earlier release disabled are set aside at the start"
    with scenarios {
  scenarios.run(main_after_an_earlier_release, settings: test_settings(), () => {
    tess = four_pots().tess
    bo_id = id_of(tess, "bo")
    scenarios.kill()
    scenarios.start([copy bo_id])
    expect tess.send(Server.shelf_list.everything()).map(pot => pot.ticket) == [1, 2]
    tess.send(Server.people.set_disabled(bo_id, false))
    expect tess.send(Server.shelf_list.everything()).map(pot => pot.place)
      == [:due(1), :due(1), :set_aside("Account disabled"), :set_aside("Account disabled")]
  })
}
