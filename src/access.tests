import calls { Edit }
import server/access_test { Customer }
import server/scenarios { Reply, TestClient, anonymous }
import server/two_worlds
import ./account { joined, signed_in }
import ./kiln { set_kiln, small_kiln }
import ./loads { confirm_held, confirm_next, fire_next, seen_held, set_temperature, start_next }
import ./main { play }
import ./people { invited }
import ./pot { Details }
import ./pots { list_pot, seen_pot, sized }
import ./shelf_list { return_to_queue }

// This fails if a user can see or change what's another's, or use what's only for staff. It finds
// each export by itself. What the studio is meant to share is listed here.
test "each route keeps users apart" with scenarios {
  set_time_limit(5m)
  access_test.run(play, set_up_users, [
    :shared("/_calls/account/join"),
    :shared("/_calls/reset/*"),
    :shared("/_calls/loads/proposal"),
    :shared("/_calls/loads/upcoming"),
    :shared("/_calls/firings/*"),
    :shared("/_calls/shelf_list/everything"),

    // A load's temperature depends on others' pots. `mine` claims that its rows are the user's own.
    :shared_reply("/_calls/pots/mine"),
  ])
}

// The test above lets a `:shared` route send anything. This one plays a scene twice, changing only
// a secret, and fails if any route then sends an outsider something different.
test "only staff can tell what a member's email address is" with scenarios {
  set_time_limit(5m)
  two_worlds.run(play, worlds => {
    (admin, (bo, _)) = (signed_in("admin"), invited("bo"))
    _ = worlds.secretly_either(
      owner: admin,
      outsiders: [bo, anonymous()],
      () => admin.post_call(Server.people.invite("Ann", "ann@example.com", :member)),
      () => admin.post_call(Server.people.invite("Ann", "amy@example.com", :member)),
    )

    use_each_pot_route(bo, "bo")
    set_kiln(admin, small_kiln)
    expect start_next(bo) fails e and e.kind is :forbidden
    start_next(admin)
    expect set_temperature(bo, 1220) fails e and e.kind is :forbidden
    expect confirm_held(bo) fails e and e.kind is :forbidden
  })
}

// In the test above, the secret address is only invited. Here its owner has pots at every stage, so
// a route that tells a member who made a pot is tried too. Signing in is left to that test, since
// here Bo would be handed the request that has her password.
test "a maker's pots don't give away their email address" with scenarios {
  set_time_limit(5m)
  two_worlds.run(
    play,
    worlds => {
      (admin, (bo, _)) = (signed_in("admin"), invited("bo"))
      set_kiln(admin, small_kiln)
      _ = worlds.secretly_either(
        owner: admin,
        outsiders: [bo, anonymous()],
        () => become_a_maker(admin, "ann"),
        () => become_a_maker(admin, "amy"),
      )

      use_each_pot_route(bo, "bo")
      expect bo.send(Server.loads.stop_loading(3)) fails e and e.kind is :forbidden
      expect bo.send(Server.loads.change_temperature(3, Edit.of(1220, 1230))) fails e
        and e.kind is :forbidden
      for ticket in 1..=5 {
        expect return_to_queue(bo, ticket, "Damp") fails e and e.kind is :forbidden
        expect bo.send(Server.pots.collect(ticket)) fails e and e.kind is :forbidden
      }
    },
    except: ["POST /_calls/account/sign_in"],
  )
}

// Whatever the mailbox, her name is Potter. Her pots end up collected, ready, in the kiln, set
// aside and waiting.
fn become_a_maker(admin: TestClient, mailbox: Str) -> Reply {
  (maker, _) = invited(mailbox)
  _ = maker.send(Server.account.rename(Edit.of(Text(mailbox), "Potter")))
  for _ in 0..5 { _ = list_pot(maker, "Urn", 38, 400) }
  for _ in 0..2 { fire_next(admin) }
  confirm_next(admin)
  admin.send(Server.shelf_list.set_aside(seen_pot(maker, 4), "Damp"))
  maker.post_call(Server.pots.collect(1))
}

const not_for_visitors = """
  /_calls/* except /_calls/account/join /_calls/account/sign_in /_calls/reset/* /_calls/session
  /_calls/sign_out
  """

// List what a lower role may use after `except`, so that a route that's added later is refused too.
const only_for_admins = """
  /_calls/people/* except /_calls/people/list /_calls/people/invite /_calls/people/withdraw
  /_calls/people/set_disabled
  """

// This is called for each of two users, on one server. If the test can't make an export work, it
// prints a line to add here, and a release waits for that.
fn set_up_users(name: Str) -> Customer {
  (user, signed_out, admin) = (joined(name), joined("old-{name}"), signed_in("admin"))
  expect signed_out.post("/_calls/sign_out", "").status() == 204
  ((clerk, _), (leaver, leaver_id)) =
    (invited("clerk-{name}", :technician), invited("left-{name}", :technician))
  set_kiln(clerk, small_kiln)
  use_each_pot_route(user, name)
  _ = list_pot(leaver, "Left by {name}", 10, 100)
  start_next(clerk)
  set_temperature(clerk, 1220)
  clerk.send(Server.loads.stop_loading(seen_held(clerk).value.number))
  while clerk.send(Server.loads.proposal()) is not none { fire_next(clerk) }
  user.send(Server.pots.collect(user.send(Server.pots.mine())[0].ticket))
  damp = list_pot(user, "Damp pot of {name}", 10, 100)
  clerk.send(Server.shelf_list.set_aside(seen_pot(user, damp), "Damp"))
  Customer {
    people: [user],
    staff: [copy admin, copy clerk],  // They may see every user's data.
    staff_only: [
      "/_calls/people/*", "/_calls/kiln/measure", "/_calls/loads/start_loading",
      "/_calls/loads/change_temperature", "/_calls/loads/stop_loading", "/_calls/loads/confirm",
      "/_calls/loads/unload", "/_calls/shelf_list/set_aside", "/_calls/shelf_list/put_back",
    ],
    refused: [
      (signed_out, not_for_visitors),
      (anonymous(), not_for_visitors),
      (clerk, only_for_admins),
    ],
    leavers: [(leaver, admin.new_call(Server.people.set_disabled(leaver_id, true)))],
  }
}

fn use_each_pot_route(owner: TestClient, name: Str) {
  owner.send(Server.pots.remove(seen_pot(owner, list_pot(owner, "Cup of {name}", 10, 100))))
  jug = seen_pot(owner, list_pot(owner, "Jug of {name}", 18, 150)).value
  ranged = Details { ..sized(name, 19, 150), lowest: 1200, highest: 1260 }
  _ = owner.send(Server.pots.update(jug.ticket, Edit.of(jug.details, copy ranged)))
  owner.send(Server.pots.remove(seen_pot(owner, owner.send(Server.pots.add(ranged)))))
}
