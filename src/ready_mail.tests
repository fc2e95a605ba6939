import tasks
import server/scenarios { Checkpoint, checkpoint, kill, last_as_reply, set_peer, start, wait }
import ./kiln { technician_with_kiln }
import ./loads { Studio, busy_studio, confirm_next, fire_next, unload_kiln }
import ./main { play }
import ./people { id_of }
import ./pots { list_pot }
import ./firings

with scenarios

fn mail_count(since: Checkpoint, name: Str) -> Int {
  since.outgoing_calls("MAIL {name}@example.com").size
}

test "each maker gets one mail about their own pots, when the kiln is unloaded" {
  play(() => {
    Studio { tess, .. } = busy_studio()
    since = checkpoint()
    confirm_next(tess)
    wait(1m)
    expect mail_count(since, "ann") == 0
    unload_kiln(tess)
    wait(1m)
    expect ["ann", "bo", "tess"].map(name => mail_count(since, name)) == [1, 1, 0]
    expect last_as_reply(since.outgoing_calls("MAIL ann@example.com")).body.lines() == [
      "Ready to collect from firing 1 (glaze at 1220 °C):",
      "",
      "#4 Plate",
      "#6 Bowl",
      "",
      "https://app.example/firings/1",
    ]
  })
}

test "the mail outlasts a crash, and isn't sent to someone who has been disabled" {
  play(() => {
    Studio { tess, .. } = busy_studio()
    bo = tess.send(Server.people.list()).first_where(it => it.name == "bo") else panic("no Bo")
    confirm_next(tess)
    tess.send(Server.people.set_disabled(bo.id, true))
    since = checkpoint()
    unload_kiln(tess)
    kill()
    start([])
    wait(10m)
    expect mail_count(since, "ann") > 0 and mail_count(since, "bo") == 0
  })
}

test "when two presses race to unload the kiln, one is refused and each maker gets one mail" {
  play(() => {
    tess = technician_with_kiln()
    _ = list_pot(tess, "Jug", 18, 150)
    confirm_next(tess)
    since = checkpoint()
    replies = simulate(
      only: [],
      () => tasks.map_index(2, i => tess.post_call(Server.loads.unload(1, "Press {i}"))),
    )
    wait(1m)
    winner = replies.find_where(reply => reply.status() == 200) else panic("both were refused")
    expect replies[1 - winner].contains("has already been unloaded")
    expect tess.send(Server.firings.one(1)).note == "Press {winner}"
      and mail_count(since, "tess") == 1
  })
}

// ## Delayed mail

// Returns the pots that each of their mails lists.
pub fn mailed_pots(since: Checkpoint, name: Str) -> List<Text> {
  since.outgoing_calls("MAIL {name}@example.com").map(call => {
    last_as_reply([call]).body.lines().filter(line => line.starts_with("#")).join(", ")
  })
}

// Fires the first load while the relay is down, and brings it back after `meanwhile`.
fn after_an_outage(studio: Studio, meanwhile: fn()) -> Checkpoint {
  since = checkpoint()
  set_peer("smtp", :down)
  fire_next(studio.tess)
  wait(1m)
  meanwhile()
  expect since.outgoing_calls("MAIL").is_empty()
  set_peer("smtp", :ok)
  wait(30m)
  since
}

test "a delayed mail lists only what's still there, and isn't sent if it's all been collected" {
  play(() => {
    studio = busy_studio()
    (collected, mails): (List<Int>, List<Text>) =
      each(([], ["#4 Plate, #6 Bowl"]), ([4], ["#6 Bowl"]), ([4, 6], []))
    since = after_an_outage(studio, () => {
      for ticket in collected { studio.ann.send(Server.pots.collect(ticket)) }
    })

    expect mailed_pots(since, "ann") == mails
    expect mailed_pots(since, "bo") == ["#2 Vase, #5 Jug"]
  })
}

test "a delayed mail doesn't list the next load's pots, or go to someone who has been disabled since" {
  play(() => {
    studio = busy_studio()
    since = after_an_outage(studio, () => {
      confirm_next(studio.tess)
      studio.tess.send(Server.people.set_disabled(id_of(studio.tess, "bo"), true))
    })

    expect mailed_pots(since, "ann") == ["#4 Plate, #6 Bowl"] and mail_count(since, "bo") == 0
  })
}

test "makers are mailed just when the unloading was saved, whatever fails" {
  set_time_limit(3m)
  play(() => {
    Studio { tess, ann, .. } = busy_studio()
    confirm_next(tess)
    since = checkpoint()
    simulate(() => {
      _ = tess.post_call(Server.loads.unload(1, ""))
      wait(2s)
    })

    wait(30m)
    is_unloaded = ann.send(Server.firings.in_kiln()) is none
    for (name, listed) in [("ann", "#4 Plate, #6 Bowl"), ("bo", "#2 Vase, #5 Jug")] {
      mails = mailed_pots(since, name)
      expect mails.is_empty() != is_unloaded and mails.all(mail => mail == listed)
    }
  })
}
