import server/scenarios { Checkpoint, checkpoint, kill, last_as_reply, start, wait }
import ./loads { Studio, busy_studio, confirm_next, fire_next, unload_kiln }
import ./main { play }
import ./people

with scenarios

fn mail_count(since: Checkpoint, name: Str) -> Int {
  since.outgoing_calls("MAIL {name}@example.com").size
}

test "each maker gets one mail about their own pots, when the kiln is unloaded" {
  play(() => {
    Studio { tess, .. } = busy_studio()
    since = checkpoint()
    confirm_next(tess)
    wait(1m)
    expect mail_count(since, "ann") == 0
    unload_kiln(tess)
    wait(1m)
    expect ["ann", "bo", "tess"].map(name => mail_count(since, name)) == [1, 1, 0]
    expect last_as_reply(since.outgoing_calls("MAIL ann@example.com")).body.lines() == [
      "Ready to collect from firing 1:",
      "",
      "#4 Plate",
      "#6 Bowl",
      "",
      "https://app.example/firings/1",
    ]
  })
}

test "the mail outlasts a crash, and isn't sent to someone who has been disabled" {
  play(() => {
    Studio { tess, .. } = busy_studio()
    bo = tess.send(Server.people.list()).first_where(it => it.name == "bo") else panic("no Bo")
    tess.send(Server.people.set_disabled(bo.id, true))
    since = checkpoint()
    fire_next(tess)
    kill()
    start([])
    wait(10m)
    expect mail_count(since, "ann") > 0 and mail_count(since, "bo") == 0
  })
}
