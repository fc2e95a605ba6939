// The mail that tells a maker that their pots are out of the kiln.
import error
import json { Json }
import smtp
import server/jobs
import server/mail
import server/saved_state { Tx }
import ../share/names { isolated }
import ./mail_settings { Mailer }
import ./pot { Pot }
import ./state { database, State }

data Notice { firing: Int, maker_id: Text }

Notice is Json { is_saved = true }

data Notices {}

Notices is jobs.Queue {
  name = "ready"
  Value = Notice
}

// Call this in the change that unloads the kiln, so that a crash can't lose the mail.
pub fn tell_makers(db: State, edit tx: Tx, firing: Int) {
  for maker_id in Set.of(uncollected(db, firing).map(((_, pot)) => pot.owner_id)) {
    Notices {}.add(edit tx, "studio", Notice { firing, maker_id })
  }
}

fn uncollected(db: State, firing: Int) -> List<(Int, Pot)> {
  db.pots.all_with_key(it => it.load, firing).to_list()
}

// Sends the mail until the server stops. account_mail.stet logs what's wrong with the settings.
pub fn send_all() {
  (mailer, site_url) = (mail_settings.mailer(), mail_settings.site_url()) catch _ { return }
  Notices {}.run_calls(database, :one_peer, job => send(mailer, site_url, job.value))
}

// If this fails, it's called again later, and by then they may have left or collected their pots.
fn send(mailer: Mailer, site_url: Href, notice: Notice) {
  maker = database.members().get(notice.maker_id) else return
  lines = uncollected(database.state(), notice.firing)
    .filter(((_, pot)) => pot.owner_id == maker.id)
    .map(((ticket, pot)) => "#{ticket} {isolated(pot.details.name)}\n")
  if maker.disabled or lines.is_empty() { return }

  address = smtp.Address.parse_international(maker.name)
    else fail jobs.give_up(error.other("a maker's address can't be mailed"))
  fired_as = database.state().loads
      .read(notice.firing, load => "{load.kind.name} at {load.temperature} °C")
    else panic("a load is never removed")
  link: Href = "{site_url}/firings/{notice.firing}"
  message = smtp.Mail {
    sender: smtp.Mailbox { name: "Waiting for the Kiln", address: mailer.sender },
    to: [smtp.Mailbox { name: "", address }],
    subject: "Your pots are out of the kiln",
    text: "Ready to collect from firing {notice.firing} ({fired_as}):\n\n{lines.join("")}\n{link}\n",
  }

  jobs.require_sent(mail.try_send_smtp(mailer.relay, "", message))
}
