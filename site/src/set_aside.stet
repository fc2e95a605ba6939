// Taking a pot out of the queue, and putting it back.
import calls
import icons { Icon }
import widgets/dialog
import ../../src/pots { SeenPot }
import ../../src/shelf_list { SeenAside }
import ./layout { Field, Name }

pub view SetAsideButton(ticket: Int, name: Str, on.ask) {
  <button
    class="ghost small icon"
    aria-label="Set aside {name} #{ticket}"
    data-tip="Set aside"
    on.click={on.ask()}
  >
    <Icon name={icons.circle_pause}/>
  </button>
}

// This goes outside a load, a shelf or a table's page, so that a form stays open if its pot moves
// to another. Each pot has a view from when it's shown, which notices a change from before its form
// was opened.
pub view SetAsideDialogs(pots: List<SeenPot>, edit asking_about: Int?) {
  // Otherwise the form would open by itself if its pot came back.
  task forget_a_pot_that_left {
    run while @asking_about is some(ticket) and not pots.any(pot => pot.ticket == ticket)

    @asking_about = none
  }

  for pot in pots key pot.ticket {
    <SetAsideDialog
      pot={pot}
      is_open={@asking_about == pot.ticket}
      on.close={@asking_about = none}
    />
  }
}

view SetAsideDialog(pot: SeenPot, is_open: Bool, on.close) {
  live decision = calls.deciding_on(pot)

  if not is_open { return }
  <dialog.Dialog aria-label="Set a pot aside" class="form-dialog" on.close={on.close()}>
    <form
      on.submit={
        await Server.shelf_list.set_aside(@decision.seen, form)
        await on.close()
      }
    >
      <hgroup>
        <h2>"Set aside "<Name name={pot.details.name}/>" #{pot.ticket}"</h2>
        <p>"It's left out of every load until a technician puts it back, in its old place."</p>
      </hgroup>
      <Field
        label="Why? (everyone sees it)"
        name="reason"
        placeholder="Still damp"
        required
        autofocus
      />
      <footer>
        <button type="button" on.click={on.close()}>"Cancel"</button>
        <button class="primary">"Set it aside"</button>
      </footer>
    </form>
  </dialog.Dialog>
}

pub view PutBackButton(pot: SeenAside, name: Str) {
  live decision = calls.deciding_on(pot)

  <button
    class="small"
    aria-label="Put back {name} #{pot.ticket}"
    on.click={await Server.shelf_list.put_back(@decision.seen)}
  >
    "Put back"
  </button>
}
