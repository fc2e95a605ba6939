// Taking a pot out of the queue, and putting it back.
import calls
import icons { Icon }
import widgets/dialog
import ../../src/pots { SeenPot }
import ../../src/shelf_list { SeenAside }
import ./layout { Field }

pub view SetAsideButton(pot: SeenPot) {
  live label = "{pot.details.name} #{pot.ticket}"
  live decision = calls.deciding_on(pot)
  var is_asking = false

  <button
    class="ghost small icon"
    aria-label="Set aside {@label}"
    data-tip="Set aside"
    on.click={@is_asking = true}
  >
    <Icon name={icons.circle_pause}/>
  </button>
  if @is_asking {
    <dialog.Dialog aria-label="Set a pot aside" class="form-dialog" on.close={@is_asking = false}>
      <form
        on.submit={
          await Server.shelf_list.set_aside(@decision.seen, form)
          @is_asking = false
        }
      >
        <hgroup>
          <h2>"Set aside {@label}"</h2>
          <p>
            "It's left out of every load until you or its maker puts it back, in its old place."
          </p>
        </hgroup>
        <Field
          label="Why? (everyone sees it)"
          name="reason"
          placeholder="Still damp"
          required
          autofocus
        />
        <footer>
          <button type="button" on.click={@is_asking = false}>"Cancel"</button>
          <button class="primary">"Set it aside"</button>
        </footer>
      </form>
    </dialog.Dialog>
  }
}

pub view PutBackButton(pot: SeenAside, name: Str) {
  live decision = calls.deciding_on(pot)

  <button
    class="small"
    aria-label="Put back {name} #{pot.ticket}"
    on.click={await Server.shelf_list.put_back(@decision.seen)}
  >
    "Put back"
  </button>
}
