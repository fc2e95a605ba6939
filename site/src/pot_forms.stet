// The forms that list a pot and edit one.
import editing { Draft }
import widgets/dialog
import widgets/toasts
import ../../src/pot { Details }
import ../../src/pots
import ./pot_fields { PotFields }

pub view NewPotDialog(on.close) {
  var draft = Draft<Details>.blank()

  <dialog.Dialog aria-label="List a pot" class="form-dialog" on.close={on.close()}>
    <form
      edits={edit @draft}
      key={1}
      on.submit={
        ticket = await Server.pots.add(form)
        toasts.show("Listed. Put ticket #{ticket} with your pot.", kind: :success, duration: 10s)
        await on.close()
      }
    >
      <h2>"List a pot"</h2>
      <PotFields pot={edit @draft}/>
      <footer>
        <button type="button" on.click={on.close()}>"Cancel"</button>
        <button class="primary">"Add to the queue"</button>
      </footer>
    </form>
  </dialog.Dialog>
}

pub view EditPotDialog(ticket: Int, details: Details, on.close) {
  var draft = Draft.of(details)

  <dialog.Dialog aria-label="Edit a pot" class="form-dialog" on.close={on.close()}>
    <form
      edits={edit @draft}
      key={ticket}
      on.submit={
        await Server.pots.update(ticket, form)
        await on.close()
      }
    >
      <hgroup><h2>"Edit #{ticket}"</h2><p>"It keeps its place in the queue."</p></hgroup>
      <PotFields pot={edit @draft}/>
      <footer>
        <button type="button" on.click={on.close()}>"Cancel"</button>
        <button class="primary">"Save"</button>
      </footer>
    </form>
  </dialog.Dialog>
}
