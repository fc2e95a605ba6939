// The form that lists a pot.
import editing { Draft }
import widgets/dialog
import widgets/toasts
import ../../src/pot { Details }
import ../../src/pots
import ./layout { Field }

pub view NewPotDialog(on.close) {
  var draft = Draft<Details>.blank()

  <dialog.Dialog aria-label="List a pot" class="pot-dialog" on.close={on.close()}>
    <form
      edits={edit @draft}
      key={1}
      on.submit={
        ticket = await Server.pots.add(form)
        toasts.show("Listed. Put ticket #{ticket} with your pot.", kind: :success, duration: 10s)
        await on.close()
      }
    >
      <h2>"List a pot"</h2>
      <PotFields pot={edit @draft}/>
      <footer>
        <button type="button" on.click={on.close()}>"Cancel"</button>
        <button class="primary">"Add to the queue"</button>
      </footer>
    </form>
  </dialog.Dialog>
}

view PotFields(edit pot: Draft<Details>) {
  <Field label="Name" value={edit @pot.name} placeholder="Breakfast bowl" required autofocus/>
  <Field label="Height (cm)" value={edit @pot.height} inputmode="numeric" required/>
  <Field label="Shelf area (cm²)" value={edit @pot.area} inputmode="numeric" required/>
  <Field label="Temperature (°C)" value={edit @pot.temperature} inputmode="numeric" required/>
  <Field label="Note for the technician" value={edit @pot.note} placeholder="The glaze may run"/>
}
