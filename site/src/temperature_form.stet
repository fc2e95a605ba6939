// The form where a technician changes the temperature of the load that's being loaded.
import editing { Draft }
import widgets/dialog
import ../../src/loads { HeldLoad }
import ./layout { Field }
import ./plan_view { shared_range }

pub view TemperatureDialog(held: HeldLoad, on.close) {
  var draft = Draft.of(held.plan.temperature)

  <dialog.Dialog aria-label="The load's temperature" class="form-dialog" on.close={on.close()}>
    <form
      edits={edit @draft}
      key={held.number}
      on.submit={
        await Server.loads.change_temperature(held.number, form)
        await on.close()
      }
    >
      <hgroup>
        <h2>"The load's temperature"</h2>
        if shared_range(held.plan) is some((lowest, highest)) {
          <p>"Its pots share {lowest}–{highest} °C."</p>
        } else {
          <p>"Its pots share only {held.plan.temperature} °C."</p>
        }
      </hgroup>
      <Field label="Temperature (°C)" value={edit @draft} inputmode="numeric" required autofocus/>
      <footer>
        <button type="button" on.click={on.close()}>"Cancel"</button>
        <button class="primary">"Save"</button>
      </footer>
    </form>
  </dialog.Dialog>
}
