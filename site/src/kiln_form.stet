// The form where a technician enters the kiln's dimensions.
import editing { Draft }
import widgets/dialog
import ../../share/measures { Area, Kiln }
import ../../src/kiln
import ./layout { Field }
import ./pot_fields { AreaFields }

pub view KilnDialog(dimensions: Kiln?, on.close) {
  var draft = Draft.of(dimensions)

  <dialog.Dialog aria-label="The kiln's dimensions" class="form-dialog" on.close={on.close()}>
    <form
      edits={edit @draft}
      key={1}
      on.submit={
        await Server.kiln.measure(form)
        await on.close()
      }
    >
      <hgroup>
        <h2>"The kiln's dimensions"</h2>
        <p>"A load that has been confirmed stays as it is."</p>
      </hgroup>
      <div class="field-row">
        <Field
          label="Inside height (cm)"
          value={edit @draft.height}
          inputmode="numeric"
          required
          autofocus
        />
        <Field
          label="Shelves you have"
          value={edit @draft.shelf_count}
          inputmode="numeric"
          required
        />
        <Field label="Spacing (cm)" value={edit @draft.spacing} inputmode="numeric" required/>
      </div>
      <small class="muted">
        "Spacing is one shelf's thickness, plus the air above its tallest pot."
      </small>
      <div class="field-row">
        <DiameterField area={edit @draft.shelf_area}/>
        <AreaFields area={edit @draft.shelf_area}/>
      </div>
      <small class="muted">
        "Enter a shelf's diameter, or its width and depth. Then lower its area to leave room for props and gaps."
      </small>
      <footer>
        <button type="button" on.click={on.close()}>"Cancel"</button>
        <button class="primary">"Save"</button>
      </footer>
    </form>
  </dialog.Dialog>
}

// Fills in the area of a round shelf, rounded down.
view DiameterField(edit area: Draft<Area>) {
  var diameter: u16? = none

  fn fill_in() {
    across = Int(@diameter else return)
    if Area.of(across * across * 7853 / 10_000) is some(circle) { @area.set(circle) }
  }

  <Field label="Diameter (cm)" value={edit @diameter} inputmode="numeric" on.input={fill_in()}/>
}
