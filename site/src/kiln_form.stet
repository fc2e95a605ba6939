// The form where a technician enters the kiln's dimensions.
import calls { Edit }
import editing { Draft }
import widgets/dialog
import ../../share/measures { Kiln }
import ../../src/kiln
import ./area_fields { AreaFields, Lengths }
import ./layout { Field }

fn save(change: Edit<Kiln?>, _lengths: Lengths) { await Server.kiln.measure(change) }

pub view KilnDialog(dimensions: Kiln?, on.close) {
  var draft = Draft.of(dimensions)

  <dialog.Dialog aria-label="The kiln's dimensions" class="form-dialog" on.close={on.close()}>
    <form
      edits={edit @draft}
      key={1}
      on.submit={
        await save(form)
        await on.close()
      }
    >
      <hgroup>
        <h2>"The kiln's dimensions"</h2>
        <p>
          "These can't change while the kiln is being loaded, and a confirmed load stays as it is."
        </p>
      </hgroup>
      <div class="field-row">
        <Field
          label="Inside height (cm)"
          value={edit @draft.height}
          inputmode="numeric"
          required
          autofocus
        />
        <Field
          label="Shelves you have"
          value={edit @draft.shelf_count}
          inputmode="numeric"
          required
        />
        <Field label="Spacing (cm)" value={edit @draft.spacing} inputmode="numeric" required/>
      </div>
      <small class="muted">
        "Spacing is one shelf's thickness, plus the air above its tallest pot."
      </small>
      <div class="field-row">
        <AreaFields area={edit @draft.shelf_area} rounding={:down} may_be_round={true}/>
      </div>
      <small class="muted">
        "Enter a shelf's diameter, or its width and depth. Then lower its area to leave room for props and gaps."
      </small>
      <footer>
        <button type="button" on.click={on.close()}>"Cancel"</button>
        <button class="primary">"Save"</button>
      </footer>
    </form>
  </dialog.Dialog>
}
