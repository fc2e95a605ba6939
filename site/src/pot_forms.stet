// The forms that list a pot and edit one.
import calls { Edit }
import editing { Draft }
import widgets/dialog
import widgets/toasts
import ../../share/limits { would_not_fit }
import ../../src/pot { Details }
import ../../src/pots { OwnPot }
import ./area_fields { Lengths }
import ./pot_fields { PotFields }

pub type OpenForm = adding(like: Details?) | glazing(bisqued: Details) | editing(ticket: Int)

// The screen holds this, and not a pot's card, so that a form stays open if its pot moves on.
pub view PotDialog(edit open_form: OpenForm?, mine: List<OwnPot>) {
  match @open_form {
    some(:adding(like)) => <NewPotDialog like={like} on.close={@open_form = none}/>
    some(:glazing(bisqued)) => <NewPotDialog
      like={bisqued}
      is_for_glazing={true}
      on.close={@open_form = none}
    />
    some(:editing(ticket)) => if mine.first_where(it => it.ticket == ticket) is some(own) {
      <EditPotDialog ticket={ticket} details={own.details} on.close={@open_form = none}/>
    }
    none => {}
  }
}

fn add(details: Details, _lengths: Lengths) -> Int { await Server.pots.add(details) }

// The form can begin `like` another pot. If it's for glazing that one, the temperatures aren't
// copied, since a glaze firing at the bisque's would be an easy slip.
view NewPotDialog(like: Details?, is_for_glazing: Bool = false, on.close) {
  var draft = Draft<Details>.blank().preset((edit new) => if like is some(other) {
    new.name.set(other.name)
    new.shape.set(other.shape)
    new.color.set(other.color)
    new.height.set(other.height)
    new.area.set(other.area)
    if is_for_glazing {
      new.kind.set(:glaze)
    } else {
      new.kind.set(other.kind)
      new.temperature.set(other.temperature)
      new.lowest.set(other.lowest)
      new.highest.set(other.highest)
    }
  })

  <dialog.Dialog aria-label="List a pot" class="form-dialog" on.close={on.close()}>
    <form
      edits={edit @draft}
      key={1}
      on.submit={
        ticket = await add(form)
        toasts.show("Listed. Put ticket #{ticket} with your pot.", kind: :success, duration: 10s)
        await on.close()
      }
    >
      <h2>"List a pot"</h2>
      <PotFields pot={edit @draft}/>
      <footer>
        <button type="button" on.click={on.close()}>"Cancel"</button>
        <button class="primary">"Add to the queue"</button>
      </footer>
    </form>
  </dialog.Dialog>
}

// Returns false if the pot would no longer fit the kiln, and its maker would rather not save that.
fn save(ticket: Int, change: Edit<Details>, _lengths: Lengths) -> Bool {
  await Server.pots.update(ticket, change, must_still_fit: true) catch refusal {
    if refusal.code != would_not_fit { fail refusal }
    is_sure = await dialog.confirm(
      "Save #{ticket}, though it won't fit the kiln?",
      detail: "{refusal.message} This pot can't be edited to fit again once any load has been confirmed since it was listed.",
      accept: "Save anyway",
      decline: "Keep editing",
      is_destructive: true,
    )
    if not is_sure { return false }
    await Server.pots.update(ticket, change, must_still_fit: false)
  }

  true
}

view EditPotDialog(ticket: Int, details: Details, on.close) {
  var draft = Draft.of(details)

  <dialog.Dialog aria-label="Edit a pot" class="form-dialog" on.close={on.close()}>
    <form
      edits={edit @draft}
      key={ticket}
      on.submit={if await save(ticket, form) { await on.close() }}
    >
      <hgroup><h2>"Edit #{ticket}"</h2><p>"It keeps its place in the queue."</p></hgroup>
      <PotFields pot={edit @draft}/>
      <footer>
        <button type="button" on.click={on.close()}>"Cancel"</button>
        <button class="primary">"Save"</button>
      </footer>
    </form>
  </dialog.Dialog>
}
