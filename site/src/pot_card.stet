// One of a member's own pots, with what they can do to it.
import calls
import icons { Icon }
import widgets/dialog
import ../../src/pots { OwnPot, SeenPot }
import ./pot_forms { EditPotDialog }
import ./pot_picture { PotPicture }

pub view PotCard(own: OwnPot) {
  live details = own.details
  live label = "{@details.name} #{own.ticket}"
  var is_editing = false

  <li class="card pot">
    <div class="heading">
      <PotPicture shape={@details.shape} color={@details.color}/>
      <div>
        <h3>{@details.name}</h3>
        <p class="measures muted">
          "#{own.ticket} · {@details.height} cm tall · {@details.area} cm² · {@details.temperature} °C"
        </p>
      </div>
    </div>
    if not @details.note.is_blank() { <p class="note muted">{@details.note}</p> }
    <div class="row buttons">
      if own.may_change {
        <button class="ghost small" aria-label="Edit {@label}" on.click={@is_editing = true}>
          <Icon name={icons.pencil}/>
          "Edit"
        </button>
        <RemoveButton pot={SeenPot { ticket: own.ticket, details: @details }} label={@label}/>
      }
    </div>
    if @is_editing {
      <EditPotDialog ticket={own.ticket} details={@details} on.close={@is_editing = false}/>
    }
  </li>
}

view RemoveButton(pot: SeenPot, label: Str) {
  live decision = calls.deciding_on(pot)

  <button
    class="ghost small"
    aria-label="Remove {label}"
    on.click={
      is_sure = await dialog.confirm(
        "Remove {label}?",
        detail: "If you list it again, it goes to the back of the queue.",
        accept: "Remove it",
        decline: "Keep it",
        is_destructive: true,
      )
      if is_sure { await Server.pots.remove(@decision.seen) }
    }
  >
    <Icon name={icons.trash_2}/>
    "Remove"
  </button>
}
