// One of a member's own pots, with what they can do to it.
import calls
import icons { Icon }
import widgets/dialog
import widgets/relative_time { RelativeTime }
import ../../share/names { isolated }
import ../../src/pots { OwnPot, SeenPot }
import ../../src/shelf_list { SeenAside }
import ./firing_words { pot_firing }
import ./layout { Name }
import ./pot_forms { OpenForm }
import ./pot_picture { PotPicture }
import ./pot_status { Phase, StatusBadge, explanation, phase_of }
import ./set_aside { PutBackButton }

pub view PotCard(own: OwnPot, on.open: OpenForm) {
  live details = own.details

  <li class="card pot">
    <div class="heading">
      <PotPicture shape={@details.shape} color={@details.color}/>
      <div>
        <h3><Name name={@details.name}/></h3>
        <p class="measures muted">
          "#{own.ticket} · {@details.height} cm tall · {@details.area} cm²"
        </p>
        <p class="firing muted">{pot_firing(@details)}</p>
      </div>
    </div>
    <Progress own={own}/>
    if not @details.note.is_blank() { <p class="note muted">{@details.note}</p> }
    <Buttons own={own} on.open={on.open(value)}/>
  </li>
}

view Progress(own: OwnPot) {
  <p class="progress">
    <StatusBadge place={own.place}/>
    match own.place {
      :in_kiln(firing, _) | :ready(firing) | :collected(firing) => <a href="/firings/{firing}">
        "Firing {firing}"
      </a>
      else => <span class="muted">"Listed " <RelativeTime at={own.listed_at} is_past={true}/></span>
    }
  </p>
  if own.load_temperature is some(temperature) {
    verb = if own.place is :ready(_) | :collected(_) { "Fired" } else { "Its load is fired" }
    <p class="fired-at">"{verb} at {temperature} °C"</p>
  }
  if explanation(own.place) is some(why) { <p class="why">{why}</p> }
  if own.place is :set_aside(_) and not own.may_put_back {
    <p class="why muted">"Ask a technician to put it back."</p>
  }
}

// The button that lists a new pot like this one.
table copy_label(phase: Phase) -> Str? {
  :waiting                              => "List another"
  :ready or :collected                  => "Fire again"
  :being_loaded or :in_kiln or :held_up => none
}

// A pot that has had its bisque firing comes back glazed.
fn copy_form(own: OwnPot) -> OpenForm {
  is_bisqued = own.details.kind is :bisque and own.place is :ready(_) | :collected(_)
  if is_bisqued { :glazing(own.details) } else { :adding(own.details) }
}

view Buttons(own: OwnPot, on.open: OpenForm) {
  live label = "{own.details.name} #{own.ticket}"

  <div class="row buttons">
    if own.place is :ready(_) {
      <button
        class="small"
        aria-label="Collect {@label}"
        on.click={await Server.pots.collect(own.ticket)}
      >
        <Icon name={icons.check}/>
        "Collect"
      </button>
    }
    if own.may_put_back and own.place is :set_aside(reason) {
      <PutBackButton pot={SeenAside { ticket: own.ticket, reason }} name={own.details.name}/>
    }
    if own.may_change {
      <button
        class="ghost small"
        aria-label="Edit {@label}"
        on.click={on.open(:editing(own.ticket))}
      >
        <Icon name={icons.pencil}/>
        "Edit"
      </button>
      <RemoveButton pot={SeenPot { ticket: own.ticket, details: own.details }} label={@label}/>
    }
    if copy_label(phase_of(own.place)) is some(copying) {
      <button
        class="ghost small"
        aria-label="{copying}: {@label}"
        on.click={on.open(copy_form(own))}
      >
        <Icon name={icons.copy_plus}/>
        {copying}
      </button>
    }
  </div>
}

view RemoveButton(pot: SeenPot, label: Str) {
  live decision = calls.deciding_on(pot)

  <button
    class="ghost small"
    aria-label="Remove {label}"
    on.click={
      is_sure = await dialog.confirm(
        "Remove {isolated(pot.details.name)} #{pot.ticket}?",
        detail: "If you list it again, it goes to the back of the queue.",
        accept: "Remove it",
        decline: "Keep it",
        is_destructive: true,
      )
      if is_sure { await Server.pots.remove(@decision.seen) }
    }
  >
    <Icon name={icons.trash_2}/>
    "Remove"
  </button>
}
