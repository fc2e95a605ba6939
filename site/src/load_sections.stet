// The loads that are in the kiln, being loaded and next, with the technician's buttons.
import calls
import icons { Icon }
import widgets/dialog
import widgets/relative_time { RelativeTime }
import ../../src/firings { Firing }
import ../../src/loads { HeldLoad }
import ../../src/plans { Plan }
import ./layout { Field }
import ./plan_view { PlanView, pot_count }
import ./temperature_form { TemperatureDialog }

pub view LoadInKiln(load: Firing, may_unload: Bool) {
  var is_unloading = false

  <section class="in-kiln">
    <header>
      <hgroup>
        <h2>"In the kiln now"</h2>
        <p>"Firing {load.number}, loaded " <RelativeTime at={load.confirmed_at} is_past={true}/></p>
      </hgroup>
      if may_unload {
        <button class="primary" on.click={@is_unloading = true}>
          <Icon name={icons.door_open}/>
          "Mark unloaded"
        </button>
      }
    </header>
    <PlanView plan={load.plan} is_hot={true}/>
    if @is_unloading {
      <UnloadDialog number={load.number} on.close={@is_unloading = false}/>
    }
  </section>
}

view UnloadDialog(number: Int, on.close) {
  <dialog.Dialog aria-label="Unload the kiln" class="form-dialog" on.close={on.close()}>
    <form
      on.submit={
        await Server.loads.unload(number, form)
        await on.close()
      }
    >
      <hgroup>
        <h2>"Unload firing {number}"</h2>
        <p>"Its makers will be emailed that their pots are ready to collect."</p>
      </hgroup>
      <Field
        label="How did it go? (optional)"
        name="note"
        placeholder="The top shelf ran a little hot"
        autofocus
      />
      <footer>
        <button type="button" on.click={on.close()}>"Cancel"</button>
        <button class="primary">"It's unloaded"</button>
      </footer>
    </form>
  </dialog.Dialog>
}

pub view BeingLoaded(held: HeldLoad, is_technician: Bool, on.set_aside: Int) {
  var is_changing_temperature = false

  <section class="being-loaded">
    <header>
      <hgroup>
        <h2>"Being loaded"</h2>
        <p>
          "Its pots and shelves are held until it's confirmed, except for pots that are set aside."
        </p>
      </hgroup>
      if is_technician {
        <div class="row">
          <button on.click={@is_changing_temperature = true}>"Change temperature"</button>
          <StopButton number={held.number}/>
          <ConfirmButton held={held}/>
        </div>
      }
    </header>
    <PlanView plan={held.plan} may_set_aside={is_technician} on.set_aside={on.set_aside(value)}/>
    if @is_changing_temperature {
      <TemperatureDialog held={held} on.close={@is_changing_temperature = false}/>
    }
  </section>
}

pub view NextLoad(proposal: Plan?, is_technician: Bool, is_kiln_empty: Bool, on.set_aside: Int) {
  <section class="next-load">
    <header>
      <hgroup>
        <h2>"Next load"</h2>
        <p>"It starts with the oldest pot that fits, and can change until loading starts."</p>
      </hgroup>
      if is_technician and is_kiln_empty and proposal is some(plan) { <StartButton plan={plan}/> }
    </header>
    if proposal is some(plan) {
      <PlanView
        plan={plan}
        is_proposal={true}
        may_set_aside={is_technician}
        on.set_aside={on.set_aside(value)}
      />
    } else {
      <p class="empty">"No pot that fits the kiln is waiting."</p>
    }
  </section>
}

view StartButton(plan: Plan) {
  live decision = calls.deciding_on(plan)

  <button class="primary" on.click={await Server.loads.start_loading(@decision.seen)}>
    <Icon name={icons.layers}/>
    "Start loading"
  </button>
}

view StopButton(number: Int) {
  <button
    on.click={
      is_sure = await dialog.confirm(
        "Stop loading?",
        detail: "Its pots go back to their old places in the queue, and the plan can change again.",
        accept: "Stop",
        decline: "Keep loading",
      )
      if is_sure { await Server.loads.stop_loading(number) }
    }
  >
    "Stop loading"
  </button>
}

view ConfirmButton(held: HeldLoad) {
  live decision = calls.deciding_on(held)

  <button
    class="primary"
    on.click={
      is_sure = await dialog.confirm(
        "Fire {pot_count(held.plan).with_noun("pot", "pots")} as {held.plan.kind.name} at {held.plan.temperature} °C?",
        detail: "Confirm once they're all in the kiln. This can't be undone.",
        accept: "Confirm",
      )
      if is_sure { await Server.loads.confirm(@decision.seen) }
    }
  >
    <Icon name={icons.flame}/>
    "Confirm this load"
  </button>
}
