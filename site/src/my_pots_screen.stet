// A member's own pots, and where each of them is.
import icons { Icon }
import ../../share/looks { Color, Shape }
import ../../src/pots { OwnPot }
import ./layout { Studio }
import ./pot_card { PotCard }
import ./pot_forms { OpenForm, PotDialog }
import ./pot_picture { PotPicture }
import ./pot_status { Phase, phase_of }

view MyPots() at "/" in Studio {
  live mine = await Server.pots.mine()
  var open_form: OpenForm? = none

  <title>"My pots"</title>
  <header>
    <hgroup>
      <h1>"My pots"</h1>
      <p>
        "Each load starts with the pot that has waited longest. Turns are estimates until loading starts."
      </p>
    </hgroup>
    <button class="primary" on.click={@open_form = :adding(none)}>
      <Icon name={icons.plus}/>
      "List a pot"
    </button>
  </header>
  if @mine.is_empty() {
    <div class="empty">
      <PotPicture shape={Shape.teapot} color={Color.celadon}/>
      <p>"When a pot is ready to fire, list it here to take its place in the queue."</p>
    </div>
  }
  for phase in Phase.all {
    <PhaseSection
      phase={phase}
      in_phase={@mine.filter(own => phase_of(own.place) == phase)}
      on.open={@open_form = value}
    />
  }
  <PotDialog open_form={edit @open_form} mine={@mine}/>
}

// Collected pots pile up over the years, so only the latest few show at first.
const latest_count = 6

view PhaseSection(phase: Phase, in_phase: List<OwnPot>, on.open: OpenForm) {
  var shows_all = false
  live is_cut_short = phase is :collected and not @shows_all and in_phase.size > latest_count
  live ordered = if phase is :collected { in_phase.reversed() } else { in_phase }

  if in_phase.is_empty() { return }
  <section>
    <h2>"{phase.title} ({in_phase.size})"</h2>
    <ul class="pot-cards">
      for i, own in @ordered if i < latest_count or not @is_cut_short {
        <PotCard own={own} on.open={on.open(value)}/>
      }
    </ul>
    if @is_cut_short {
      <p><button on.click={@shows_all = true}>"Show them all"</button></p>
    }
  </section>
}
