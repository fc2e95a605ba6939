// The kiln, and the loads that are in it, going in or next.
import icons { Icon }
import ../../share/measures { Kiln }
import ../../src/account
import ../../src/firings
import ../../src/kiln
import ../../src/loads { Upcoming }
import ../../src/pots { SeenPot }
import ./kiln_form { KilnDialog }
import ./layout { Studio }
import ./load_sections { BeingLoaded, LoadInKiln, NextLoad }
import ./set_aside { SetAsideDialogs }

view KilnScreen() at "/kiln" in Studio {
  live dimensions = await Server.kiln.dimensions()
  live in_kiln = await Server.firings.in_kiln()
  live upcoming = await Server.loads.upcoming()
  live is_technician = await Server.account.is_technician()
  var is_measuring = false
  var setting_aside: Int? = none

  <title>"The kiln"</title>
  <header>
    <hgroup>
      <h1>"The kiln"</h1>
      if @dimensions is some(dimensions) { <p>{describe(dimensions)}</p> }
    </hgroup>
    if @is_technician {
      <button class.primary={@dimensions is none} on.click={@is_measuring = true}>
        <Icon name={icons.ruler}/>
        "Measure the kiln"
      </button>
    }
  </header>
  if @dimensions is none {
    <p class="empty">"Loads will be planned once a technician has measured the kiln."</p>
  } else {
    if @in_kiln is some(load) {
      <LoadInKiln key={load.number} load={load} may_unload={@is_technician}/>
    }
    if @upcoming.held is some(held) {
      <BeingLoaded
        key={held.number}
        held={held}
        is_technician={@is_technician}
        on.set_aside={@setting_aside = value}
      />
    }
    <NextLoad
      proposal={@upcoming.proposal}
      is_technician={@is_technician}
      is_kiln_empty={@in_kiln is none and @upcoming.held is none}
      on.set_aside={@setting_aside = value}
    />
  }
  if @is_technician {
    <SetAsideDialogs pots={pots_in(@upcoming)} asking_about={edit @setting_aside}/>
  }
  if @is_measuring {
    <KilnDialog dimensions={@dimensions} on.close={@is_measuring = false}/>
  }
}

fn pots_in(upcoming: Upcoming) -> List<SeenPot> {
  shelves = (upcoming.held?.plan.shelves else []) + (upcoming.proposal?.shelves else [])
  shelves
    .flat_map(shelf => shelf.pots)
    .map(pot => SeenPot { ticket: pot.ticket, details: pot.details })
}

fn describe(dimensions: Kiln) -> Text {
  shelves = dimensions.shelf_count.with_noun("shelf", "shelves")
  "{dimensions.height} cm tall inside, with {shelves} of {dimensions.shelf_area} cm²"
}
