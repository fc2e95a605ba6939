// The kiln, and the loads that are in it, going in or next.
import icons { Icon }
import ../../share/measures { Kiln }
import ../../src/account
import ../../src/firings
import ../../src/kiln
import ../../src/loads
import ./kiln_form { KilnDialog }
import ./layout { Studio }
import ./load_sections { BeingLoaded, LoadInKiln, NextLoad }

view KilnScreen() at "/kiln" in Studio {
  live dimensions = await Server.kiln.dimensions()
  live in_kiln = await Server.firings.in_kiln()
  live held = await Server.loads.held()
  live proposal = await Server.loads.proposal()
  live is_technician = await Server.account.is_technician()
  var is_measuring = false

  <title>"The kiln"</title>
  <header>
    <hgroup>
      <h1>"The kiln"</h1>
      if @dimensions is some(dimensions) { <p>{describe(dimensions)}</p> }
    </hgroup>
    if @is_technician {
      <button class.primary={@dimensions is none} on.click={@is_measuring = true}>
        <Icon name={icons.ruler}/>
        "Measure the kiln"
      </button>
    }
  </header>
  if @dimensions is none {
    <p class="empty">"Loads will be planned once a technician has measured the kiln."</p>
  } else {
    if @in_kiln is some(load) {
      <LoadInKiln key={load.number} load={load} may_unload={@is_technician}/>
    }
    if @held is some(held) {
      <BeingLoaded key={held.number} held={held} is_technician={@is_technician}/>
    }
    <NextLoad
      proposal={@proposal}
      is_technician={@is_technician}
      is_kiln_empty={@in_kiln is none and @held is none}
    />
  }
  if @is_measuring {
    <KilnDialog dimensions={@dimensions} on.close={@is_measuring = false}/>
  }
}

fn describe(dimensions: Kiln) -> Text {
  shelves = dimensions.shelf_count.with_noun("shelf", "shelves")
  "{dimensions.height} cm tall inside, with {shelves} of {dimensions.shelf_area} cm²"
}
