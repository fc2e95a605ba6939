// A member's own pots, and where each of them is.
import icons { Icon }
import ../../src/pots
import ./layout { Studio }
import ./pot_card { PotCard }
import ./pot_forms { NewPotDialog }

view MyPots() at "/" in Studio {
  live mine = await Server.pots.mine()
  var is_adding = false

  <title>"My pots"</title>
  <header>
    <h1>"My pots"</h1>
    <button class="primary" on.click={@is_adding = true}>
      <Icon name={icons.plus}/>
      "List a pot"
    </button>
  </header>
  if @mine.is_empty() {
    <p class="empty">"When a pot is ready to fire, list it here to take its place in the queue."</p>
  }
  <ul class="pot-cards">
    for own in @mine { <PotCard own={own}/> }
  </ul>
  if @is_adding { <NewPotDialog on.close={@is_adding = false}/> }
}
