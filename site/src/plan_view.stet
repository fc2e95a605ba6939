// A load's figures, its drawing, and a sheet to load it from.
import ../../src/plans { PlacedPot, Plan, PlanShelf }
import ./firing_words { pot_firing, range_of }
import ./kiln_picture { KilnPicture }
import ./layout { Name }
import ./pot_picture { PotPicture }
import ./set_aside { SetAsideButton }

pub fn pot_count(plan: Plan) -> Int { plan.shelves.sum(shelf => shelf.pots.size) }

pub view PlanView(
  plan: Plan,
  is_hot: Bool = false,
  is_proposal: Bool = false,
  may_set_aside: Bool = false,
  on.set_aside: Int,
) {
  <Figures plan={plan} is_proposal={is_proposal}/>
  <div class="plan">
    <figure>
      <KilnPicture plan={plan} is_hot={is_hot}/>
      <figcaption class="muted">
        "Heights are to scale, and a pot's width is its share of the shelf. Your tickets are dark."
      </figcaption>
    </figure>
    <div class="sheet">
      for shelf in plan.shelves {
        <ShelfList
          plan={plan}
          shelf={shelf}
          may_set_aside={may_set_aside}
          on.set_aside={on.set_aside(value)}
        />
      }
    </div>
  </div>
}

// Returns none if the pots have only one temperature in common.
pub fn shared_range(plan: Plan) -> (Int, Int)? {
  ranges = plan.shelves.flat_map(shelf => shelf.pots.map(pot => range_of(pot.details)))
  (lowest, highest) = (try ranges.map(it => it.0).max(), try ranges.map(it => it.1).min())
  if lowest < highest { (lowest, highest) } else { none }
}

view Figures(plan: Plan, is_proposal: Bool) {
  height_used = plan.shelves.sum(shelf => shelf.height + plan.kiln.spacing)

  <dl class="stats">
    <div>
      <dt>"Firing"</dt>
      <dd>"{plan.kind.label} at " <span class="degrees">"{plan.temperature} °C"</span></dd>
      if is_proposal and shared_range(plan) is some((lowest, highest)) {
        <dd>"Its pots share {lowest}–{highest} °C"</dd>
      }
    </div>
    <div><dt>"Pots"</dt><dd>"{pot_count(plan)}"</dd></div>
    <div><dt>"Shelves"</dt><dd>"{plan.shelves.size} of {plan.kiln.shelf_count}"</dd></div>
    <div><dt>"Height used"</dt><dd>"{height_used} of {plan.kiln.height} cm"</dd></div>
  </dl>
}

view ShelfList(plan: Plan, shelf: PlanShelf, may_set_aside: Bool, on.set_aside: Int) {
  <div class="shelf">
    <div class="shelf-heading">
      <h3>
        "Shelf {shelf.number}" if shelf.number == 1 { " (bottom)" }
      </h3>
      <small class="muted">
        "{shelf.height} cm tall · {shelf.area_used} of {plan.kiln.shelf_area} cm²"
      </small>
    </div>
    <ul>
      for pot in shelf.pots {
        <PotLine
          pot={pot}
          is_oldest={pot.ticket == plan.first_ticket}
          may_set_aside={may_set_aside}
          on.set_aside={on.set_aside(value)}
        />
      }
    </ul>
  </div>
}

view PotLine(pot: PlacedPot, is_oldest: Bool, may_set_aside: Bool, on.set_aside: Int) {
  <li>
    <PotPicture shape={pot.details.shape} color={pot.details.color}/>
    <div class="words">
      <span class="name">"#{pot.ticket} "<Name name={pot.details.name}/></span>
      <small class="muted">
        <Name name={pot.maker}/>" · "<span>"{pot.details.height} cm"</span>
      </small>
      if not pot.details.note.is_blank() { <small class="note">{pot.details.note}</small> }
    </div>
    if is_oldest { <span class="badge warning">"Waited longest"</span> }
    if pot.is_mine { <span class="badge primary">"Yours"</span> }
    if may_set_aside {
      <SetAsideButton
        ticket={pot.ticket}
        name={pot.details.name}
        on.ask={on.set_aside(pot.ticket)}
      />
    }
    <small class="firing">{pot_firing(pot.details)}</small>
  </li>
}
