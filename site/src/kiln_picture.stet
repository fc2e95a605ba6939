// The kiln, cut open. Heights are to scale, and a pot's width is its share of the shelf's area.
import ../../share/names { isolated }
import ../../src/plans { PlacedPot, Plan, PlanShelf }
import ./pot_picture { PotOutline }

// The size of the kiln's inside, in the drawing's units.
const width = 600.0
const height = 480.0

pub view KilnPicture(plan: Plan, is_hot: Bool = false) {
  per_cm = height / F64(plan.kiln.height)

  <svg
    class="kiln"
    class.hot={is_hot}
    viewBox="-44 -44 688 568"
    role="img"
    aria-label="A drawing of the shelves that are listed next"
  >
    <pattern id="bricks" width="86" height="44" patternUnits="userSpaceOnUse">
      <rect class="brick" width="86" height="44"/>
      <path class="mortar" d="M0 0H86M0 22H86M20 0V22M63 22V44"/>
    </pattern>
    <rect x="-44" y="-44" width="688" height="568" rx="26" fill="url(#bricks)"/>
    <rect class="chamber" x="-14" y="-4" width={width + 28.0} height={height + 4.0} rx="4"/>
    for shelf in plan.shelves {
      below =
        plan.shelves.filter(it => it.number < shelf.number).sum(it => it.height + plan.kiln.spacing)

      // Half of the spacing is drawn as the shelf, and half as air.
      thickness = F64(plan.kiln.spacing) * per_cm / 2.0
      <g class="level" transform="translate(0 {height - F64(below) * per_cm - thickness})">
        <ShelfPicture
          shelf={shelf}
          per_cm={per_cm}
          thickness={thickness}
          area={plan.kiln.shelf_area}
          has_props={shelf.number < plan.shelves.size}
        />
      </g>
    }
  </svg>
}

// The origin is the left end of the shelf's top face.
view ShelfPicture(shelf: PlanShelf, per_cm: F64, thickness: F64, area: Int, has_props: Bool) {
  per_area = width / F64(area)
  gap = F64(area - shelf.area_used) * per_area / F64(shelf.pots.size + 1)

  <rect class="slab" x="-10" width={width + 20.0} height={max(thickness, 2.0)} rx="2"/>
  if has_props {
    prop = F64(shelf.height) * per_cm + thickness
    <path class="prop" d="M-5 0V{-prop}M{width + 5.0} 0V{-prop}"/>
  }
  for i, pot in shelf.pots {
    left = F64(shelf.pots[..i].sum(it => it.details.area)) * per_area + gap * F64(i + 1)
    <g transform="translate({left} 0)">
      <StandingPot
        pot={pot}
        across={F64(pot.details.area) * per_area}
        tall={F64(pot.details.height) * per_cm}
      />
    </g>
  }
}

view StandingPot(pot: PlacedPot, across: F64, tall: F64) {
  <g
    transform="translate(0 {-tall})"
    data-tip="#{pot.ticket} {isolated(pot.details.name)}, by {isolated(pot.maker)}"
  >
    <PotOutline shape={pot.details.shape} color={pot.details.color} width={across} height={tall}/>
  </g>

  tag_width = 10.0 + 7.0 * F64("{pot.ticket}".size)

  if across >= tag_width {
    <g class="tag" class.mine={pot.is_mine} transform="translate({across / 2.0} -7)">
      <rect x={-tag_width / 2.0} y="-8" width={tag_width} height="16" rx="8"/>
      <text y="4">"{pot.ticket}"</text>
    </g>
  }
}
