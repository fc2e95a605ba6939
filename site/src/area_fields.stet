// People have a ruler and not an area, so these fields fill it in. Only the area is saved.
import editing { Draft }
import locale
import ../../share/measures { Area }
import ./layout { Field }

// These are exact, since in floats 8.8 times 25 is just over 220.
type Centimeters = Decimal(2)
type Length = Centimeters where 0 < it <= 100_000

const units_per_square_cm = 100 * 100

// A pot's area is rounded up and a shelf's down, so that what's planned really fits.
pub type Rounding = up | down

fn rectangle(width: Length, depth: Length, rounding: Rounding) -> Int {
  exact = width.units * depth.units
  if rounding is :up { exact.ceil_div(units_per_square_cm) } else { exact / units_per_square_cm }
}

// A circle fills just over 0.7853 of its square.
fn circle(diameter: Length) -> Int {
  diameter.units * diameter.units * 7853 / (units_per_square_cm * 10_000)
}

// This enters even an area that the form will refuse, or a blank. Otherwise the field would keep
// the area for a number that was only half typed.
fn fill_in(edit area: Draft<Area>, worked_out: Int?) {
  editing.enter(edit area, if worked_out is some(number) { "{number}" } else { "" })
}

pub view AreaFields(edit area: Draft<Area>, rounding: Rounding) {
  var width: Length? = none
  var depth: Length? = none

  fn multiply() {
    worked_out = @width.map(across => rectangle(across, @depth else across, rounding))
    fill_in(edit @area, worked_out)
  }

  <Field label="Width (cm)" value={edit @width} inputmode="decimal" on.input={multiply()}/>
  <Field
    label="Depth (cm)"
    value={edit @depth}
    placeholder={@width.map(across => locale.number(F64(across.units) / 100.0))}
    inputmode="decimal"
    on.input={multiply()}
  />
  <Field label="Shelf area (cm²)" value={edit @area} inputmode="numeric" required/>
}

// For a round shelf.
pub view DiameterField(edit area: Draft<Area>) {
  var diameter: Length? = none

  <Field
    label="Diameter (cm)"
    value={edit @diameter}
    inputmode="decimal"
    on.input={fill_in(edit @area, @diameter.map(circle))}
  />
}
