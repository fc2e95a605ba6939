// People have a ruler and not an area, so these fields fill it in. Only the area is saved.
import editing { Draft }
import locale
import ../../share/measures { Area }
import ./layout { Field }

// These are exact, since in floats 8.8 times 25 is just over 220.
pub type Centimeters = Decimal(2)
pub type Length = Centimeters where 0 < it <= 100_000

// These aren't saved, so they aren't in a form's draft. A field only stops its form if it's read,
// so a form that has AreaFields passes `form` to a function that takes these too.
pub data Lengths { diameter: Length?, width: Length?, depth: Length? }

const units_per_square_cm = 100 * 100

// A pot's area is rounded up and a shelf's down, so that what's planned really fits.
pub type Rounding = up | down

fn rectangle(width: Length, depth: Length, rounding: Rounding) -> Int {
  exact = width.units * depth.units
  if rounding is :up { exact.ceil_div(units_per_square_cm) } else { exact / units_per_square_cm }
}

// A circle fills just over 0.7853 of its square.
fn circle(diameter: Length) -> Int {
  diameter.units * diameter.units * 7853 / (units_per_square_cm * 10_000)
}

fn is_unusable(length: Draft<Length?>) -> Bool { length.is_on() and length.value() is none }

pub view AreaFields(edit area: Draft<Area>, rounding: Rounding, may_be_round: Bool = false) {
  // Unlike a plain var, a draft keeps text that it can't read, and tells that from a blank.
  var diameter = Draft<Length?>.blank()
  var width = Draft<Length?>.blank()
  var depth = Draft<Length?>.blank()

  // This enters even an area that the form will refuse, or a blank. Otherwise the field would keep
  // the area for a number that was only half typed.
  fn fill_in(worked_out: Int?) {
    are_usable = not [@diameter, @width, @depth].any(is_unusable)
    editing.enter(
      edit @area,
      if are_usable and worked_out is some(number) { "{number}" } else { "" },
    )
  }

  fn multiply() {
    fill_in(@width.value().map(across => rectangle(across, @depth.value() else across, rounding)))
  }

  if may_be_round {
    <LengthField
      label="Diameter (cm)"
      name="diameter"
      length={edit @diameter}
      on.input={fill_in(@diameter.value().map(circle))}
    />
  }
  <LengthField label="Width (cm)" name="width" length={edit @width} on.input={multiply()}/>
  <LengthField
    label="Depth (cm)"
    name="depth"
    length={edit @depth}
    placeholder={@width.value().map(across => locale.number(F64(across.units) / 100.0))}
    on.input={multiply()}
  />
  <Field label="Shelf area (cm²)" value={edit @area} inputmode="numeric" required/>
}

view LengthField(label: Str, edit length: Draft<Length?>, ...Field) {
  <Field
    label={label}
    value={edit @length}
    inputmode="decimal"
    form-problem={if is_unusable(@length) { what_it_takes() }}
    ...
  />
}

// The example has the decimal mark of the reader's language.
fn what_it_takes() -> Text {
  "Enter a number such as {locale.number(30.5)}, over 0 and up to {locale.number(100_000)}, with at most two decimals."
}
