// The fields that describe a pot.
import editing { Draft }
import ../../share/looks { Color, Shape }
import ../../share/measures { Firing, Kind }
import ../../src/pot { Details }
import ./area_fields { AreaFields }
import ./layout { Field }
import ./pot_picture { PotPicture }

pub view PotFields(edit pot: Draft<Details>) {
  <Field label="Name" value={edit @pot.name} placeholder="Breakfast bowl" required autofocus/>
  <LookFields shape={edit @pot.shape} color={edit @pot.color}/>
  <div class="field-row">
    <Field label="Height (cm)" value={edit @pot.height} inputmode="numeric" required/>
    <AreaFields area={edit @pot.area} rounding={:up}/>
  </div>
  <small class="muted">
    "Round up, and include any handle. The width and depth work out the area."
  </small>
  <FiringFields pot={edit @pot}/>
  <Field label="Note (everyone sees it)" value={edit @pot.note} placeholder="The glaze may run"/>
}

view LookFields(edit shape: Draft<Shape>, edit color: Draft<Color>) {
  <div class="choices" role="radiogroup" aria-label="Shape">
    for choice in Shape.all {
      <label title={choice.label}>
        <input type="radio" aria-label={choice.label} value={choice} checked={edit @shape}/>
        <PotPicture shape={choice} color={@color.value() else :clay}/>
      </label>
    }
  </div>
  <div class="choices" role="radiogroup" aria-label="Color">
    for choice in Color.all {
      <label title={choice.label}>
        <input type="radio" aria-label={choice.label} value={choice} checked={edit @color}/>
        <span class="swatch" style.background-color={choice.paint}></span>
      </label>
    }
  </div>
}

view FiringFields(edit pot: Draft<Details>) {
  fn choose(firing: Firing) {
    @pot.kind.set(firing.kind)
    @pot.temperature.set(firing.temperature)
    @pot.lowest.set(none)
    @pot.highest.set(none)
  }

  <div class="firing">
    <div class="presets" role="group" aria-label="Usual firings">
      for firing in Firing.all {
        <button
          type="button"
          class="small"
          aria-pressed={
            @pot.kind.value() == firing.kind and @pot.temperature.value() == firing.temperature
          }
          on.click={choose(firing)}
        >
          {firing.label}
        </button>
      }
    </div>
    <div class="field-row">
      <div>
        <label>
          "Kind of firing"
          <select value={edit @pot.kind} required>
            <option value="">"Choose…"</option>
            for kind in Kind.all { <option value={kind.name}>{kind.label}</option> }
          </select>
        </label>
      </div>
      <Field label="Temperature (°C)" value={edit @pot.temperature} inputmode="numeric" required/>
      <Field
        label="Lowest (°C)"
        value={edit @pot.lowest}
        placeholder={@pot.temperature.text()}
        inputmode="numeric"
      />
      <Field
        label="Highest (°C)"
        value={edit @pot.highest}
        placeholder={@pot.temperature.text()}
        inputmode="numeric"
      />
    </div>
    <small class="muted">
      "Give the temperature that you prefer. If the pot can take a range, it can share more loads."
    </small>
  </div>
}
