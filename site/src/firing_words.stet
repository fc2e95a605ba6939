// The words for a pot's firing, and for a load's.
import ../../src/pot { Details }

// The lowest and highest temperatures that a pot accepts.
pub fn range_of(pot: Details) -> (Int, Int) {
  (pot.lowest else pot.temperature, pot.highest else pot.temperature)
}

// As in "1240 °C (1200–1260)", or "1220 °C" for a pot that accepts no other.
pub fn temperatures(pot: Details) -> Text {
  (lowest, highest) = range_of(pot)
  if lowest == highest {
    "{pot.temperature} °C"
  } else {
    "{pot.temperature} °C ({lowest}–{highest})"
  }
}

pub fn pot_firing(pot: Details) -> Text { "{pot.kind.label}, {temperatures(pot)}" }
