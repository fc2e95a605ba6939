// A confirmed load, as it's saved under its number.
import ../share/measures { Kiln, Temperature }
import ./load_rules { is_all_at, stays_within }
import ./pot { Note }
import ./shelves { Shelf }

// The note says how the firing went.
pub data Unloading { at: Moment, note: Note }

// `kiln` is the size that it had then, since it can be measured again.
pub data Load {
  kiln: Kiln,
  temperature: Temperature,
  shelves: List<Shelf>,
  confirmed_at: Moment,
  unloading: Unloading? = none,
} where can_be_fired(kiln, temperature, shelves)

fn can_be_fired(kiln: Kiln, temperature: Temperature, shelves: [Shelf]) -> Bool {
  not shelves.is_empty() and is_all_at(temperature, shelves) and stays_within(kiln, shelves)
}
