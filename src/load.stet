// A load, as it's saved when loading starts and when it's confirmed.
import ../share/measures { Kiln, Temperature }
import ./load_rules { is_all_at, stays_within }
import ./pot { Note }
import ./shelves { Shelf }

// The proposal that loading started with. It never changes: a pot that's taken off just moves to
// another stage.
pub data Loading { kiln: Kiln, temperature: Temperature, shelves: List<Shelf> }
  where can_be_fired(kiln, temperature, shelves)

// The note says how the firing went.
pub data Unloading { at: Moment, note: Note }

// `kiln` is the size that it had then, since it can be measured again. `last_ticket` is the latest
// that had been given out, and is none in a load from before that was recorded.
pub data Load {
  kiln: Kiln,
  temperature: Temperature,
  shelves: List<Shelf>,
  confirmed_at: Moment,
  unloading: Unloading? = none,
  last_ticket: Int? = none,
} where can_be_fired(kiln, temperature, shelves)

fn can_be_fired(kiln: Kiln, temperature: Temperature, shelves: [Shelf]) -> Bool {
  not shelves.is_empty() and is_all_at(temperature, shelves) and stays_within(kiln, shelves)
}
