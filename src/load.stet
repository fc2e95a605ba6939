// A load, as it's saved when loading starts and when it's confirmed.
import server/store
import ../share/measures { Kiln, Kind, Temperature }
import ./earlier { LoadV1, LoadingV1, guess_kind }
import ./load_rules { all_accept, stays_within }
import ./pot { Note }
import ./shelves { Shelf }

// The proposal that loading started with. A pot that's taken off just moves to another stage, and
// stays on these shelves until the temperature is changed, since it needn't accept the new one.
pub data Loading { kiln: Kiln, kind: Kind, temperature: Temperature, shelves: List<Shelf> }
  where can_be_fired(kiln, kind, temperature, shelves)

pub Loading is store.Row {
  version = 2
  fn upgrade(take old: LoadingV1) -> Loading {
    LoadingV1 { kiln, temperature, shelves } = take old
    Loading { kiln, kind: guess_kind(temperature), temperature, shelves }
  }
}

// The note says how the firing went.
pub data Unloading { at: Moment, note: Note }

// `kiln` is the size that it had then, since it can be measured again. `last_ticket` is the latest
// that had been given out, and is none in a load from before that was recorded.
pub data Load {
  kiln: Kiln,
  kind: Kind,
  temperature: Temperature,
  shelves: List<Shelf>,
  confirmed_at: Moment,
  unloading: Unloading? = none,
  last_ticket: Int? = none,
} where can_be_fired(kiln, kind, temperature, shelves)

pub Load is store.Row {
  version = 2
  fn upgrade(take old: LoadV1) -> Load {
    LoadV1 { kiln, temperature, shelves, confirmed_at, unloading, last_ticket } = take old
    kind = guess_kind(temperature)
    Load { kiln, kind, temperature, shelves, confirmed_at, unloading, last_ticket }
  }
}

pub fn can_be_fired(kiln: Kiln, kind: Kind, temperature: Temperature, shelves: [Shelf]) -> Bool {
  not shelves.is_empty() and all_accept(kind, temperature, shelves) and stays_within(kiln, shelves)
}
