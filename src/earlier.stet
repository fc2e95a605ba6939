// The saved types as they were before pots had a kind or a range. Their rows are converted as
// they're read.
import server/store
import ../share/looks { Color, Shape }
import ../share/measures { Area, Height, Kiln, Kind, Temperature }
import ./load { Unloading, can_be_fired }
import ./pot { Note, PotName }
import ./shelves { Shelf }

// The form's Bisque button set this temperature, and nothing else was recorded.
pub fn guess_kind(temperature: Int) -> Kind {
  if temperature == 1000 { :bisque } else { :glaze }
}

pub data DetailsV1 {
  name: PotName,
  height: Height,
  area: Area,
  temperature: Temperature,
  note: Note,
  shape: Shape = :mug,
  color: Color = :clay,
}

pub DetailsV1 is store.Row

pub data PieceV1 { ticket: Int, height: Height, area: Area, temperature: Temperature }

pub PieceV1 is store.Row

pub data LoadingV1 { kiln: Kiln, temperature: Temperature, shelves: List<Shelf> }
  where can_be_fired(kiln, guess_kind(temperature), temperature, shelves)

pub LoadingV1 is store.Row

pub data LoadV1 {
  kiln: Kiln,
  temperature: Temperature,
  shelves: List<Shelf>,
  confirmed_at: Moment,
  unloading: Unloading? = none,
  last_ticket: Int? = none,
} where can_be_fired(kiln, guess_kind(temperature), temperature, shelves)

pub LoadV1 is store.Row
