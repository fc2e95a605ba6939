// A pot, as it's saved under its ticket number.
import server/store
import ../share/looks { Color, Shape }
import ../share/measures { Area, Height, Kind, Temperature }
import ./earlier { DetailsV1, guess_kind }
import ./shelves { Piece }

pub type PotName = Text
  where not it.is_blank() and it.char_count() <= 60, "Name the pot, in up to 60 characters."

pub type Note = Text where it.char_count() <= 300, "Keep the note to 300 characters."

pub type Reason = Text
  where not it.is_blank() and it.char_count() <= 200, "Say why, in up to 200 characters."

// What a pot's owner says about it. `temperature` is the one that they prefer, which also stands in
// for an end of the range that's none.
pub data Details {
  name: PotName,
  height: Height,
  area: Area,
  kind: Kind,
  temperature: Temperature,
  lowest: Temperature? = none,
  highest: Temperature? = none,
  note: Note,
  shape: Shape = :mug,
  color: Color = :clay,
}
  where (lowest else temperature) <= temperature,
    "The lowest temperature can't be above the preferred one.",
    (highest else temperature) >= temperature,
    "The highest temperature can't be below the preferred one."

pub Details is store.Row {
  version = 2
  fn upgrade(take old: DetailsV1) -> Details {
    DetailsV1 { name, height, area, temperature, note, shape, color } = take old
    Details { name, height, area, kind: guess_kind(temperature), temperature, note, shape, color }
  }
}

// The number is that of the pot's load, which says whether it's still in the kiln.
pub type Stage = waiting | set_aside(Reason) | being_loaded | loaded(Int) | collected(Int)

pub fn Stage.is_unfired(self) -> Bool { self is :waiting | :set_aside(_) | :being_loaded }

pub data Pot { owner_id: Text, listed_at: Moment, details: Details, stage: Stage = :waiting }

// The planner and the rules that judge it both call this, so only these claims would notice a slip.
pub fn Pot.piece(self, ticket: Int) -> Piece {
  claim result.ticket == ticket
  claim result.kind == @details.kind and result.temperature == @details.temperature
  claim result.lowest == (@details.lowest else @details.temperature)
  claim result.highest == (@details.highest else @details.temperature)
  claim result.height == @details.height and result.area == @details.area

  Piece {
    ticket,
    height: @details.height,
    area: @details.area,
    kind: @details.kind,
    temperature: u16(@details.temperature),
    lowest: u16(@details.lowest else @details.temperature),
    highest: u16(@details.highest else @details.temperature),
  }
}

pub type Pots = store.Table<Int, Pot, store.InMemory, PotIndexes>

pub data PotIndexes {
  owner: store.Index<Text>,
  unfired: store.Index<Int>,
  being_loaded: store.Index<Bool>,
  load: store.Index<Int>,
}

pub PotIndexes is store.Indexes<Int, Pot> {
  fn add_keys(edit self, ticket: Int, pot: Pot) {
    @owner.add(pot.owner_id)
    if pot.stage.is_unfired() { @unfired.add(ticket) }
    if pot.stage is :being_loaded { @being_loaded.add(true) }
    if pot.stage is :loaded(number) { @load.add(number) }
  }
}

pub fn move_all(edit pots: Pots, tickets: [Int], stage: Stage) {
  claim every ticket: Int {
    pots.row(ticket) == moved((old pots).row(ticket), tickets.has(ticket), stage)
  }

  for ticket in tickets {
    _ = pots.update(ticket, pot => { pot.stage = stage })
  }
}

spec fn moved(row: Pot?, is_listed: Bool, stage: Stage) -> Pot? {
  if row is some(pot) and is_listed { Pot { ..pot, stage } } else { row }
}
