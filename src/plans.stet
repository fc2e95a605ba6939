// A load as the page shows it, with each pot's name and maker.
import ../share/measures { Kiln, Kind, Temperature }
import ./access
import ./account
import ./load_rules { all_accept }
import ./plan_rules { is_up_to_date, labels_its_pots, shows }
import ./pot { Details }
import ./shelves { Shelf }
import ./state { State }

pub data PlacedPot { key ticket: Int, details: Details, maker: Text, is_mine: Bool }

// Shelves are numbered from the bottom, which is the order that they're loaded in.
pub data PlanShelf { key number: Int, height: Int, area_used: Int, pots: List<PlacedPot> }

// `shelves` go from the top down. `first_ticket` is the pot that had waited longest.
pub data Plan {
  kiln: Kiln,
  kind: Kind,
  temperature: Temperature,
  first_ticket: Int,
  shelves: List<PlanShelf>,
}

// Returns none for a load that's empty.
pub fn describe(
  db: State,
  viewer_id: Str,
  kiln: Kiln,
  kind: Kind,
  temperature: Temperature,
  stacked: [Shelf],
) -> Plan? {
  claim (result is none) == stacked.all(shelf => shelf.pieces.is_empty())
  claim if result is some(plan) { labels_its_pots(plan, db, viewer_id) }
  claim if result is some(plan) { plan.kind == kind and plan.temperature == temperature }
  claim if result is some(plan)
      and is_up_to_date(db, stacked)
      and all_accept(kind, temperature, stacked) {
    shows(plan, kiln, stacked)
  }

  pieces = shelves.pieces_on(stacked)
  oldest = try pieces.min_by(piece => piece.ticket)
  Plan {
    kiln,
    kind,
    temperature,
    first_ticket: oldest.ticket,
    shelves: List.filled_by(stacked.size, level => PlanShelf {
      number: stacked.size - level,
      height: stacked[level].height,
      area_used: stacked[level].area_used(),
      pots: stacked[level].pieces.map(piece => placed(db, viewer_id, piece.ticket)),
    }),
  }
}

fn placed(db: State, viewer_id: Str, ticket: Int) -> PlacedPot {
  saved = access.any_pot(db, ticket) else panic("a load's pots are never removed")
  PlacedPot {
    ticket,
    details: saved.details,
    maker: account.name_of(db, saved.owner_id),
    is_mine: access.is_owner(viewer_id, saved),
  }
}
