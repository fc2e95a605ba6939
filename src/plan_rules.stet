// What it means for a plan to show a load. These judge plans.stet, so they share no code with it.
import ../share/measures { Kiln }
import ./plans { PlacedPot, Plan, PlanShelf }
import ./shelves { Piece, Shelf }
import ./state { State }
import ./load_rules

// The plan has just these shelves and these pots, in the same order and with the same measurements.
pub spec fn shows(plan: Plan, kiln: Kiln, shelves: [Shelf]) -> Bool {
  plan.kiln == kiln
    and plan.shelves.size == shelves.size
    and (every level, shelf in shelves {
      shows_shelf(plan.shelves[level], shelves.size - level, shelf)
    })
    and (every shelf in shelves {
      every piece in shelf.pieces {
        load_rules.accepts(piece, plan.kind, plan.temperature) and piece.ticket >= plan.first_ticket
      }
    })
    and any shelf in shelves {
      any piece in shelf.pieces { piece.ticket == plan.first_ticket }
    }
}

pub spec fn shows_shelf(shown: PlanShelf, number: Int, shelf: Shelf) -> Bool {
  shown.number == number
    and shown.height == shelf.height
    and shown.area_used == shelf.pieces.sum(piece => piece.area)
    and shown.pots.size == shelf.pieces.size
    and every i, piece in shelf.pieces { shows_piece(shown.pots[i], piece) }
}

pub spec fn shows_piece(shown: PlacedPot, piece: Piece) -> Bool {
  shown.ticket == piece.ticket
    and shown.details.height == piece.height
    and shown.details.area == piece.area
    and shown.details.kind == piece.kind
    and shown.details.temperature == piece.temperature
    and (shown.details.lowest else shown.details.temperature) == piece.lowest
    and (shown.details.highest else shown.details.temperature) == piece.highest
}

// Each pot has the name and the note that its owner gave it, and its owner's name.
pub spec fn labels_its_pots(plan: Plan, db: State, viewer_id: Str) -> Bool {
  every shelf in plan.shelves {
    every shown in shelf.pots {
      db.pots.row(shown.ticket) is some(saved)
        and shown.details == saved.details
        and shown.maker == (db.names.row(saved.owner_id) else "")
        and shown.is_mine == (saved.owner_id == viewer_id)
    }
  }
}

// The shelves' pots are saved with the same measurements.
pub spec fn is_up_to_date(db: State, shelves: [Shelf]) -> Bool {
  every shelf in shelves {
    every piece in shelf.pieces {
      db.pots.row(piece.ticket) is some(saved) and saved.piece(piece.ticket) == piece
    }
  }
}
