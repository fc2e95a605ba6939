// The record of the loads that have been confirmed.
import calls
import server/backend { User }
import ../share/measures { Kind }
import ./load { Load }
import ./plan_rules { is_up_to_date, labels_its_pots, shows }
import ./plans { Plan }
import ./records
import ./state { State }
import ./load_rules

pub data Firing { number: Int, plan: Plan, confirmed_at: Moment, unloaded_at: Moment?, note: Text }

pub data FiringRow {
  number: Int,
  confirmed_at: Moment,
  kind: Kind,
  temperature: Int,
  pot_count: Int,
  own_count: Int,
  is_in_kiln: Bool,
  note: Text,
}

export query in_kiln(user: User, db: State) -> Firing? {
  claim succeeds and result?.number == db.load_in_kiln()
  claim if succeeds and result is some(shown) { is_on_record(shown, db, user.id) }

  number = try db.load_in_kiln()
  firing(db, user, number, try db.loads.get(number))
}

export query one(user: User, db: State, number: Int) -> Firing {
  claim succeeds == (db.loads.row(number) is not none)
  claim if succeeds {
    result.number == number and is_on_record(result, db, user.id)
  }

  saved = db.loads.get(number) else fail calls.not_found("There's no such firing.")
  firing(db, user, number, saved)
}

export query list(user: User, db: State) -> List<FiringRow> {
  db.loads.all().map(row => summary(firing(db, user, row.key(), row.value())))
}

spec fn is_on_record(shown: Firing, db: State, viewer_id: Str) -> Bool {
  db.loads.row(shown.number) is some(saved)
    and shown.confirmed_at == saved.confirmed_at
    and shown.unloaded_at == saved.unloading?.at
    and shown.plan.kind == saved.kind
    and shown.plan.temperature == saved.temperature
    and shown.note == (saved.unloading?.note else "")
    and labels_its_pots(shown.plan, db, viewer_id)
    and if records.are_sound(db) { shows(shown.plan, saved.kiln, saved.shelves) }
}

fn firing(db: State, user: User, number: Int, saved: Load) -> Firing {
  claim result.number == number
  claim if db.loads.row(number) == saved { is_on_record(result, db, user.id) }

  // So what records.stet says of a load's pots is true of each one here.
  prove every shelf in saved.shelves {
    every piece in shelf.pieces { load_rules.includes(saved.shelves, piece) }
  }

  Firing {
    number,
    plan: plans.describe(db, user.id, saved.kiln, saved.kind, saved.temperature, saved.shelves)
      else panic("a load has pots"),
    confirmed_at: saved.confirmed_at,
    unloaded_at: saved.unloading?.at,
    note: saved.unloading?.note else "",
  }
}

fn summary(whole: Firing) -> FiringRow {
  pots = whole.plan.shelves.flat_map(shelf => shelf.pots)
  FiringRow {
    number: whole.number,
    confirmed_at: whole.confirmed_at,
    kind: whole.plan.kind,
    temperature: whole.plan.temperature,
    pot_count: pots.size,
    own_count: pots.count(pot => pot.is_mine),
    is_in_kiln: whole.unloaded_at is none,
    note: whole.note,
  }
}
