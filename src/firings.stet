// The record of the loads that have been confirmed.
import calls
import fields
import server/backend { User }
import ./load { Load }
import ./plans { Plan }
import ./state { State }

pub data Firing { number: Int, plan: Plan, confirmed_at: Moment, unloaded_at: Moment?, note: Text }

pub data FiringRow {
  number: Int,
  confirmed_at: Moment,
  temperature: Int,
  pot_count: Int,
  own_count: Int,
  is_in_kiln: Bool,
  note: Text,
}

pub FiringRow is fields.Fields

export query in_kiln(user: User, db: State) -> Firing? {
  number = try db.load_in_kiln()
  firing(db, user, number, try db.loads.get(number))
}

export query one(user: User, db: State, number: Int) -> Firing {
  saved = db.loads.get(number) else fail calls.not_found("There's no such firing.")
  firing(db, user, number, saved)
}

export query list(user: User, db: State) -> List<FiringRow> {
  db.loads.all().map(row => summary(firing(db, user, row.key(), row.value())))
}

fn firing(db: State, user: User, number: Int, saved: Load) -> Firing {
  Firing {
    number,
    plan: plans.describe(db, user.id, saved.kiln, saved.shelves) else panic("a load has pots"),
    confirmed_at: saved.confirmed_at,
    unloaded_at: saved.unloading?.at,
    note: saved.unloading?.note else "",
  }
}

fn summary(whole: Firing) -> FiringRow {
  pots = whole.plan.shelves.flat_map(shelf => shelf.pots)
  FiringRow {
    number: whole.number,
    confirmed_at: whole.confirmed_at,
    temperature: whole.plan.temperature,
    pot_count: pots.size,
    own_count: pots.count(pot => pot.is_mine),
    is_in_kiln: whole.unloaded_at is none,
    note: whole.note,
  }
}
