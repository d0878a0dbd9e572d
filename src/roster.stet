// Where everyone is, and when their next break falls.
import server/backend { Staff, User }
import ../share/days { Day }
import ../share/forecast { NextBreak, next_break }
import ../share/ledger { Ledger }
import ./access
import ./state { State }

// `place` is empty for someone who has no visit or stay that day.
pub data Standing {
  id: Text,
  name: Text,
  place: Text,
  is_visiting: Bool,
  is_on_leave: Bool,
  percent: Int,
  next: NextBreak,
}

// `today` is the date where the officer is.
export query all(officer: Staff, db: State, today: Day) -> List<Standing> {
  (user, locations) = (User.of_staff(officer), Frozen.of(db.locations.all().to_map()))
  db.names.all().to_list().map(((id, name)) => {
    ledger = Ledger { record: access.record(db, user, id), locations }
    Standing {
      id,
      name,
      place: ledger.record.whereabouts_on(today).map(stay => ledger.place_of(stay)) else "",
      is_visiting: ledger.record.visit_on(today) is not none,
      is_on_leave: ledger.record.is_on_leave(today),
      percent: ledger.balance_on(today).percent(),
      next: next_break(ledger, today),
    }
  })
}
