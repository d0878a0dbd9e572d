// Where everyone is, and when their next break falls.
import server/backend { Staff, User }
import ../share/days { Day }
import ../share/forecast { NextBreak, next_break }
import ../share/ledger { Ledger }
import ./access
import ./state { State }

// `place` is empty for someone who has no stay that day.
pub data Standing { id: Text, name: Text, place: Text, percent: Int, next: NextBreak }

// `today` is the date where the officer is.
export query all(officer: Staff, db: State, today: Day) -> List<Standing> {
  (user, locations) = (User.of_staff(officer), Frozen.of(db.locations.all().to_map()))
  db.names.all().to_list().map(((id, name)) => {
    ledger = Ledger { record: access.record(db, user, id), locations }
    Standing {
      id,
      name,
      place: ledger.record.stay_on(today).map(stay => ledger.place_of(stay)) else "",
      percent: ledger.balance_on(today).percent(),
      next: next_break(ledger, today),
    }
  })
}
