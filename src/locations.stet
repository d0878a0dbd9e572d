// The locations and their cycles. Everyone may read them, and officers enter them.
import calls
import unicode
import server/backend { Staff, Tx, User }
import ../share/location { Cycle, Location, Locations, Place }
import ./account
import ./state { State }

export query all(_: User, db: State) -> Locations { db.locations.all().to_map() }

// Returns the new location's id.
export mutation add(
  officer: Staff,
  edit db: State,
  edit tx: Tx,
  place: Place,
  cycle: Cycle?,
) -> Text {
  id = tx.new_id()
  check_unique(db, id, place)
  db.locations.insert(id, Location(place, cycle, account.name_of(db, officer.id)))
  id
}

fn check_unique(db: State, id: Str, place: Place) {
  for row in db.locations.all() {
    other = row.value().place
    if row.key() != id and name_key(other) == name_key(place) {
      fail calls.invalid("{other.name}, {other.country} is already listed.", field: "name")
    }
  }
}

fn name_key(place: Place) -> (Text, Text) {
  (unicode.name_key(place.name), unicode.name_key(place.country))
}
