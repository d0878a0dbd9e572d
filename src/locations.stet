// The locations and their cycles. Everyone may read them, and officers enter them.
import calls { Edit, Seen }
import unicode
import server/backend { Staff, Tx, User }
import ../share/days { Day }
import ../share/location { Cycle, CycleSetting, Location, Locations, Place }
import ./account
import ./state { State }

export query all(_: User, db: State) -> Locations { db.locations.all().to_map() }

// Returns the new location's id.
export mutation add(_: Staff, edit db: State, edit tx: Tx, place: Place, cycle: Cycle?) -> Text {
  id = tx.new_id()
  check_unique(db, id, place)
  db.locations.insert(id, Location(place, cycle, account.name_of(db, tx.user_id)))
  id
}

export query one(_: User, db: State, id: Text) -> Location { find(db, id) }

export mutation rename(_: Staff, edit db: State, id: Text, change: Edit<Place>) -> Place {
  location = find(db, id)
  place = change.over(location.place)
  check_unique(db, id, place)
  db.locations.put(id, Location { ..location, place })
  place
}

// Sets the cycle from one day until the next setting. This moves the dates of everyone who was
// there, so `seen` has the settings that the officer was looking at.
export mutation set_cycle(
  _: Staff,
  edit db: State,
  edit tx: Tx,
  id: Text,
  seen: Seen<List<CycleSetting>>,
  from: Day,
  cycle: Cycle?,
) {
  location = find(db, id)
  seen.check_unchanged(location.settings)
  setting = CycleSetting { from, cycle, set_by: account.name_of(db, tx.user_id) }
  db.locations.put(id, location.with_setting(setting))
}

export mutation remove_cycle(
  _: Staff,
  edit db: State,
  id: Text,
  seen: Seen<List<CycleSetting>>,
  from: Day,
) {
  location = find(db, id)
  seen.check_unchanged(location.settings)
  changed = location.without_setting(from)
  if changed == location {
    fail calls.invalid("There's no change of cycle to remove on that day.")
  }

  db.locations.put(id, changed)
}

fn find(db: State, id: Str) -> Location {
  db.locations.get(id) else fail calls.not_found("That location isn't listed.")
}

fn check_unique(db: State, id: Str, place: Place) {
  for row in db.locations.all() {
    other = row.value().place
    if row.key() != id and name_key(other) == name_key(place) {
      fail calls.invalid("{other.name}, {other.country} is already listed.", field: "name")
    }
  }
}

fn name_key(place: Place) -> (Text, Text) {
  (unicode.name_key(place.name), unicode.name_key(place.country))
}
