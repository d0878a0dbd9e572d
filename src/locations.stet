// The locations and their cycles. Everyone may read them, and officers enter them.
import calls { Edit, Seen }
import unicode
import server/backend { Staff, Tx, User }
import ../share/days { Day }
import ../share/location { Cycle, CycleSetting, Location, Locations, Place }
import ./account
import ./state { Revision, State }

export query all(_: User, db: State) -> Locations { db.locations.all().to_map() }

// Returns the new location's id.
export mutation add(_: Staff, edit db: State, edit tx: Tx, place: Place, cycle: Cycle?) -> Text {
  id = tx.new_id()
  check_unique(db, id, place)
  db.locations.insert(id, Location(place, cycle, account.name_of(db, tx.user_id)))
  id
}

export query one(_: User, db: State, id: Text) -> Location { find(db, id) }

export mutation rename(
  _: Staff,
  edit db: State,
  edit tx: Tx,
  id: Text,
  change: Edit<Place>,
) -> Place {
  location = find(db, id)
  place = change.over(location.place)
  check_unique(db, id, place)
  revise(edit db, edit tx, id, Location { ..location, place })
  place
}

// Sets the cycle from one day until the next setting. This moves the dates of everyone who was
// there, so `seen` has the settings that the officer was looking at.
export mutation set_cycle(
  _: Staff,
  edit db: State,
  edit tx: Tx,
  id: Text,
  seen: Seen<List<CycleSetting>>,
  from: Day,
  cycle: Cycle?,
) {
  location = find(db, id)
  seen.check_unchanged(location.settings)
  setting = CycleSetting { from, cycle, set_by: account.name_of(db, tx.user_id) }
  revise(edit db, edit tx, id, location.with_setting(setting))
}

export mutation remove_cycle(
  _: Staff,
  edit db: State,
  edit tx: Tx,
  id: Text,
  seen: Seen<List<CycleSetting>>,
  from: Day,
) {
  location = find(db, id)
  seen.check_unchanged(location.settings)
  changed = location.without_setting(from)
  if changed == location {
    fail calls.invalid("There's no change of cycle to remove on that day.")
  }

  revise(edit db, edit tx, id, changed)
}

pub data Revised { key id: Text, was: Location, now: Location, officer: Text, made: Moment }

// Every change to a location since it was added, newest first.
export query revisions(_: Staff, db: State, id: Text) -> List<Revised> {
  db.revisions.all().under(id).reversed().to_list().map(((key, revision)) => Revised {
    id: key.1,
    was: revision.was,
    now: revision.now,
    officer: account.name_of(db, revision.officer_id),
    made: revision.made,
  })
}

fn revise(edit db: State, edit tx: Tx, id: Str, now: Location) {
  was = find(db, id)
  if now == was { return }
  db.locations.put(id, now)
  db.revisions.insert((id, tx.new_id()), Revision {
    was,
    now,
    officer_id: tx.user_id,
    made: tx.now,
  })
}

fn find(db: State, id: Str) -> Location {
  db.locations.get(id) else fail calls.not_found("That location isn't listed.")
}

fn check_unique(db: State, id: Str, place: Place) {
  for row in db.locations.all() {
    other = row.value().place
    if row.key() != id and name_key(other) == name_key(place) {
      fail calls.invalid("{other.name}, {other.country} is already listed.", field: "name")
    }
  }
}

fn name_key(place: Place) -> (Text, Text) {
  (unicode.name_key(place.name), unicode.name_key(place.country))
}
