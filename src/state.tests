// These tests break each rule in `State.rules` on purpose. The mutations never do, so nothing else
// would notice if a rule were weakened or removed.
import ../share/location { Place }
import ../share/samples { stay }

const juba = Location(Place { name: "Juba", country: "South Sudan" }, 42, "Olga")

fn request_by(person_id: Str, note: Note = "") -> Private<Request> {
  change = Change.add_stay(stay("juba", "01-01"))
  Private(person_id, Request { change, note, sent: Moment.epoch() })
}

fn sample_state() -> State {
  var sample = State {}
  sample.locations.insert("juba", juba)
  sample.requests.insert(("ann", "1"), request_by("ann"))
  sample
}

// Returns the name of the rule that stops this edit to the sample, or "" if none does.
fn broken_rule(user_id: Str, role: Role, make_edit: fn(edit State)) -> Text {
  before = sample_state()
  var after = copy before, tx = saved_state.fake_tx(user_id, Moment.epoch(), role.rank())
  make_edit(edit after)
  saved_state.run_rules(before, after, edit tx)
  if tx.broken_rule is some(rule) { "{rule.text()}" } else { "" }
}

test "only an officer sets someone else's name" {
  expect broken_rule("ann", :staff, db => db.names.put("ann", "Ann")) == ""
  expect broken_rule("olga", :officer, db => db.names.put("ann", "Ann")) == ""
  expect broken_rule("bo", :staff, db => db.names.put("ann", "Ann")).contains("name")
}

test "only an officer sets a location, and none is removed" {
  expect broken_rule("olga", :officer, db => db.locations.put("new", juba)) == ""
  expect broken_rule("ann", :staff, db => db.locations.put("new", juba)).contains("location")
  expect broken_rule("olga", :admin, db => db.locations.remove("juba")).contains("location")
}

fn put_record(edit db: State, person_id: Str) {
  db.records.put(person_id, Private(person_id, Record { stays: [stay("juba", "01-01")] }))
}

test "only an officer changes a record, and never their own" {
  expect broken_rule("olga", :officer, db => put_record(edit db, "ann")) == ""
  expect broken_rule(each("ann", "bo"), :staff, db => put_record(edit db, "ann")).contains("record")
  role = each(Role.officer, Role.admin)
  expect broken_rule("olga", role, db => put_record(edit db, "olga")).contains("never their own")
}

test "a request is made in one's own name, and never altered" {
  expect broken_rule("ann", :staff, db => db.requests.put(("ann", "2"), request_by("ann"))) == ""
  expect broken_rule("ann", :staff, db => db.requests.remove(("ann", "1"))) == ""
  expect broken_rule("bo", :staff, db => db.requests.remove(("ann", "1"))).contains("request")
  forged = broken_rule("olga", :admin, db => db.requests.put(("ann", "2"), request_by("ann")))
  expect forged.contains("own name")
  altered = broken_rule("ann", :staff, db => db.requests.put(("ann", "1"), request_by("ann", "Hi")))
  expect altered.contains("never altered")
}

test "a private row belongs to the person it's about" {
  misfiled = broken_rule("ann", :staff, db => db.requests.put(("ann", "2"), request_by("bo")))
  expect misfiled.contains("belongs to")
}
