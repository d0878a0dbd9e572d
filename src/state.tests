// These tests break each rule in `State.rules` on purpose. The mutations never do, so nothing else
// would notice if a rule were weakened or removed.
import ../share/location { Place }
import ../share/record { Span }
import ../share/samples { span, stay }

const juba = Location(Place { name: "Juba", country: "South Sudan" }, 42, "Olga")

fn request_by(person_id: Str, note: Note = "") -> Private<Request> {
  change = Change.add_stay(stay("juba", "01-01"))
  Private(person_id, Request { change, note, sent: Moment.epoch() })
}

// Ann has reported a stay, and Cy has had one confirmed.
fn sample_state() -> State {
  var sample = State {}
  sample.locations.insert("juba", juba)
  sample.requests.insert(("ann", "1"), request_by("ann"))
  put_record(edit sample, "cy")
  put_decision(edit sample, "cy", "omar", id: "1")
  sample
}

// Returns the name of the rule that stops this edit to the sample, or "" if none does.
fn broken_rule(user_id: Str, role: Role, make_edit: fn(edit State)) -> Text {
  before = sample_state()
  var after = copy before, tx = saved_state.fake_tx(user_id, Moment.epoch(), role.rank())
  make_edit(edit after)
  saved_state.run_rules(before, after, edit tx)
  if tx.broken_rule is some(rule) { "{rule.text()}" } else { "" }
}

test "only an officer sets someone else's name" {
  expect broken_rule("ann", :staff, db => db.names.put("ann", "Ann")) == ""
  expect broken_rule("olga", :officer, db => db.names.put("ann", "Ann")) == ""
  expect broken_rule("bo", :staff, db => db.names.put("ann", "Ann")).contains("name")
}

test "only an officer sets a location, and none is removed" {
  expect broken_rule("olga", :officer, db => db.locations.put("new", juba)) == ""
  expect broken_rule("ann", :staff, db => db.locations.put("new", juba)).contains("location")
  expect broken_rule("olga", :admin, db => db.locations.remove("juba")).contains("location")
}

fn put_record(edit db: State, person_id: Str, breaks: List<Span> = []) {
  db.records.put(person_id, Private(person_id, Record { stays: [stay("juba", "01-01")], breaks }))
}

fn put_decision(
  edit db: State,
  person_id: Str,
  officer_id: Str,
  change: Change = :add_stay(stay("juba", "01-01")),
  verdict: Verdict = :approved,
  id: Str = "2",
) {
  decision = Decision { change, note: "", verdict, reason: "", officer_id, made: Moment.epoch() }
  db.history.put((person_id, id), Private(person_id, decision))
}

fn confirm_stay(edit db: State, person_id: Str, officer_id: Str) {
  put_record(edit db, person_id)
  put_decision(edit db, person_id, officer_id)
}

test "only an officer changes a record, and never their own" {
  expect broken_rule("olga", :officer, db => confirm_stay(edit db, "ann", "olga")) == ""
  person = each("ann", "bo")
  expect broken_rule(person, :staff, db => confirm_stay(edit db, "ann", person))
    .contains("changes a record")
  role = each(Role.officer, Role.admin)
  expect broken_rule("olga", role, db => confirm_stay(edit db, "olga", "olga"))
    .contains("never their own")
}

test "only another officer adds to a history, in their own name, and nobody rewrites it" {
  expect broken_rule("bo", :staff, db => put_decision(edit db, "ann", "bo")).contains("history")
  expect broken_rule("olga", :admin, db => put_decision(edit db, "olga", "olga"))
    .contains("history")
  expect broken_rule("olga", :admin, db => put_decision(edit db, "ann", "omar")).contains("name of")
  expect broken_rule("olga", :admin, db => db.history.remove(("cy", "1"))).contains("rewrites")
  expect broken_rule("olga", :admin, db => put_decision(edit db, "cy", "olga", id: "1"))
    .contains("rewrites")
}

test "a record changes just as its history says" {
  expect broken_rule("olga", :officer, db => put_record(edit db, "ann")).contains("history says")
  mismatch = broken_rule("olga", :officer, db => {
    put_record(edit db, "ann")
    if each(true, false) {
      put_decision(edit db, "ann", "olga", verdict: :declined)
    } else {
      put_decision(edit db, "ann", "olga", change: :add_stay(stay("juba", "01-02")))
    }
  })

  expect mismatch.contains("history says")
}

test "no change can save a break that isn't earned" {
  (first, is_earned) = each(("02-12", true), ("02-11", false))
  rule = broken_rule("olga", :officer, db => {
    put_record(edit db, "cy", breaks: [span(first, "02-18")])
    put_decision(edit db, "cy", "olga", change: :add_break(span(first, "02-18")))
  })

  expect (rule == "") == is_earned
}

test "a request is made in one's own name, and never altered" {
  expect broken_rule("ann", :staff, db => db.requests.put(("ann", "2"), request_by("ann"))) == ""
  expect broken_rule("ann", :staff, db => db.requests.remove(("ann", "1"))) == ""
  expect broken_rule("bo", :staff, db => db.requests.remove(("ann", "1"))).contains("request")
  forged = broken_rule("olga", :admin, db => db.requests.put(("ann", "2"), request_by("ann")))
  expect forged.contains("own name")
  altered = broken_rule("ann", :staff, db => db.requests.put(("ann", "1"), request_by("ann", "Hi")))
  expect altered.contains("never altered")
}

test "a private row belongs to the person it's about" {
  misfiled = broken_rule("ann", :staff, db => db.requests.put(("ann", "2"), request_by("bo")))
  expect misfiled.contains("belongs to")
}
