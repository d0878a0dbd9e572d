// These tests break each rule in `State.rules` on purpose. The mutations never do, so nothing else
// would notice if a rule were weakened or removed.
import ../share/location { Place }

const juba = Location(Place { name: "Juba", country: "South Sudan" }, 42, "Olga")

fn sample_state() -> State {
  var sample = State {}
  sample.locations.insert("juba", juba)
  sample
}

// Returns the name of the rule that stops this edit to the sample, or "" if none does.
fn broken_rule(user_id: Str, role: Role, make_edit: fn(edit State)) -> Text {
  before = sample_state()
  var after = copy before, tx = saved_state.fake_tx(user_id, Moment.epoch(), role.rank())
  make_edit(edit after)
  saved_state.run_rules(before, after, edit tx)
  if tx.broken_rule is some(rule) { "{rule.text()}" } else { "" }
}

test "only an officer sets someone else's name" {
  expect broken_rule("ann", :staff, db => db.names.put("ann", "Ann")) == ""
  expect broken_rule("olga", :officer, db => db.names.put("ann", "Ann")) == ""
  expect broken_rule("bo", :staff, db => db.names.put("ann", "Ann")).contains("name")
}

test "only an officer sets a location, and none is removed" {
  expect broken_rule("olga", :officer, db => db.locations.put("new", juba)) == ""
  expect broken_rule("ann", :staff, db => db.locations.put("new", juba)).contains("location")
  expect broken_rule("olga", :admin, db => db.locations.remove("juba")).contains("location")
}
