// These tests break each rule in `State.rules` on purpose. The mutations never do, so nothing else
// would notice if a rule were weakened or removed.
import ../share/location { CycleSetting, Place }
import ../share/record { Span }
import ../share/samples { day, span, stay }

const juba = Location(Place { name: "Juba", country: "South Sudan" }, 42, "Olga")

const arriving = Change.add_stay(stay("juba", "01-01"))
const leaving = Change.remove_stay(stay("juba", "01-01"))

fn request_by(person_id: Str, note: Note = "", change: Change = arriving) -> Private<Request> {
  Private(person_id, Request { change, note, sent: Moment.epoch() })
}

// Ann has reported a stay. Cy has had one confirmed, and has asked for a break that's earned and
// for one that's a day too soon. Pat owes her role to both of them, and Quin owes his to Olga.
fn sample_state() -> State {
  var sample = State {}
  sample.names.insert("olga", "Olga")
  sample.names.insert("omar", "Omar")
  sample.locations.insert("juba", juba)
  sample.revisions.insert(("juba", "1"), omars_revision(juba))
  sample.requests.insert(("ann", "1"), request_by("ann"))
  sample.sponsors.insert("pat", Set.of<Text>(["ann", "cy"]))
  sample.sponsors.insert("quin", Set.of<Text>(["olga"]))
  put_record(edit sample, "cy")
  put_decision(edit sample, "cy", "omar", id: "1")
  for first in ["02-12", "02-11"] {
    sample.requests.insert(
      ("cy", first),
      request_by("cy", change: :add_break(span(first, "02-18"))),
    )
  }

  sample
}

// Returns the name of the rule that stops this edit to the sample, or "" if none does.
fn broken_rule(user_id: Str, role: Role, make_edit: fn(edit State)) -> Text {
  before = sample_state()
  var after = copy before, tx = saved_state.fake_tx(user_id, Moment.epoch(), role.rank())
  make_edit(edit after)
  saved_state.run_rules(before, after, edit tx)
  if tx.broken_rule is some(rule) { "{rule.text()}" } else { "" }
}

test "only an officer sets someone else's name" {
  expect broken_rule("ann", :staff, db => db.names.put("ann", "Ann")) == ""
  expect broken_rule("olga", :officer, db => db.names.put("ann", "Ann")) == ""
  expect broken_rule("bo", :staff, db => db.names.put("ann", "Ann")).contains("name")
}

test "nobody is given a name that's taken" {
  expect stops_olga(db => db.names.put("ann", each("Omar", " OMAR"))).contains("already has")
  expect stops_olga(db => db.names.put("omar", "OMAR")) == ""
  expect stops_olga(db => {
    for id in ["ann", "bo"] { db.names.put(id, "Ann") }
  }).contains("already has")
}

test "only an officer sets a location, and none is removed" {
  expect broken_rule("olga", :officer, db => db.locations.put("new", juba)) == ""
  expect broken_rule("ann", :staff, db => db.locations.put("new", juba)).contains("location")
  expect broken_rule("olga", :admin, db => db.locations.remove("juba")).contains("location")
}

test "a cycle's setting names the officer who made it" {
  (name, is_his) = each(("Omar", true), ("Olga", false), ("", false))
  setting = CycleSetting { from: each(day("03-01"), juba.settings[0].from), cycle: 7, set_by: name }
  rule = broken_rule("omar", :officer, db => revise_juba(edit db, juba.with_setting(setting)))
  expect if is_his { rule == "" } else { rule.contains("names the officer") }

  // Olga's setting stays hers when he renames the location, but he can't make her a new one.
  renamed = Location { ..juba, place: Place { name: "Bor", country: "South Sudan" } }
  expect broken_rule("omar", :officer, db => revise_juba(edit db, renamed)) == ""
  expect broken_rule("omar", :officer, db => db.locations.put("new", renamed))
    .contains("names the officer")
}

fn omars_revision(now: Location) -> Revision {
  Revision { was: juba, now, officer_id: "omar", made: Moment.epoch() }
}

fn revise_juba(edit db: State, now: Location) {
  db.locations.put("juba", now)
  db.revisions.put(("juba", "2"), omars_revision(now))
}

test "each change to a location is kept for good, with who made it and when" {
  weekly = juba.with_setting(CycleSetting { from: day("03-01"), cycle: 7, set_by: "Omar" })
  right = omars_revision(weekly)
  (id, saved) = each<(Text, Revision?)>(
    ("2", none),
    ("2", Revision { ..right, was: weekly }),
    ("2", Revision { ..right, now: juba }),
    ("2", Revision { ..right, officer_id: "olga" }),
    ("2", Revision { ..right, made: Moment.epoch() + 1s }),
    ("1", none),
    ("1", right),
  )

  rule = broken_rule("omar", :officer, db => {
    revise_juba(edit db, weekly)
    if saved is some(revision) {
      db.revisions.put(("juba", id), revision)
    } else {
      db.revisions.remove(("juba", id))
    }
  })

  expect rule.contains("kept for good")
}

fn put_record(edit db: State, person_id: Str, breaks: List<Span> = []) {
  db.records.put(person_id, Private(person_id, Record { stays: [stay("juba", "01-01")], breaks }))
}

fn put_decision(
  edit db: State,
  person_id: Str,
  officer_id: Str,
  change: Change = arriving,
  verdict: Verdict = :approved,
  id: Str = "2",
  made: Moment = Moment.epoch(),
) {
  decision = Decision { change, note: "", verdict, reason: "", officer_id, made }
  db.history.put((person_id, id), Private(person_id, decision))
}

fn confirm_stay(edit db: State, person_id: Str, officer_id: Str) {
  db.requests.remove((person_id, "1"))
  put_record(edit db, person_id)
  put_decision(edit db, person_id, officer_id)
}

test "only an officer changes a record, and never their own" {
  expect broken_rule("olga", :officer, db => confirm_stay(edit db, "ann", "olga")) == ""
  person = each("ann", "bo")
  expect broken_rule(person, :staff, db => confirm_stay(edit db, "ann", person))
    .contains("changes a record")
  role = each(Role.officer, Role.admin)
  expect broken_rule("olga", role, db => confirm_stay(edit db, "olga", "olga"))
    .contains("never their own")
}

test "only another officer adds to a history, in their own name, and nobody rewrites it" {
  expect broken_rule("bo", :staff, db => put_decision(edit db, "ann", "bo")).contains("history")
  expect broken_rule("olga", :admin, db => put_decision(edit db, "olga", "olga"))
    .contains("history")
  expect broken_rule("olga", :admin, db => put_decision(edit db, "ann", "omar")).contains("name of")
  expect broken_rule("olga", :admin, db => db.history.remove(("cy", "1"))).contains("rewrites")
  expect broken_rule("olga", :admin, db => put_decision(edit db, "cy", "olga", id: "1"))
    .contains("rewrites")
}

// The rule that stops this edit if Olga, an officer, makes it.
fn stops_olga(make_edit: fn(edit State)) -> Text { broken_rule("olga", :officer, make_edit) }

test "a decision can't be given another time" {
  rule = stops_olga(db => {
    confirm_stay(edit db, "ann", "olga")
    put_decision(edit db, "ann", "olga", made: Moment.epoch() - 15 * 24h)
  })

  expect rule.contains("with its time")
}

test "a decision answers a request that was waiting" {
  // Bo never asked for anything.
  expect stops_olga(db => confirm_stay(edit db, "bo", "olga")).contains("was waiting")
  expect stops_olga(db => put_decision(edit db, "bo", "olga", verdict: :declined))
    .contains("was waiting")

  // Ann's request is left waiting, to be approved again.
  expect stops_olga(db => {
    put_record(edit db, "ann")
    put_decision(edit db, "ann", "olga")
  }).contains("was waiting")

  // Cy's other request goes in place of the one that's declined, or along with it.
  (removed, is_right) =
    each((["02-11"][..], true), (["02-12"][..], false), (["02-11", "02-12"][..], false))
  rule = stops_olga(db => {
    for id in removed { db.requests.remove(("cy", id)) }
    put_decision(
      edit db,
      "cy",
      "olga",
      change: :add_break(span("02-11", "02-18")),
      verdict: :declined,
    )
  })

  expect if is_right { rule == "" } else { rule.contains("was waiting") }
}

test "a decision can't alter what was asked for, or the note that came with it" {
  (change, note) = each((Change.add_stay(stay("juba", "01-02")), ""), (arriving, "I resign"))
  rule = stops_olga(db => {
    db.requests.remove(("ann", "1"))
    decision = Decision {
      change,
      note,
      verdict: :declined,
      reason: "No",
      officer_id: "olga",
      made: Moment.epoch(),
    }

    db.history.put(("ann", "2"), Private("ann", decision))
  })

  expect rule.contains("was waiting")
}

test "one request isn't decided twice" {
  rule = stops_olga(db => {
    confirm_stay(edit db, "ann", "olga")
    put_decision(edit db, "ann", "olga", id: "3")
  })

  expect rule.contains("one line")
}

fn remove_cys_stay(edit db: State) {
  db.records.put("cy", Private("cy", Record {}))
  put_decision(edit db, "cy", "olga", change: leaving, verdict: :corrected)
}

test "a correction brings in no new entry, and takes no request with it" {
  expect stops_olga(db => remove_cys_stay(edit db)) == ""
  unasked = each(
    Change.add_stay(stay("juba", "03-01")),
    Change.add_visit(stay("juba", "03-01", "03-02")),
    Change.add_leave(span("03-01", "03-02")),
    Change.add_break(span("03-01", "03-07")),
  )
  expect stops_olga(db => {
    changed = unasked.applied_to(db.ledger_for(Record { stays: [stay("juba", "01-01")] })) catch _ {
      panic("each of these could be asked for")
    }

    db.records.put("cy", Private("cy", changed.record))
    put_decision(edit db, "cy", "olga", change: unasked, verdict: :corrected)
  }).contains("a correction")

  expect stops_olga(db => {
    remove_cys_stay(edit db)
    db.requests.remove(("cy", "02-12"))
  }).contains("a correction")
}

test "only its sender removes a request without a decision on it" {
  expect stops_olga(db => db.requests.remove(("ann", "1"))).contains("without a decision")

  // A line in someone else's history doesn't count.
  expect stops_olga(db => {
    remove_cys_stay(edit db)
    db.requests.remove(("ann", "1"))
  }).contains("without a decision")
}

test "a record changes just as its history says" {
  expect stops_olga(db => put_record(edit db, "ann")).contains("history says")
  expect stops_olga(db => db.records.remove("cy")).contains("history says")

  // The record changes though the request is declined, or not at all, or in some other way.
  (verdict, first) =
    each<(Verdict, Text?)>((:declined, "01-01"), (:approved, none), (:approved, "01-02"))
  mismatch = stops_olga(db => {
    db.requests.remove(("ann", "1"))
    put_decision(edit db, "ann", "olga", verdict: verdict)
    if first is some(date) {
      db.records.put("ann", Private("ann", Record { stays: [stay("juba", date)] }))
    }
  })

  expect mismatch.contains("history says")
  expect stops_olga(db => put_decision(edit db, "cy", "olga", change: leaving, verdict: :corrected))
    .contains("history says")
}

test "no change can save a break that isn't earned" {
  (first, is_earned) = each(("02-12", true), ("02-11", false))
  rule = stops_olga(db => {
    db.requests.remove(("cy", first))
    put_record(edit db, "cy", breaks: [span(first, "02-18")])
    put_decision(edit db, "cy", "olga", change: :add_break(span(first, "02-18")))
  })

  expect if is_earned { rule == "" } else { rule.contains("history says") }
}

test "nobody decides on or changes a sponsor's record" {
  (officer, is_stopped) = each(("pat", true), ("quin", false))
  verdict = each(Verdict.all)
  rule = broken_rule(officer, :admin, db => match verdict {
    :approved => confirm_stay(edit db, "ann", officer)
    :declined => {
      db.requests.remove(("ann", "1"))
      put_decision(edit db, "ann", officer, verdict: :declined)
    }
    :corrected => {
      db.records.put("cy", Private("cy", Record {}))
      put_decision(edit db, "cy", officer, change: leaving, verdict: :corrected)
    }
  })

  expect if is_stopped { rule.contains("a sponsor's record") } else { rule == "" }
}

// The rule that stops Pat from leaving Quin with these sponsors.
fn stops_pat(sponsors: [Text]) -> Text {
  broken_rule("pat", :admin, db => db.sponsors.put("quin", Set.of(sponsors)))
}

test "a sponsor is for good" {
  expect stops_pat(["olga", "pat", "ann", "cy"]) == ""
  expect stops_pat(["pat", "ann", "cy"]).contains("for good")
  expect broken_rule("olga", :admin, db => db.sponsors.remove("quin")).contains("for good")
}

test "someone's new sponsors are the giver and all of the giver's" {
  expect stops_pat(["olga", "ann", "cy"]).contains("the giver")
  expect stops_pat(["olga", "pat", "ann"]).contains("the giver")
  expect stops_pat(["olga", "pat", "ann", "cy", "omar"]).contains("the giver")
}

test "a request is made in one's own name, and never altered" {
  expect broken_rule("ann", :staff, db => db.requests.put(("ann", "2"), request_by("ann"))) == ""
  expect broken_rule("ann", :staff, db => db.requests.remove(("ann", "1"))) == ""
  expect broken_rule("bo", :staff, db => db.requests.remove(("ann", "1"))).contains("request")
  forged = broken_rule("olga", :admin, db => db.requests.put(("ann", "2"), request_by("ann")))
  expect forged.contains("own name")
  altered = broken_rule("ann", :staff, db => db.requests.put(("ann", "1"), request_by("ann", "Hi")))
  expect altered.contains("never altered")
}

test "a private row belongs to the person it's about" {
  misfiled = broken_rule("ann", :staff, db => db.requests.put(("ann", "2"), request_by("bo")))
  expect misfiled.contains("belongs to")
}
