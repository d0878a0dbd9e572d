// What officers decide. These are the only mutations that change a record.
import calls { Seen }
import server/backend { Staff, Tx, User }
import server/private_rows { Private }
import ../share/change { Change }
import ../share/effect { Effect }
import ../share/record { Record }
import ../share/waiting { Waiting }
import ./access
import ./records
import ./requests { check_not_far_ahead }
import ./state { Decision, Note, Request, State, Verdict, held, leads_to }

pub type Reason = Text
  where not it.is_blank() and it.char_count() <= 500, "Give a reason, in up to 500 characters."

// Someone who has requests waiting. `is_sponsor` is whether the reader owes them their role.
pub data Applicant {
  key id: Text,
  name: Text,
  record: Record,
  waiting: List<Waiting>,
  may_decide: Bool,
  is_sponsor: Bool,
}

// A request, and what the officer was shown that it would do. A request can't be altered, but its
// effect changes with the record.
pub data Proposal { person_id: Text, request_id: Text, effect: Effect }

// Whoever has waited longest comes first.
export query queue(officer: Staff, db: State) -> List<Applicant> {
  user = User.of_staff(officer)
  var applicants = List<Applicant>()
  for id in Set.of(db.requests.all().keys().map(key => key.0)) {
    applicants.push(Applicant {
      id,
      name: access.name(db, user, id),
      record: access.record(db, user, id),
      waiting: records.waiting_of(db, user, id),
      may_decide: access.may_decide(db, user.id, user.role, id),
      is_sponsor: access.owes_role(db, user.id, id),
    })
  }

  applicants.sorted_by(applicant => applicant.waiting[0].id[..])
}

export mutation approve(officer: Staff, edit db: State, edit tx: Tx, seen: Seen<Proposal>) {
  (user, person_id, id) = (User.of_staff(officer), seen.value.person_id, seen.value.request_id)
  request = access.request_to_decide(db, user, tx, person_id, id)
  effect = make_change(edit db, user, person_id, request.change)
  seen.check_unchanged(Proposal { person_id, request_id: id, effect })
  db.requests.remove((person_id, id))
  add_to_history(edit db, edit tx, person_id, request, :approved, "")
}

export mutation decline(
  officer: Staff,
  edit db: State,
  edit tx: Tx,
  person_id: Text,
  id: Text,
  reason: Reason,
) {
  request = access.request_to_decide(db, User.of_staff(officer), tx, person_id, id)
  db.requests.remove((person_id, id))
  add_to_history(edit db, edit tx, person_id, request, :declined, reason)
}

// Puts a record right without being asked, as when someone has left or a confirmation was a
// mistake.
export mutation correct(
  officer: Staff,
  edit db: State,
  edit tx: Tx,
  person_id: Text,
  change: Change,
  seen: Seen<Effect>,
  reason: Reason,
) {
  access.check_may_decide(db, tx, person_id)
  if change is :add_stay(_) | :add_visit(_) | :add_leave(_) | :add_break(_) {
    fail calls.forbidden(
      "A new stay, visit, leave or break has to come from the person themselves."
    )
  }

  check_not_far_ahead(change, tx.now)
  seen.check_unchanged(make_change(edit db, User.of_staff(officer), person_id, change))
  unasked = Request { change, note: "", sent: tx.now }
  add_to_history(edit db, edit tx, person_id, unasked, :corrected, reason)
}

// Returns what the change did. A mutation that then fails saves none of it.
fn make_change(edit db: State, user: User, person_id: Str, change: Change) -> Effect {
  claim if succeeds {
    held(db.records.row(person_id)) is some(record)
      and leads_to(
        change,
        db.ledger_for(held(old db.records.row(person_id)) else Record {}),
        record,
      )
  }

  ledger = records.ledger_of(db, user, person_id)
  changed = change.applied_to(ledger) catch obstacle {
    fail calls.invalid(obstacle.explained(ledger))
  }

  db.records.put(person_id, Private(person_id, changed.record))
  Effect(change, ledger)
}

fn add_to_history(
  edit db: State,
  edit tx: Tx,
  person_id: Str,
  request: Request,
  verdict: Verdict,
  reason: Note,
) {
  Request { change, note, .. } = request
  decision = Decision { change, note, verdict, reason, officer_id: tx.user_id, made: tx.now }
  db.history.insert((person_id, tx.new_id()), Private(person_id, decision))
}
