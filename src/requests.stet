// What people ask for: a stay, a visit or leave to be confirmed, a break to be approved, or any of
// those to be put right. Nothing here changes a record.
import calls
import time
import server/backend { Tx, User }
import server/private_rows { Private }
import ../share/change { Change }
import ../share/ledger { Ledger }
import ../share/waiting { WaitingList }
import ./access
import ./records
import ./state { database, Request, State }

pub type Note = state.Note

const most_waiting = 20
const furthest_ahead = 731  // Two years, which catches a mistyped year.

// Returns the request's id.
export mutation send(user: User, edit db: State, edit tx: Tx, change: Change, note: Note) -> Text {
  _ = ledger_if_may_ask(db, user, change, tx.now)
  id = tx.new_id()
  db.requests.insert((user.id, id), Private(user.id, Request { change, note, sent: tx.now }))
  id
}

// Fails if this can't be sent. Otherwise it returns the ledger that it was checked against, in
// which the caller's waiting requests are approved.
pub fn ledger_if_may_ask(db: State, user: User, change: Change, now: Moment) -> Ledger {
  sent = records.waiting_of(db, user, user.id)
  if sent.size >= most_waiting {
    fail calls.invalid(
      "You have {most_waiting} requests waiting. Withdraw one, or wait for a decision."
    )
  }

  check_not_far_ahead(change, now)
  waiting = WaitingList(sent, records.ledger_of(db, user, user.id))
  if waiting.objection_to_asking(change) is some(objection) { fail calls.invalid(objection) }
  take waiting.hoped_for
}

export mutation withdraw(user: User, edit db: State, id: Text) {
  if not db.requests.has((user.id, id)) {
    fail calls.not_found("That request has already been decided or withdrawn.")
  }

  db.requests.remove((user.id, id))
}

// Whether anyone could decide the caller's requests. Only a query with no `db` can read accounts.
export query has_decider(user: User) -> Bool {
  access.has_decider(database.state(), database.members().list().items, user.id)
}

pub fn check_not_far_ahead(change: Change, now: Moment) {
  if change.first_day() is some(first) and first > time.date(now).day_number() + furthest_ahead {
    fail calls.invalid("That's more than two years from now. Check the year.", field: "first")
  }
}
