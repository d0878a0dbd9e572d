// Proves that what staff are told doesn't depend on a colleague's rows, even by a count or a
// refusal. Each function calls an export, changes a secret, and calls it again. Nothing runs them.
//
// Add one for each new export that reads State and doesn't take `Staff`.
import calls { Seen }
import server/backend { Staff, Tx, User }
import server/members { Member }
import server/private_rows { Private }
import ../share/change { Change }
import ../share/record { Record }
import ./access
import ./account
import ./decisions
import ./decisions { Proposal }
import ./locations
import ./records
import ./requests
import ./state { Decision, Note, Request, State }

// A private row to save, or none to remove it.
pub type Secret =
  | record(Private<Record>?)
  | request(id: Text, row: Private<Request>?)
  | line(id: Text, row: Private<Decision>?)

fn set_secret(edit db: State, person_id: Str, secret: Secret) {
  match secret {
    :record(some(row)) => db.records.put(person_id, row)
    :record(none) => db.records.remove(person_id)
    :request(id, some(row)) => db.requests.put((person_id, id), row)
    :request(id, none) => db.requests.remove((person_id, id))
    :line(id, some(row)) => db.history.put((person_id, id), row)
    :line(id, none) => db.history.remove((person_id, id))
  }
}

// This doesn't ask access.stet, or a mistake there would change the rule along with the code.
fn may_know(user: User, person_id: Str) -> Bool { user.id == person_id or user.role > 0 }

type Outcome<T, E> = replied(T) | refused(E)

fn outcome<T, E>(call: fn() -> T fails E) -> Outcome<T, E> {
  :replied(call() catch failure { return :refused(failure) })
}

// ## Any of a colleague's rows

pub fn me_keeps_secrets(
  edit db: State,
  user: User,
  person_id: Str,
  secret: Secret,
) -> ProofOnly<Bool> fails nothing {
  claim result

  if may_know(user, person_id) { return proof_only(true) }
  before = outcome(() => account.me(user, db))
  set_secret(edit db, person_id, secret)
  after = outcome(() => account.me(user, db))
  proof_only(identical(before, after))
}

// These don't depend on anyone's rows, whoever asks.
pub fn locations_keep_secrets(
  edit db: State,
  user: User,
  person_id: Str,
  secret: Secret,
  id: Text,
) -> ProofOnly<Bool> fails nothing {
  claim result

  before = (outcome(() => locations.all(user, db)), outcome(() => locations.one(user, db, id)))
  set_secret(edit db, person_id, secret)
  after = (outcome(() => locations.all(user, db)), outcome(() => locations.one(user, db, id)))
  proof_only(identical(before, after))
}

// requests.has_decider reads the store for itself, so this is about the function that it calls.
pub fn has_decider_keeps_secrets(
  edit db: State,
  accounts: [Member],
  user: User,
  person_id: Str,
  secret: Secret,
) -> ProofOnly<Bool> fails nothing {
  claim result

  before = access.has_decider(db, accounts, user.id)
  set_secret(edit db, person_id, secret)
  proof_only(before == access.has_decider(db, accounts, user.id))
}

pub fn withdraw_keeps_secrets(
  edit db: State,
  user: User,
  person_id: Str,
  secret: Secret,
  id: Text,
) -> ProofOnly<Bool> fails nothing {
  claim result

  if may_know(user, person_id) { return proof_only(true) }

  var other = copy db

  // allow(lost-edit): only its outcome is compared.
  set_secret(edit other, person_id, secret)
  before = outcome(() => requests.withdraw(user, edit db, id))

  after = outcome(() => requests.withdraw(user, edit other, id))
  proof_only(identical(before, after))
}

// ## A colleague's confirmed record
//
// These two exports walk the caller's own requests, and a proof can't tell that a walk finds the
// same rows once its table has changed. So access.tests covers a colleague's requests and history.

pub fn mine_keeps_records(
  edit db: State,
  user: User,
  person_id: Str,
  row: Private<Record>?,
) -> ProofOnly<Bool> fails nothing {
  claim result

  if may_know(user, person_id) { return proof_only(true) }
  before = outcome(() => records.mine(user, db))
  set_secret(edit db, person_id, :record(row))
  after = outcome(() => records.mine(user, db))
  proof_only(identical(before, after))
}

// This compares whether and why it's refused, and not the new request's id. It holds for officers
// too, so whether a break can be requested doesn't depend on who else is away.
pub fn send_keeps_records(
  edit db: State,
  user: User,
  edit tx: Tx,
  edit other_tx: Tx,
  person_id: Str,
  row: Private<Record>?,
  change: Change,
  note: Note,
) -> ProofOnly<Bool> fails nothing {
  claim result

  if user.id == person_id or tx.now != other_tx.now { return proof_only(true) }

  var other = copy db

  // allow(lost-edit): only its outcome is compared.
  set_secret(edit other, person_id, :record(row))
  before = outcome(() => { _ = requests.send(user, edit db, edit tx, change, note) })

  after = outcome(() => {
    _ = requests.send(user, edit other, edit other_tx, change, note)
  })

  proof_only(identical(before, after))
}

// ## Who else is away is only advice

// Whether and why an approval is refused doesn't depend on any record but the applicant's.
pub fn approve_ignores_colleagues(
  edit db: State,
  officer: Staff,
  edit tx: Tx,
  edit other_tx: Tx,
  person_id: Str,
  row: Private<Record>?,
  seen: Seen<Proposal>,
) -> ProofOnly<Bool> fails nothing {
  claim result

  if seen.value.person_id == person_id
      or (tx.user_id, tx.role) != (other_tx.user_id, other_tx.role) {
    return proof_only(true)
  }

  var other = copy db

  // allow(lost-edit): only its outcome is compared.
  set_secret(edit other, person_id, :record(row))
  before = outcome(() => decisions.approve(officer, edit db, edit tx, seen))

  after = outcome(() => decisions.approve(officer, edit other, edit other_tx, seen))
  proof_only(identical(before, after))
}
