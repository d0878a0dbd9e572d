// Who may see and do what. Queries and mutations get their private rows from these functions, and
// don't test the user themselves.
import calls
import server/backend { Tx, User }
import server/members { Member }
import server/private_rows { Private }
import ../share/record { Record }
import ../share/sponsors { role_is_owed }
import ./roles { Role }
import ./state { Decision, Request, State, held }

pub fn is_officer(user: User) -> Bool { user.role >= Role.officer.rank() }

// The only way into a private row.
pub fn open<T: Copy>(user: User, stored: Private<T>) -> T {
  claim if succeeds { stored.owner == user.id or user.role >= Role.officer.rank() }
  claim if succeeds { identical(held(some(stored)), some(result)) }

  check_may_see(user, stored.owner)
  copy (stored.read(private_rows.read_as(stored.owner)) else panic("it's read as its owner"))
}

// Staff get the same answer for a colleague as for someone who doesn't exist.
fn check_may_see(user: User, person_id: Str) {
  if person_id != user.id and not is_officer(user) { fail calls.not_found() }
}

pub fn name(db: State, user: User, person_id: Str) -> Text {
  check_may_see(user, person_id)
  db.names.get(person_id) else fail calls.not_found()
}

// A record is empty until its first entry is confirmed.
pub fn record(db: State, user: User, person_id: Str) -> Record {
  claim if succeeds {
    identical(result, held(db.records.row(person_id)) else Record {})
  }

  check_may_see(user, person_id)
  open(user, db.records.get(person_id) else return Record {})
}

// A person's waiting requests with their ids, oldest first.
pub fn requests(db: State, user: User, person_id: Str) -> List<(Text, Request)> {
  check_may_see(user, person_id)
  db.requests.all().under(person_id).to_list().map(((key, stored)) => (key.1, open(user, stored)))
}

// The decisions about a person with their ids, newest first.
pub fn history(db: State, user: User, person_id: Str) -> List<(Text, Decision)> {
  check_may_see(user, person_id)
  newest_first = db.history.all().under(person_id).reversed()
  newest_first.to_list().map(((key, stored)) => (key.1, open(user, stored)))
}

pub fn may_decide(db: State, user_id: Str, rank: Int, person_id: Str) -> Bool {
  rank >= Role.officer.rank() and person_id != user_id and not owes_role(db, user_id, person_id)
}

pub fn owes_role(db: State, user_id: Str, person_id: Str) -> Bool {
  person_id != user_id and db.sponsors_of(user_id).has(person_id)
}

// Whether any active account may decide this person's requests.
pub fn has_decider(db: State, accounts: [Member], person_id: Str) -> Bool {
  accounts.any(
    it => not it.disabled and not it.invited and may_decide(db, it.id, it.role, person_id)
  )
}

// This goes by `tx`, as State's rules do, so that they can be proved.
pub fn check_may_decide(db: State, tx: Tx, person_id: Str) {
  if owes_role(db, tx.user_id, person_id) { fail calls.forbidden(role_is_owed) }
  if not may_decide(db, tx.user_id, tx.role, person_id) {
    fail calls.forbidden("Another officer has to decide on your own stays and breaks.")
  }
}

pub fn request_to_decide(db: State, user: User, tx: Tx, person_id: Str, id: Str) -> Request {
  claim if succeeds {
    identical(held(db.requests.row((person_id, id))), some(result))
  }

  check_may_decide(db, tx, person_id)
  stored = db.requests.get((person_id, id))
    else fail calls.not_found("That request has already been decided or withdrawn.")
  open(user, stored)
}

pub fn count_to_decide(db: State, user: User) -> Int {
  if not is_officer(user) { return 0 }
  var barred = db.sponsors_of(user.id)
  barred.add(user.id)
  var count: Int = db.requests.size()
  for id in barred { count -= db.requests.count_under(id) }
  count
}
