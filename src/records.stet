// Reading a person's file. The page works out its figures from that, by the rules in share/.
import server/backend { Staff, User }
import ../share/change { Change }
import ../share/ledger { Ledger }
import ../share/record { Record }
import ../share/waiting { Waiting }
import ./access
import ./account
import ./state { State }

pub type Verdict = state.Verdict

pub data Decided {
  key id: Text,
  change: Change,
  note: Text,
  verdict: Verdict,
  reason: Text,
  officer: Text,
  made: Moment,
}

// `history` is newest first. `may_correct` is whether the reader can change the record unasked,
// and `is_sponsor` is whether they owe this person their role.
pub data PersonFile {
  name: Text,
  may_correct: Bool,
  is_sponsor: Bool,
  record: Record,
  waiting: List<Waiting>,
  history: List<Decided>,
}

export query mine(user: User, db: State) -> PersonFile { file_of(db, user, user.id) }

export query of(officer: Staff, db: State, person_id: Text) -> PersonFile {
  file_of(db, User.of_staff(officer), person_id)
}

fn file_of(db: State, user: User, person_id: Str) -> PersonFile {
  PersonFile {
    name: access.name(db, user, person_id),
    may_correct: access.may_decide(db, user.id, user.role, person_id),
    is_sponsor: access.owes_role(db, user.id, person_id),
    record: access.record(db, user, person_id),
    waiting: waiting_of(db, user, person_id),
    history: history_of(db, user, person_id),
  }
}

pub fn ledger_of(db: State, user: User, person_id: Str) -> Ledger {
  db.ledger_for(access.record(db, user, person_id))
}

pub fn waiting_of(db: State, user: User, person_id: Str) -> List<Waiting> {
  access.requests(db, user, person_id).map(((id, request)) => Waiting {
    id,
    change: request.change,
    note: request.note,
    sent: request.sent,
  })
}

fn history_of(db: State, user: User, person_id: Str) -> List<Decided> {
  access.history(db, user, person_id).map(((id, decision)) => Decided {
    id,
    change: decision.change,
    note: decision.note,
    verdict: decision.verdict,
    reason: decision.reason,
    officer: account.name_of(db, decision.officer_id),
    made: decision.made,
  })
}
