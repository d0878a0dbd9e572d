// Who else is away on a new break's days. These are only for officers, since staff may learn
// nothing of a colleague's record.
//
// They need to know which accounts are disabled, and only a query with no `db` can read those.
import server/backend { Now, Staff, User }
import server/members { Member }
import ../share/ledger { Ledger }
import ../share/record { Record, Span }
import ./absences { AlsoAway, Colleague, Colleagues, also_away }
import ./access
import ./account
import ./requests
import ./state { database, State, held }

// By request id, for each waiting break that has a list. Like a decision, it goes by the confirmed
// record alone.
export query for_queue(officer: Staff) -> Map<Text, AlsoAway> {
  (user, db) = (User.of_staff(officer), database.state())
  colleagues = not_disabled(db, user, database.members().list().items)
  locations = Frozen.of(db.locations.all().to_map())
  var lists = Map<Text, AlsoAway>()
  for person_id in Set.of(db.requests.all().keys().map(key => key.0)) {
    ledger = Ledger { record: access.record(db, user, person_id), locations }
    for (id, request) in access.requests(db, user, person_id) {
      :add_break(span) = request.change else continue
      lists[id] = also_away(person_id, ledger, span, colleagues) else continue
    }
  }

  lists
}

// For a break that the officer is about to request. It's none if that would be refused.
export query for_own_break(officer: Staff, now: Now, span: Span) -> AlsoAway? {
  (user, db) = (User.of_staff(officer), database.state())
  ledger = requests.ledger_if_may_ask(db, user, :add_break(span), now) catch _ { return none }
  also_away(user.id, ledger, span, not_disabled(db, user, database.members().list().items))
}

fn not_disabled(db: State, user: User, accounts: [Member]) -> Colleagues {
  claim if succeeds {
    every id: Text {
      result.has(id) == any member in accounts { member.id == id and not member.disabled }
    }
  }

  claim if succeeds {
    every id, colleague in result {
      identical(colleague.record, held(db.records.row(id)) else Record {})
    }
  }

  var colleagues = Map<Text, Colleague>()
  for member in accounts {
    if member.disabled { continue }
    colleagues[member.id] = Colleague {
      name: account.name_of(db, member.id),
      record: access.record(db, user, member.id),
    }
  }

  colleagues
}
