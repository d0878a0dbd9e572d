// A person's waiting requests, judged in the order sent, as if the earlier ones that pass had been
// approved. The server checks a new request against this, and the page's forms do the same.
import ./change { Change }
import ./change_rules { is_allowed }
import ./ledger { Ledger }

// A request that no officer has decided yet.
pub data Waiting { key id: Text, change: Change, note: Text, sent: Moment }

// A request is stuck if it has an objection, which says why it can't be approved as it stands.
pub data Judged { key id: Text, change: Change, objection: Text? }

// `hoped_for` is the confirmed ledger as it would be once each request that isn't stuck is
// approved.
pub data WaitingList { requests: List<Judged>, confirmed: Ledger, hoped_for: Ledger }

pub fn WaitingList.new(waiting: [Waiting], take confirmed: Ledger) -> WaitingList {
  claim result.requests.size == waiting.size

  var hoped_for = copy confirmed, requests = List<Judged>()
  for request in waiting {
    Waiting { id, change, .. } = request
    hoped_for = change.applied_to(hoped_for) catch obstacle {
      requests.push(Judged { id, change, objection: obstacle.explained(hoped_for) })
      continue
    }

    requests.push(Judged { id, change, objection: none })
  }

  WaitingList { requests, confirmed, hoped_for }
}

pub fn WaitingList.is_empty(self) -> Bool { @requests.is_empty() }
pub fn WaitingList.has_stuck(self) -> Bool { @requests.any(it => it.objection is not none) }

// Why this can't be asked for as well, or none if it can.
pub fn WaitingList.objection_to_asking(self, change: Change) -> Text? {
  claim (result is none) == is_allowed(change, @hoped_for)

  _ = change.applied_to(@hoped_for) catch obstacle {
    why = obstacle.explained(@hoped_for)
    if change.objection(@confirmed) is not none { return why }
    clash = "That clashes with a request that you have waiting."
    if obstacle is :no_such_stay | :no_such_visit | :no_such_leave | :no_such_break {
      return "{clash} Withdraw it, or wait for a decision."
    }

    return "{clash} {why}"
  }

  none
}
