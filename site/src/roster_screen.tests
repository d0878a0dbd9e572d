import ../../share/forecast { next_break }
import ../../share/samples { Step, day, generated_ledger, model_earned_before }

test "someone with no break booked is earning just until they have a whole one in hand" (
  stays: [Step],
  breaks: [Step],
  leave: [Step],
) {
  ledger = generated_ledger(stays, breaks, true, leave: leave)
  for now in day("01-01")..day("09-01") by 3 {
    next = next_break(ledger, now)
    row = RosterRow(Standing {
      id: "ann",
      name: "Ann",
      place: "",
      is_visiting: false,
      is_on_leave: false,
      percent: ledger.balance_on(now).percent(),
      next,
    })

    begun = ledger.record.breaks.count(it => it.first <= now)
    has_whole = model_earned_before(ledger.record, now) >= (begun + 1) * 840
    expect row.status == match next {
      :under_way(_) => Status.resting
      :approved(_) => :booked
      :not_in_sight => :idle
      :earned(_) | :due(_) => if has_whole { :earned } else { :earning }
    }
  }
}
