// Shows the working behind a balance, a line at a time.
import ./credit { Credit }
import ./days { Day }
import ./ledger { Ledger }
import ./location { Cycle }
import ./record { Span }

pub type Activity =
  | at(location_id: Text, cycle: Cycle?)
  | visiting(location_id: Text, cycle: Cycle?)
  | on_break(Span)
  | on_leave
  | between_stays

// `amount` is what the line adds to the balance, which for a break is minus one.
pub data Line { span: Span, activity: Activity, amount: Credit, balance: Credit }

// Every day before today, oldest first, and any break that starts today.
pub fn lines(ledger: Ledger, today: Day) -> List<Line> {
  var found = List<Line>(), balance = Credit.breaks(0)
  for (span, activity) in stretches(ledger, today) {
    amount = match activity {
      :at(_, some(cycle)) | :visiting(_, some(cycle)) => Credit.for_days(span.length(), cycle)
      :on_break(_) => Credit.breaks(-1)
      else => Credit.breaks(0)
    }

    balance = balance.plus(amount)
    found.push(Line { span, activity, amount, balance })
  }

  found
}

// Runs of days that were spent in the same way.
fn stretches(ledger: Ledger, today: Day) -> List<(Span, Activity)> {
  record = ledger.record
  var found = List<(Span, Activity)>()
  var day = min(record.stays.first()?.first else today, record.breaks.first()?.first else today)
  day = min(
    day,
    min(record.visits.first()?.first else today, record.leave.first()?.first else today),
  )
  while day <= today {
    if record.break_on(day) is some(span) {
      found.push((span, :on_break(span)))
      day = span.last + 1
      continue
    }

    if day == today { break }
    (activity, end) = (activity_on(ledger, day), min(ledger.next_change(day), today))
    if found.last() is some((_, previous)) and previous == activity {
      found[found.size - 1].0.last = end - 1
    } else {
      found.push((Span { first: day, last: end - 1 }, activity))
    }

    day = end
  }

  found
}

fn activity_on(ledger: Ledger, day: Day) -> Activity {
  if ledger.record.is_on_leave(day) { return :on_leave }
  if ledger.record.visit_on(day) is some(visit) {
    return :visiting(visit.location_id, ledger.cycle_on(day))
  }

  stay = ledger.record.stay_on(day) else return :between_stays
  :at(stay.location_id, ledger.cycle_on(day))
}

// The days on one cycle at one location, since the last break.
pub data Share { location_id: Text, cycle: Cycle, days: Int }

pub fn Share.amount(self) -> Credit { Credit.for_days(@days, @cycle) }

// What today's balance is made of. `carried` is none before the first break.
pub data Progress { carried: Credit?, shares: List<Share> }

pub fn progress(ledger: Ledger, today: Day) -> Progress {
  var carried: Credit? = none, days = Map<(Text, Cycle), Int>()
  for line in lines(ledger, today) {
    match line.activity {
      :on_break(_) => {
        carried = line.balance
        days = Map()
      }
      :at(location_id, some(cycle)) | :visiting(location_id, some(cycle)) =>
        days.get_or_insert((location_id, cycle), 0) += line.span.length()
      else => {}
    }
  }

  Progress {
    carried,
    shares: days.map((key, count) => Share { location_id: key.0, cycle: key.1, days: count }),
  }
}
