// When a person's coming breaks fall.
import ./change { Change }
import ./days { Day, latest_day }
import ./ledger { Ledger }
import ./record { Span }

// How long a break is assumed to be until it's requested.
pub const usual_break = 7

pub fn usual_span(first: Day) -> Span {
  Span { first, last: min(first + usual_break - 1, latest_day) }
}

// `earned_by` is before `start` if the break has been put off, or has to wait for another to end.
pub data Due { start: Day, earned_by: Day }

// The first day, from today on, on which a new break could be approved to start. That may be before
// one that was approved far ahead, so it tries each gap between the approved breaks in turn.
pub fn next_due(ledger: Ledger, today: Day) -> Due? {
  breaks = ledger.record.breaks
  for taken in breaks.count(span => span.first <= today)..=breaks.size {
    earned_by = try ledger.day_earned(taken + 1)
    free_from = if taken > 0 { breaks[taken - 1].last + 1 } else { today }
    start = try Day.of(max(today, max(earned_by, free_from)))
    if taken == breaks.size { return Due { start, earned_by } }

    // Unless there's a break to spare by the end of this gap, no day in it is worth trying.
    gap_end = breaks[taken].first
    if (try ledger.day_earned(taken + 2)) > gap_end { continue }
    for day in start..gap_end {
      if Change.add_break(usual_span(day)).objection(ledger) is none {
        return Due { start: day, earned_by }
      }
    }
  }

  none
}

// The next few breaks besides the approved ones, if each is taken as soon as it can be.
pub fn expected_breaks(ledger: Ledger, today: Day, count: Size) -> List<Span> {
  var imagined = copy ledger, expected = List<Span>()
  for _ in 0..count {
    span = usual_span(next_due(imagined, today)?.start else break)
    imagined = Change.add_break(span).applied_to(imagined) catch _ {
      panic("a break that's due can be approved")
    }

    expected.push(span)
  }

  expected
}

// The one answer that a person most wants.
pub type NextBreak =
  | under_way(Span)
  | approved(Span)
  | earned(since: Day)  // It could start today.
  | due(Day)
  | not_in_sight

pub fn next_break(ledger: Ledger, today: Day) -> NextBreak {
  if ledger.record.break_on(today) is some(span) { return :under_way(span) }
  approved = ledger.record.breaks.first_where(span => span.first > today)
  match (approved, next_due(ledger, today)) {
    (some(span), none) => :approved(span)
    (some(span), some(due)) if span.first < due.start => :approved(span)
    (_, some(due)) => if due.start == today { :earned(due.earned_by) } else { :due(due.start) }
    (none, none) => :not_in_sight
  }
}
