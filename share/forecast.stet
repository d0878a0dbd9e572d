// When a person's coming breaks fall.
import ./change { Change }
import ./change_rules { is_allowed, is_clear_of, may_take }
import ./credit { Credit, one_break }
import ./days { Day, latest_day }
import ./ledger { Ledger, earnings_only_grow }
import ./record { Record, Span }

// How long a break is assumed to be until it's requested.
pub const usual_break = 7

pub fn usual_span(first: Day) -> Span {
  Span { first, last: min(first + usual_break - 1, latest_day) }
}

// Whether a break of a week, or of what's left of the calendar, would be approved for this day.
pub spec fn could_start(ledger: Ledger, day: Day) -> Bool {
  may_take(ledger, Span { first: day, last: min(day + 6, latest_day) })
}

pub spec fn none_could_start(ledger: Ledger, from: Day, until: Int) -> Bool {
  every day: Day { not (from <= day < until and could_start(ledger, day)) }
}

// Whether that's the first day, from today on, on which one could start. None is never.
pub spec fn is_soonest(ledger: Ledger, today: Day, start: Day?) -> Bool {
  day = start else return none_could_start(ledger, today, latest_day + 1)
  today <= day and could_start(ledger, day) and none_could_start(ledger, today, day)
}

// Whether a break that starts then, and those before it, are first fully earned on that morning.
pub spec fn is_earned_by(ledger: Ledger, start: Day, earned_by: Day) -> Bool {
  needed = (ledger.record.breaks.count(span => span.first <= start) + 1) * one_break()
  earned_by <= start
    and ledger.earned_until(earned_by - 1) < needed <= ledger.earned_until(earned_by)
}

// `earned_by` is before `start` if the break has been put off, or has to wait for another, or for
// leave, to end.
pub data Due { start: Day, earned_by: Day }

// The first day, from today on, on which a new break could be approved to start. That may be before
// one that was approved far ahead, so it tries each gap between the approved breaks in turn.
pub fn next_due(ledger: Ledger, today: Day) -> Due? {
  claim is_soonest(ledger, today, result?.start)
  claim if result is some(due) { is_earned_by(ledger, due.start, due.earned_by) }

  breaks = ledger.record.breaks
  begun = ledger.record.breaks_begun_by(today)
  leftovers = ledger.leftovers(begun)
  for taken in begun..=breaks.size {
    invariant taken <= breaks.size
    invariant if taken > 0 { none_could_start(ledger, today, breaks[taken - 1].first) }

    proof what_a_start_takes(ledger, today, taken)

    // Unless each later break has a whole one to spare, no day in this gap is worth trying.
    later = leftovers[taken - begun..]
    if not later.all(left => left.covers(Credit.breaks(1))) { continue }

    earned_by = try ledger.day_earned(taken + 1)
    free_from = if taken > 0 { breaks[taken - 1].last + 1 } else { today }
    prove none_could_start(ledger, today, max(earned_by, free_from))
    start = try Day.of(max(today, max(earned_by, free_from)))
    if taken == breaks.size {
      clear = try first_clear_of_leave(ledger.record, start)
      proof earnings_only_grow(ledger, earned_by, clear)
      prove ledger.record.breaks_begun_by(clear) == taken
      prove could_start(ledger, clear)
      return Due { start: clear, earned_by }
    }

    for day in start..=breaks[taken].first - usual_break {
      invariant none_could_start(ledger, today, day)

      if ledger.record.leave_during(usual_span(day)) is not none { continue }
      prove ledger.record.breaks_begun_by(day) == taken
      proof earnings_only_grow(ledger, earned_by, day)
      cost = Credit.breaks(1).plus(ledger.earned_between(day, day + usual_break))
      if not later.all(left => left.covers(cost)) { continue }
      prove is_week_clear(ledger.record.leave, day) and is_week_clear(breaks, day)
      prove every i in taken..breaks.size {
        ledger.earned_until(breaks[i].first) - cost.value() >= (i + 1) * one_break()
      }

      prove could_start(ledger, day)
      return Due { start: day, earned_by }
    }
  }

  none
}

// The first day, from this one on, on which a week's break wouldn't run into leave.
fn first_clear_of_leave(record: Record, from: Day) -> Day? {
  claim if result is some(found) { from <= found and is_week_clear(record.leave, found) }
  claim every day: Day {
    not (from <= day < (result else latest_day + 1) and is_week_clear(record.leave, day))
  }

  var start = from
  for spell in record.leave {
    // Leave is in order, so a week that begins on a day that's skipped would run into this spell.
    invariant every day: Day {
      not (from <= day < start and is_week_clear(record.leave, day))
    }

    if spell.overlaps(usual_span(start)) { start = try Day.of(spell.last + 1) }
  }

  start
}

spec fn is_week_clear(spans: [Span], day: Day) -> Bool {
  is_clear_of(spans, Span { first: day, last: min(day + 6, latest_day) }, none)
}

// Why `next_due` can skip days: a start after `taken` breaks needs one more than that to be earned,
// and a whole one to spare when each later break begins.
proof fn what_a_start_takes(ledger: Ledger, today: Day, taken: Size) {
  spec breaks = ledger.record.breaks

  require taken <= breaks.size

  claim every from: Int {
    every until: Int {
      from > until or ledger.earned_until(from) <= ledger.earned_until(until)
    }
  }

  claim every day: Day {
    if could_start(ledger, day) and (taken == 0 or breaks[taken - 1].first <= day) {
      ledger.earned_until(day) >= (taken + 1) * one_break()
        and (taken == 0 or breaks[taken - 1].last < day)
        and every i in taken..breaks.size {
          breaks[i].first < day or ledger.earned_until(breaks[i].first) >= (i + 2) * one_break()
        }
    }
  } by {
    prove ledger.record.breaks_begun_by(day) >= 0  // This brings in what that count means.
  }
}

// Whether that would be the soonest start, if the planned breaks were approved too.
pub spec fn is_soonest_after(ledger: Ledger, planned: [Span], today: Day, start: Day?) -> Bool {
  any imagined: Ledger {
    is_with(ledger, planned, imagined) and is_soonest(imagined, today, start)
  }
}

pub spec fn is_with(ledger: Ledger, planned: [Span], imagined: Ledger) -> Bool {
  imagined.record.stays == ledger.record.stays
    and imagined.record.visits == ledger.record.visits
    and imagined.record.leave == ledger.record.leave
    and identical(imagined.locations, ledger.locations)
    and is_permutation(imagined.record.breaks, ledger.record.breaks + planned)
}

// Each break lasts a week, and starts as soon as it could after those before it in the list. The
// list is only short if no more could start.
pub spec fn is_forecast(ledger: Ledger, today: Day, count: Size, spans: [Span]) -> Bool {
  spans.size <= count
    and (spans.size == count or is_soonest_after(ledger, spans, today, none))
    and every i, span in spans {
      span.last == min(span.first + 6, latest_day)
        and is_soonest_after(ledger, spans[..i], today, span.first)
    }
}

// The next few breaks besides the approved ones, if each is taken as soon as it can be.
pub fn expected_breaks(ledger: Ledger, today: Day, count: Size) -> List<Span> {
  claim is_forecast(ledger, today, count, result)

  var imagined = copy ledger, expected = List<Span>()
  for found in 0..count {
    invariant expected.size == found and is_with(ledger, expected, imagined)

    start = next_due(imagined, today)?.start
    span = usual_span(start else break)
    prove is_allowed(:add_break(span), imagined)  // So it never panics below.
    imagined = Change.add_break(span).applied_to(imagined) catch _ {
      panic("a break that's due can be approved")
    }

    expected.push(span)
  }

  expected
}

// The one answer that a person most wants.
pub type NextBreak =
  | under_way(Span)
  | approved(Span)
  | earned(since: Day)  // It could start today.
  | due(Day)
  | not_in_sight

pub fn next_break(ledger: Ledger, today: Day) -> NextBreak {
  spec breaks = ledger.record.breaks
  claim (result is :under_way(_)) == any span in breaks { span.first <= today <= span.last }
  claim match result {
    :under_way(span) => breaks.has(span) and span.first <= today <= span.last
    :approved(span) => breaks.has(span)
      and today < span.first
      and is_unbooked(ledger, today, span.first)
      and none_could_start(ledger, today, span.first)
    :earned(since) => could_start(ledger, today) and is_earned_by(ledger, today, since)
    :due(start) =>
      today < start and is_soonest(ledger, today, start) and is_unbooked(ledger, today, start)
    :not_in_sight => is_soonest(ledger, today, none) and is_unbooked(ledger, today, latest_day + 1)
  }

  if ledger.record.break_on(today) is some(span) { return :under_way(span) }
  approved = ledger.record.breaks.first_where(span => span.first > today)
  match (approved, next_due(ledger, today)) {
    (some(span), none) => :approved(span)
    (some(span), some(due)) if span.first < due.start => :approved(span)
    (_, some(due)) => if due.start == today { :earned(due.earned_by) } else { :due(due.start) }
    (none, none) => :not_in_sight
  }
}

// No approved break has any of these days.
pub spec fn is_unbooked(ledger: Ledger, from: Day, until: Int) -> Bool {
  every span in ledger.record.breaks { span.last < from or until <= span.first }
}
