// What's been confirmed about one person: their stays, visits, leave and breaks.
import json { Json }
import ./days { Day, day_text, horizon, range_text }

// Some days in a row, including both ends.
pub data Span { first: Day, last: Day }
  where first <= last, "The last day can't be before the first."

// A stay that has no last day goes on until further notice. A visit has the same details, and is
// only accepted with a last day.
pub data Stay { location_id: Text, first: Day, last: Day? }
  where first <= (last else first), "The last day can't be before the first."

// Each list is in order of date, and no code can build a record in which a day is in two entries of
// one list, or is both leave and a break. Visits and leave lie over the stays, which go on beneath.
pub data Record {
  stays: List<Stay> = [],
  breaks: List<Span> = [],
  visits: List<Stay> = [],
  leave: List<Span> = [],
}
  where are_in_turn(stays)
    and are_apart(breaks)
    and are_in_turn(visits)
    and are_apart(leave)
    and share_no_day(leave, breaks)

pub Record is Json  // Whoever may see a record may see all of it.

pub fn are_in_turn(stays: [Stay]) -> Bool {
  every j in 0..stays.size {
    every i in 0..j { stays[i].end() <= stays[j].first }
  }
}

pub fn are_apart(breaks: [Span]) -> Bool {
  every j in 0..breaks.size {
    every i in 0..j { breaks[i].last < breaks[j].first }
  }
}

pub fn share_no_day(leave: [Span], breaks: [Span]) -> Bool {
  leave.all(spell => {
    breaks.all(span => spell.last < span.first or span.last < spell.first)
  })
}

pub fn Span.has(self, day: Int) -> Bool { @first <= day <= @last }
pub fn Span.length(self) -> Int { @last - @first + 1 }
pub fn Span.overlaps(self, other: Span) -> Bool { @first <= other.last and other.first <= @last }

// The first day after the stay.
pub fn Stay.end(self) -> Int {
  if @last is some(last) { last + 1 } else { horizon }
}

pub fn Stay.has(self, day: Int) -> Bool { @first <= day < @end() }
pub fn Stay.overlaps(self, other: Stay) -> Bool { @first < other.end() and other.first < @end() }

pub fn Record.stay_on(self, day: Int) -> Stay? {
  // No other stay has that day.
  claim every stay in @stays {
    if stay.has(day) { result == stay }
  }

  claim if result is some(found) { @stays.has(found) and found.has(day) }

  @stays.first_where(stay => stay.has(day))
}

pub fn Record.visit_on(self, day: Int) -> Stay? {
  // No other visit has that day.
  claim every visit in @visits {
    if visit.has(day) { result == visit }
  }

  claim if result is some(found) { @visits.has(found) and found.has(day) }

  @visits.first_where(visit => visit.has(day))
}

// The visit that has this day, or else the stay.
pub fn Record.whereabouts_on(self, day: Int) -> Stay? {
  if @visit_on(day) is some(visit) { visit } else { @stay_on(day) }
}

pub fn Record.has_whereabouts(self) -> Bool { not @stays.is_empty() or not @visits.is_empty() }

// Whether there's nothing to add up or to draw, apart from any breaks.
pub fn Record.is_blank(self) -> Bool { not @has_whereabouts() and @leave.is_empty() }

pub fn Record.break_on(self, day: Int) -> Span? { @breaks.first_where(span => span.has(day)) }
pub fn Record.is_on_leave(self, day: Int) -> Bool { @leave.any(spell => spell.has(day)) }

// The first spell of leave that has any of these days.
pub fn Record.leave_during(self, span: Span) -> Span? {
  @leave.first_where(spell => spell.overlaps(span))
}

// How many breaks begin on or before this day. They're the first so many in the list.
pub fn Record.breaks_begun_by(self, day: Int) -> Size {
  claim result <= @breaks.size
  claim every i, span in @breaks { (i < result) == (span.first <= day) }

  proof begun_breaks_come_first(@breaks, day)
  @breaks.count(span => span.first <= day)
}

proof fn begun_breaks_come_first(breaks: [Span], day: Int) {
  require every j in 0..breaks.size {
    every i in 0..j { breaks[i].first < breaks[j].first }
  }

  claim every i, span in breaks {
    (i < breaks.count(other => other.first <= day)) == (span.first <= day)
  }

  if breaks.size > 0 { begun_breaks_come_first(breaks[..breaks.size - 1], day) }
}

// The stay that's under way before this one, and would still be after it.
pub fn Record.host_of(self, inner: Stay) -> Stay? {
  @stays.first_where(stay => stay.first < inner.first and inner.end() < stay.end())
}

// The parts of this stay that none of the others has.
pub fn gaps_in(stay: Stay, others: [Stay]) -> List<Stay> {
  proved require are_in_turn(others)
  claim every day: Day {
    (any gap in result { gap.has(day) })
      == (stay.has(day) and every other in others { not other.has(day) })
  }

  var gaps = List<Stay>(), from: Int = stay.first
  for i, other in others {
    invariant from == stay.first or (i > 0 and stay.first < from <= others[i - 1].end())
    invariant every j in 0..i { others[j].end() <= from or stay.end() <= others[j].first }
    invariant every day: Day {
      (any gap in gaps { gap.has(day) })
        == (day < from and stay.has(day) and every it in others { not it.has(day) })
    }

    if not other.overlaps(stay) { continue }
    if from < other.first {
      gaps.push(Stay { ..stay, first: from, last: other.first - 1 })
    }

    from = other.end()
  }

  if from < stay.end() { gaps.push(Stay { ..stay, first: from }) }
  gaps
}

pub fn Span.dates(self) -> Text { range_text(@first, @last) }

pub fn Stay.dates(self) -> Text {
  if @last is some(last) { range_text(@first, last) } else { "{day_text(@first)} onward" }
}
