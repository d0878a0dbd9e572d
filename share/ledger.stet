// Adds up what a person has earned, and works out when their next break can start.
//
// The spec functions say what's earned one day at a time. The code takes a whole stretch of like
// days at once, and is proved to agree with them.
import unicode
import ./credit { Credit, one_break, one_day }
import ./days { Day, earliest_day, horizon }
import ./location { Cycle, Locations }
import ./record { Record, Span, Stay }

// A record, with the locations that give it its meaning. Many ledgers can share those.
pub data Ledger { record: Record, locations: Frozen<Locations> }

pub fn Ledger.place_of(self, stay: Stay) -> Text { @name_of(stay.location_id) }

// This adds the country where two locations have one name, as the two Tripolis do.
pub fn Ledger.name_of(self, location_id: Str) -> Text {
  place = @locations.get(location_id)?.place else return "an unknown location"
  name = unicode.name_key(place.name)
  namesakes = @locations.count((_, other) => unicode.name_key(other.place.name) == name)
  if namesakes > 1 { "{place.name} ({place.country})" } else { place.name }
}

// What a day earns: nothing on a break or on leave, and otherwise one day of the cycle that its
// location has on that day. That's its visit's location, or else its stay's, if it has either.
pub spec fn Ledger.earned_on(self, day: Int) -> Int {
  claim result >= 0

  if any span in @record.breaks { span.first <= day <= span.last } { return 0 }
  if any spell in @record.leave { spell.first <= day <= spell.last } { return 0 }
  stay = @record.whereabouts_on(day) else return 0
  location = @locations.get(stay.location_id) else return 0
  cycle = location.cycle_on(day) else return 0
  one_day(cycle)
}

pub spec fn Ledger.earned_until(self, day: Int) -> Int {
  if day <= earliest_day { 0 } else { @earned_until(day - 1) + @earned_on(day - 1) }
}

// The cycle that this day earns on, if it earns anything.
pub fn Ledger.cycle_on(self, day: Int) -> Cycle? {
  claim @earned_on(day) == if result is some(cycle) { one_day(cycle) } else { 0 }

  if @record.break_on(day) is not none or @record.is_on_leave(day) { return none }
  stay = try @record.whereabouts_on(day)
  (try @locations.get(stay.location_id)).cycle_on(day)
}

// The first later day on which an entry in the record, or a cycle, begins or ends.
pub fn Ledger.next_change(self, day: Day) -> Int {
  claim day < result <= horizon
  claim every other in day..result { @earned_on(other) == @earned_on(day) }

  next = min(
    min(next_stay_edge(day, @record.stays), next_stay_edge(day, @record.visits)),
    min(next_span_edge(day, @record.breaks), next_span_edge(day, @record.leave)),
  )

  stay = @record.whereabouts_on(day) else return next
  location = @locations.get(stay.location_id) else return next
  min(next, first_after(day, location.settings, it => it.from))
}

fn next_stay_edge(day: Day, stays: [Stay]) -> Int {
  min(first_after(day, stays, it => it.first), first_after(day, stays, it => it.end()))
}

fn next_span_edge(day: Day, spans: [Span]) -> Int {
  min(first_after(day, spans, it => it.first), first_after(day, spans, it => it.last + 1))
}

// The earliest of the items' days that's after this one, or else the horizon.
fn first_after<T>(day: Day, items: [T], day_of: fn(T) -> Int) -> Int {
  claim day < result <= horizon
  claim every item in items { day_of(item) <= day or day_of(item) >= result }

  var next = horizon
  for item in items {
    if day < day_of(item) < next { next = day_of(item) }
  }

  next
}

// All that's earned from the first day up to the second, with nothing taken off for breaks.
pub fn Ledger.earned_between(self, from: Day, until: Day) -> Credit {
  require from <= until
  claim result.value() == @earned_until(until) - @earned_until(from)

  var day: Int = from, total = Credit.breaks(0)
  while day < until {
    invariant from <= day <= until and total.value() == @earned_until(day) - @earned_until(from)

    end = min(@next_change(day), until)
    proof stretch_adds_up(self, day, end)
    if @cycle_on(day) is some(cycle) { total = total.plus(Credit.for_days(end - day, cycle)) }
    day = end
  }

  total
}

pub fn Ledger.earned_before(self, day: Day) -> Credit {
  claim result.value() == @earned_until(day)

  @earned_between(earliest_day, day)
}

// The first day by whose morning this many breaks have been earned, if that ever comes.
pub fn Ledger.day_earned(self, breaks: Size) -> Day? {
  require breaks > 0
  claim if result is some(found) {
    @earned_until(found - 1) < breaks * one_break() <= @earned_until(found)
  } else {
    @earned_until(horizon - 1) < breaks * one_break()
  }

  var day = earliest_day, left = Credit.breaks(breaks)
  while day < horizon - 1 {
    invariant earliest_day <= day < horizon
    invariant left.value() == breaks * one_break() - @earned_until(day) and left.value() > 0

    end = min(@next_change(day), horizon - 1)
    proof stretch_adds_up(self, day, end)
    if @cycle_on(day) is some(cycle) {
      needed = left.days_to_earn(cycle)
      if needed <= end - day {
        proof stretch_adds_up(self, day, day + needed - 1)
        proof stretch_adds_up(self, day, day + needed)
        return day + needed
      }

      left = left.minus(Credit.for_days(end - day, cycle))
    }

    day = end
  }

  none
}

// Whether the break at this position, and as many as come before it, are earned by its first day.
pub spec fn Ledger.is_earned(self, position: Int, span: Span) -> Bool {
  @earned_until(span.first) >= (position + 1) * one_break()
}

// The approved breaks that aren't fully earned, as after a correction or a transfer.
pub fn Ledger.unearned_breaks(self) -> List<Span> {
  claim every i, span in @record.breaks { @is_earned(i, span) or result.has(span) }
  claim every found in result {
    any i, span in @record.breaks { span == found and not @is_earned(i, span) }
  }

  var unearned = List<Span>()
  for position, left in @leftovers(0) {
    invariant every i in 0..position {
      @is_earned(i, @record.breaks[i]) or unearned.has(@record.breaks[i])
    }

    invariant every found in unearned {
      any i, other in @record.breaks { other == found and not @is_earned(i, other) }
    }

    if not left.covers(Credit.breaks(0)) { unearned.push(@record.breaks[position]) }
  }

  unearned
}

// What's left once each break is paid for, beginning with the break at this position.
pub fn Ledger.leftovers(self, from: Size) -> List<Credit> {
  require from <= @record.breaks.size
  claim result.size == @record.breaks.size - from
  claim every i in from..@record.breaks.size {
    result[i - from].value() == @earned_until(@record.breaks[i].first) - (i + 1) * one_break()
  }

  var found = List<Credit>(), earned = Credit.breaks(0), day: Day = earliest_day
  for position in from..@record.breaks.size {
    invariant earned.value() == @earned_until(day) and found.size == position - from
    invariant every i in from..position {
      found[i - from].value() == @earned_until(@record.breaks[i].first) - (i + 1) * one_break()
    }

    first = @record.breaks[position].first
    earned = earned.plus(@earned_between(day, first))
    day = first
    found.push(earned.minus(Credit.breaks(position + 1)))
  }

  found
}

// What's in hand on the morning of this day. A break is paid for on its first day.
pub fn Ledger.balance_on(self, day: Day) -> Credit {
  claim result.value()
    == @earned_until(day) - @record.breaks.count(span => span.first <= day) * one_break()

  @earned_before(day).minus(Credit.breaks(@record.breaks.count(span => span.first <= day)))
}

// The harm that must never happen, in terms of the totals that the code is proved to return.
pub proof fn no_day_is_miscounted(ledger: Ledger, day: Day) {
  spec gained = ledger.earned_until(day + 1) - ledger.earned_until(day)
  spec is_on_break = any span in ledger.record.breaks { span.first <= day <= span.last }
  spec is_on_leave = any spell in ledger.record.leave { spell.first <= day <= spell.last }
  spec is_resting = is_on_break or is_on_leave
  spec is_visiting = any visit in ledger.record.visits {
    visit.first <= day <= (visit.last else day)
  }

  // Nobody pays a break for a day that they had off anyway.
  claim not (is_on_break and is_on_leave)

  // Nothing is ever taken back, and nothing is earned on a day off or with no stay or visit.
  claim gained >= 0
  claim if is_resting { gained == 0 }
  claim if gained > 0 {
    is_visiting or any stay in ledger.record.stays { stay.first <= day <= (stay.last else day) }
  }

  // Whichever visit has a working day, that day earns what it does there, and nothing besides.
  claim every visit in ledger.record.visits {
    if visit.first <= day <= (visit.last else day)
        and not is_resting
        and ledger.locations.get(visit.location_id) is some(location) {
      gained == if location.cycle_on(day) is some(cycle) { one_day(cycle) } else { 0 }
    }
  }

  // The same goes for a stay, on a day that no visit has.
  claim every stay in ledger.record.stays {
    if stay.first <= day <= (stay.last else day)
        and not is_resting
        and not is_visiting
        and ledger.locations.get(stay.location_id) is some(location) {
      gained == if location.cycle_on(day) is some(cycle) { one_day(cycle) } else { 0 }
    }
  }
}

// A break costs just what its own days would have earned.
pub proof fn a_break_forgoes_its_days(before: Ledger, after: Ledger, added: Span, day: Int) {
  require after.record.stays == before.record.stays and identical(after.locations, before.locations)
  require after.record.visits == before.record.visits and after.record.leave == before.record.leave
  require is_permutation(after.record.breaks, before.record.breaks + [added])
  claim after.earned_until(day)
    == before.earned_until(day)
      - before.earned_until(min(day, added.last + 1))
      + before.earned_until(min(day, added.first))

  if day > earliest_day {
    prove after.earned_on(day - 1)
      == if added.first <= day - 1 <= added.last { 0 } else { before.earned_on(day - 1) }
    a_break_forgoes_its_days(before, after, added, day - 1)
  }
}

pub proof fn earnings_only_grow(ledger: Ledger, from: Int, until: Int) {
  require from <= until
  claim 0 <= ledger.earned_until(from) <= ledger.earned_until(until)
}

proof fn stretch_adds_up(ledger: Ledger, start: Int, end: Int) {
  require earliest_day <= start <= end
  require every day in start..end { ledger.earned_on(day) == ledger.earned_on(start) }
  claim ledger.earned_until(end)
    == ledger.earned_until(start) + (end - start) * ledger.earned_on(start)

  if start < end { stretch_adds_up(ledger, start, end - 1) }
}
