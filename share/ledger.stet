// Adds up what a person has earned, and works out when their next break can start.
//
// The spec functions say what's earned one day at a time. The code takes a whole stretch of like
// days at once, and is proved to agree with them.
import ./credit { Credit, one_break, one_day }
import ./days { Day, earliest_day, horizon }
import ./location { Cycle, Locations }
import ./record { Record, Span, Stay }

// A record, with the locations that give it its meaning. Many ledgers can share those.
pub data Ledger { record: Record, locations: Frozen<Locations> }

pub fn Ledger.place_of(self, stay: Stay) -> Text { @name_of(stay.location_id) }

pub fn Ledger.name_of(self, location_id: Str) -> Text {
  @locations.get(location_id)?.place.name else "an unknown location"
}

// What a day earns: nothing on a break or outside a stay, and otherwise one day of the cycle that
// the stay's location has on that day.
pub spec fn Ledger.earned_on(self, day: Int) -> Int {
  claim result >= 0

  if any span in @record.breaks { span.first <= day <= span.last } { return 0 }
  stay = @record.stay_on(day) else return 0
  location = @locations.get(stay.location_id) else return 0
  cycle = location.cycle_on(day) else return 0
  one_day(cycle)
}

pub spec fn Ledger.earned_until(self, day: Int) -> Int {
  if day <= earliest_day { 0 } else { @earned_until(day - 1) + @earned_on(day - 1) }
}

// The cycle that this day earns on, if it earns anything.
pub fn Ledger.cycle_on(self, day: Int) -> Cycle? {
  claim @earned_on(day) == if result is some(cycle) { one_day(cycle) } else { 0 }

  if @record.break_on(day) is not none { return none }
  stay = try @record.stay_on(day)
  (try @locations.get(stay.location_id)).cycle_on(day)
}

// The first later day on which a stay, a break or a cycle begins or ends.
pub fn Ledger.next_change(self, day: Day) -> Int {
  claim day < result <= horizon
  claim every other in day..result { @earned_on(other) == @earned_on(day) }

  stays = @record.stays
  breaks = @record.breaks
  next = min(
    min(first_after(day, stays, it => it.first), first_after(day, stays, it => it.end())),
    min(first_after(day, breaks, it => it.first), first_after(day, breaks, it => it.last + 1)),
  )

  stay = @record.stay_on(day) else return next
  location = @locations.get(stay.location_id) else return next
  min(next, first_after(day, location.settings, it => it.from))
}

// The earliest of the items' days that's after this one, or else the horizon.
fn first_after<T>(day: Day, items: [T], day_of: fn(T) -> Int) -> Int {
  claim day < result <= horizon
  claim every item in items { day_of(item) <= day or day_of(item) >= result }

  var next = horizon
  for item in items {
    if day < day_of(item) < next { next = day_of(item) }
  }

  next
}

// All that's earned on the days before this one, with nothing taken off for breaks.
pub fn Ledger.earned_before(self, until: Day) -> Credit {
  claim result.value() == @earned_until(until)

  var day = earliest_day, total = Credit.breaks(0)
  while day < until {
    invariant earliest_day <= day <= until and total.value() == @earned_until(day)

    end = min(@next_change(day), until)
    proof stretch_adds_up(self, day, end)
    if @cycle_on(day) is some(cycle) { total = total.plus(Credit.for_days(end - day, cycle)) }
    day = end
  }

  total
}

// The first day by whose morning this many breaks have been earned, if that ever comes.
pub fn Ledger.day_earned(self, breaks: Size) -> Day? {
  require breaks > 0
  claim if result is some(found) {
    @earned_until(found - 1) < breaks * one_break() <= @earned_until(found)
  } else {
    @earned_until(horizon - 1) < breaks * one_break()
  }

  var day = earliest_day, left = Credit.breaks(breaks)
  while day < horizon - 1 {
    invariant earliest_day <= day < horizon
    invariant left.value() == breaks * one_break() - @earned_until(day) and left.value() > 0

    end = min(@next_change(day), horizon - 1)
    proof stretch_adds_up(self, day, end)
    if @cycle_on(day) is some(cycle) {
      needed = left.days_to_earn(cycle)
      if needed <= end - day {
        proof stretch_adds_up(self, day, day + needed - 1)
        proof stretch_adds_up(self, day, day + needed)
        return day + needed
      }

      left = left.minus(Credit.for_days(end - day, cycle))
    }

    day = end
  }

  none
}

// Whether the break at this position, and all those before it, are earned by its first day.
pub fn Ledger.is_earned(self, position: Size) -> Bool {
  require position < @record.breaks.size
  claim result == (@earned_until(@record.breaks[position].first) >= (position + 1) * one_break())

  @earned_before(@record.breaks[position].first).covers(Credit.breaks(position + 1))
}

// The first break that starts on or after this day and isn't earned in time.
pub fn Ledger.first_unearned(self, from: Day) -> Span? {
  claim (result is none) == (every i, span in @record.breaks {
    span.first < from or @earned_until(span.first) >= (i + 1) * one_break()
  })

  for position, span in @record.breaks {
    if span.first >= from and not @is_earned(position) { return span }
  }

  none
}

// The approved breaks that aren't fully earned, as after a correction or a transfer.
pub fn Ledger.unearned_breaks(self) -> List<Span> {
  var unearned = List<Span>()
  for position, span in @record.breaks {
    if not @is_earned(position) { unearned.push(span) }
  }

  unearned
}

// What's in hand on the morning of this day. A break is paid for on its first day.
pub fn Ledger.balance_on(self, day: Day) -> Credit {
  claim result.value()
    == @earned_until(day) - @record.breaks.count(span => span.first <= day) * one_break()

  @earned_before(day).minus(Credit.breaks(@record.breaks.count(span => span.first <= day)))
}

proof fn stretch_adds_up(ledger: Ledger, start: Int, end: Int) {
  require earliest_day <= start <= end
  require every day in start..end { ledger.earned_on(day) == ledger.earned_on(start) }
  claim ledger.earned_until(end)
    == ledger.earned_until(start) + (end - start) * ledger.earned_on(start)

  if start < end { stretch_adds_up(ledger, start, end - 1) }
}
