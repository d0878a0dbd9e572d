// What each change has to do, said one day at a time. applying.stet is proved to agree with this,
// and none of it is ever run.
import ./change { Change }
import ./credit { one_break }
import ./days { Day, latest_day }
import ./ledger { Ledger, a_break_forgoes_its_days, earnings_only_grow }
import ./record { Record, Span, Stay }

pub spec fn is_allowed(change: Change, ledger: Ledger) -> Bool {
  Ledger { record, locations } = ledger
  match change {
    :add_stay(stay) => locations.has(stay.location_id) and has_room(record, stay, none)
    :correct_stay(was, now) => record.stays.has(was)
      and locations.has(now.location_id)
      and has_room(record, now, was)
      and not is_saved_as(record, now, was, was)
    :remove_stay(stay) => record.stays.has(stay)
    :add_visit(visit) => may_visit(ledger, visit, none)
    :correct_visit(was, now) =>
      record.visits.has(was) and now != was and may_visit(ledger, now, was)
    :remove_visit(visit) => record.visits.has(visit)
    :add_leave(spell) => may_take_leave(record, spell, none)
    :correct_leave(was, now) =>
      record.leave.has(was) and now != was and may_take_leave(record, now, was)
    :remove_leave(spell) => record.leave.has(spell)
    :add_break(span) => may_take(ledger, span)
    :cancel_break(span) => record.breaks.has(span)
  }
}

// Where the person is posted on a day, once the change is made.
pub spec fn place_after(change: Change, record: Record, day: Int) -> Text? {
  match change {
    :add_stay(stay) => place_after_stay(record, stay, day)
    :correct_stay(was, now) => place_after_correction(record, was, now, day)
    :remove_stay(stay) => place_after_removal(record, stay, day)
    else => place_on(record, day)
  }
}

// ## Stays
//
// `replaced` is the stay that a correction takes out. Nothing here looks at visits or leave.

pub spec fn covers(stay: Stay, day: Int) -> Bool {
  stay.first <= day <= (stay.last else latest_day)
}

// The id of the location where the person is posted on a day, or none if it's in no stay.
pub spec fn place_on(record: Record, day: Int) -> Text? { record.stay_on(day)?.location_id }

// No other stay begins from one day through another.
pub spec fn has_no_arrival(record: Record, from: Int, through: Int, replaced: Stay?) -> Bool {
  every other in record.stays {
    other == replaced or other.first < from or other.first > through
  }
}

// A stay with no last day only needs room for its first, since it ends when the next one begins.
pub spec fn has_room(record: Record, added: Stay, replaced: Stay?) -> Bool {
  has_no_arrival(record, added.first, added.last else added.first, replaced)
}

// One stay has both the day before this one and the day after it.
pub spec fn has_host(record: Record, added: Stay) -> Bool {
  added.last is some(last)
    and any host in record.stays { covers(host, added.first - 1) and covers(host, last + 1) }
}

// A stay decides every day from its first until the next arrival. So if it cuts another short and
// then ends, the rest of that one is left in no stay.
pub spec fn place_after_stay(record: Record, added: Stay, day: Int) -> Text? {
  if added.first <= day and has_no_arrival(record, added.first, day, none) {
    if covers(added, day) { added.location_id } else { none }
  } else {
    place_on(record, day)
  }
}

// A corrected stay gives up its old days, and takes only its new ones.
pub spec fn place_after_correction(record: Record, was: Stay, now: Stay, day: Int) -> Text? {
  if covers(now, day) and has_no_arrival(record, now.first, day, was) {
    now.location_id
  } else {
    place_after_removal(record, was, day)
  }
}

pub spec fn place_after_interruption(record: Record, added: Stay, day: Int) -> Text? {
  if covers(added, day) { added.location_id } else { place_on(record, day) }
}

pub spec fn place_after_removal(record: Record, removed: Stay, day: Int) -> Text? {
  if covers(removed, day) { none } else { place_on(record, day) }
}

// A stay is saved as it was entered, except that one with no last day ends when the next begins.
pub spec fn is_saved_as(record: Record, added: Stay, replaced: Stay?, saved: Stay) -> Bool {
  if added.last is not none { return saved == added }
  Stay { ..saved, last: none } == added
    and has_no_arrival(record, saved.first, saved.last else latest_day, replaced)
    and (saved.last is none
      or any next in record.stays { next != replaced and next.first == saved.end() })
}

// ## Visits and leave

// A visit lasts up to 365 days, and only another visit can be in its way.
pub spec fn may_visit(ledger: Ledger, added: Stay, replaced: Stay?) -> Bool {
  last = added.last else return false
  ledger.locations.has(added.location_id)
    and last - added.first < 365
    and every other in ledger.record.visits {
      other == replaced or (other.last else latest_day) < added.first or last < other.first
    }
}

// So does leave, which has to be clear of other leave and of every break.
pub spec fn may_take_leave(record: Record, added: Span, replaced: Span?) -> Bool {
  added.last - added.first < 365
    and is_clear_of(record.leave, added, replaced)
    and is_clear_of(record.breaks, added, none)
}

// None of these has a day of `added`. `replaced` is the one that a correction takes out.
pub spec fn is_clear_of(spans: [Span], added: Span, replaced: Span?) -> Bool {
  every other in spans {
    other == replaced or other.last < added.first or added.last < other.first
  }
}

// ## Breaks

// A break has to be clear of the others and of leave, and earned by its first day along with those
// before it. Each later one then has one more to come before it, and loses what these days would
// have earned.
pub spec fn may_take(ledger: Ledger, added: Span) -> Bool {
  breaks = ledger.record.breaks
  forgone = ledger.earned_until(added.last + 1) - ledger.earned_until(added.first)
  added.last - added.first < 30
    and is_clear_of(breaks, added, none)
    and is_clear_of(ledger.record.leave, added, none)
    and ledger.earned_until(added.first)
      >= (breaks.count(other => other.first <= added.first) + 1) * one_break()
    and every i, later in breaks {
      later.first < added.first
        or ledger.earned_until(later.first) - forgone >= (i + 2) * one_break()
    }
}

// ## Harm

// No change takes a day from someone, or gives them one, that it has nothing to do with.
pub proof fn no_day_is_moved_unasked(change: Change, before: Ledger, after: Ledger, day: Day) {
  require change.applied_to(before) returns changed and identical(changed, after)

  spec was = place_on(before.record, day)
  spec now = place_on(after.record, day)
  spec is_given_up = change is :correct_stay(stay, _) | :remove_stay(stay) and covers(stay, day)

  // A day only ever moves to the location that was entered, and only on the dates that were.
  claim if now != was and now is some(location_id) {
    change.new_stay() is some(entered)
      and entered.location_id == location_id
      and covers(entered, day)
  }

  // A day only ends up in no stay if its own stay was taken out, or if the person reported leaving
  // it for one that has ended. Correcting one stay never does that to another's days.
  claim if now != was and now is none and not is_given_up {
    change is :add_stay(entered)
      and entered.last is some(last)
      and last < day
      and any left in before.record.stays { covers(left, entered.first) and covers(left, day) }
  }

  // A stay that's entered with both of its dates gets every one of those days.
  claim if change.new_stay() is some(entered)
      and entered.first <= day <= (entered.last else entered.first) {
    now == entered.location_id
  }
}

// A visit or leave can always be taken back, and then nothing is left of it.
pub proof fn removing_restores(adding: Change, removing: Change, before: Ledger, during: Ledger) {
  require (adding is :add_visit(visit) and removing == :remove_visit(visit))
    or (adding is :add_leave(spell) and removing == :remove_leave(spell))
  require adding.applied_to(before) returns changed and identical(changed, during)
  claim removing.applied_to(during) returns restored
    and restored.record == before.record
    and identical(restored.locations, before.locations)
}

// A change to a visit or to leave makes no difference to what any other day earns.
pub proof fn other_days_earn_the_same(change: Change, before: Ledger, after: Ledger, day: Day) {
  require change.applied_to(before) returns changed and identical(changed, after)
  require match change {
    :add_visit(visit) | :remove_visit(visit) => not covers(visit, day)
    :correct_visit(was, now) => not covers(was, day) and not covers(now, day)
    :add_leave(spell) | :remove_leave(spell) => not spell.has(day)
    :correct_leave(was, now) => not was.has(day) and not now.has(day)
    else => false
  }

  claim after.earned_on(day) == before.earned_on(day)
}

// No visit or leave stands in the way of a stay, or cuts one short.
pub proof fn stays_go_by_stays_alone(change: Change, one: Ledger, other: Ledger, day: Day) {
  require change is :add_stay(_) | :correct_stay(_, _) | :remove_stay(_)
  require one.record.stays == other.record.stays and identical(one.locations, other.locations)
  claim is_allowed(change, one) == is_allowed(change, other)
  claim place_after(change, one.record, day) == place_after(change, other.record, day)
}

// Adding a break or canceling one never puts anyone in debt on a day when they weren't.
pub proof fn no_break_leaves_a_debt(change: Change, before: Ledger, after: Ledger, day: Day) {
  require change is :add_break(_) | :cancel_break(_)
  require change.applied_to(before) returns changed and identical(changed, after)
  claim if in_hand(before, day) >= 0 { in_hand(after, day) >= 0 }

  match change {
    :add_break(added) => {
      a_break_forgoes_its_days(before, after, added, day)
      spec begun = after.record.breaks_begun_by(day)
      if added.first <= day {
        spec latest = after.record.breaks[begun - 1]
        prove after.is_earned(begun - 1, latest)
        earnings_only_grow(after, latest.first, day)
      }
    }
    :cancel_break(canceled) => {
      earnings_only_grow(after, min(day, canceled.first), min(day, canceled.last + 1))
    }
    else => {}
  }
}

// What `Ledger.balance_on` is proved to return.
spec fn in_hand(ledger: Ledger, day: Int) -> Int {
  ledger.earned_until(day) - ledger.record.breaks.count(span => span.first <= day) * one_break()
}
