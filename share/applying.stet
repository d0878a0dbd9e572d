// How each change is made to a record. It's proved to agree with change_rules.stet.
part of change

// The ledger as it would be after the change. It fails with an Obstacle.
pub fn Change.applied_to(self, ledger: Ledger) -> Ledger {
  claim succeeds == is_allowed(self, ledger)

  // Whatever is accepted does something, and leaves the locations alone.
  claim if succeeds {
    result.record != ledger.record and identical(result.locations, ledger.locations)
  }

  claim if succeeds {
    every day: Day {
      place_on(result.record, day) == place_after(self, ledger.record, day)
    }
  }

  // Reporting a stay can't slip a break in, or make one disappear.
  claim if succeeds and self is not :add_break(_) | :cancel_break(_) {
    result.record.breaks == ledger.record.breaks
  }

  // Nor does any other kind of entry change, unless the change is to one of that kind.
  claim if succeeds and self is not :add_stay(_) | :correct_stay(_, _) | :remove_stay(_) {
    result.record.stays == ledger.record.stays
  }

  claim if succeeds and self is not :add_visit(_) | :correct_visit(_, _) | :remove_visit(_) {
    result.record.visits == ledger.record.visits
  }

  claim if succeeds and self is not :add_leave(_) | :correct_leave(_, _) | :remove_leave(_) {
    result.record.leave == ledger.record.leave
  }

  // A visit, a spell of leave or a break comes or goes by itself, and the others are as they were.
  claim if succeeds and self is :add_visit(added) {
    is_permutation(result.record.visits, ledger.record.visits + [added])
  }

  claim if succeeds and self is :correct_visit(was, now) {
    is_permutation(result.record.visits + [was], ledger.record.visits + [now])
  }

  claim if succeeds and self is :remove_visit(removed) {
    is_permutation(ledger.record.visits, result.record.visits + [removed])
  }

  claim if succeeds and self is :add_leave(added) {
    is_permutation(result.record.leave, ledger.record.leave + [added])
  }

  claim if succeeds and self is :correct_leave(was, now) {
    is_permutation(result.record.leave + [was], ledger.record.leave + [now])
  }

  claim if succeeds and self is :remove_leave(removed) {
    is_permutation(ledger.record.leave, result.record.leave + [removed])
  }

  claim if succeeds and self is :add_break(added) {
    is_permutation(result.record.breaks, ledger.record.breaks + [added])
  }

  claim if succeeds and self is :cancel_break(canceled) {
    is_permutation(ledger.record.breaks, result.record.breaks + [canceled])
  }

  // A break is only added if it's earned by its first day, and so is each one after it.
  claim if succeeds and self is :add_break(added) {
    every i, span in result.record.breaks { span.first < added.first or result.is_earned(i, span) }
  }

  match self {
    :add_stay(stay) => with_stay(ledger, stay)
    :correct_stay(was, now) => with_correction(ledger, was, now)
    :remove_stay(stay) => without_stay(ledger, stay)
    :add_visit(visit) => with_visit(ledger, visit)
    :correct_visit(was, now) => with_visit_corrected(ledger, was, now)
    :remove_visit(visit) => without_visit(ledger, visit)
    :add_leave(spell) => with_leave(ledger, spell)
    :correct_leave(was, now) => with_leave_corrected(ledger, was, now)
    :remove_leave(spell) => without_leave(ledger, spell)
    :add_break(span) => with_break(ledger, span)
    :cancel_break(span) => without_break(ledger, span)
  }
}

// ## Stays

// With `may_interrupt`, a stay that has the days on both sides of this one resumes after it.
fn with_stay(ledger: Ledger, added: Stay, may_interrupt: Bool = false) -> Ledger {
  spec interrupts = may_interrupt and has_host(ledger.record, added)
  claim never panics
  claim succeeds
    == (ledger.locations.has(added.location_id) and has_room(ledger.record, added, none))

  claim if succeeds {
    result.record.breaks == ledger.record.breaks and identical(result.locations, ledger.locations)
  }

  claim if succeeds {
    every day: Day {
      place_on(result.record, day)
        == if interrupts {
          place_after_interruption(ledger.record, added, day)
        } else {
          place_after_stay(ledger.record, added, day)
        }
    }
  }

  claim if succeeds {
    any saved in result.record.stays { is_saved_as(ledger.record, added, none, saved) }
  }

  if not ledger.locations.has(added.location_id) { fail Obstacle.unknown_location }
  var stays = ledger.record.stays.filter(stay => stay.first < added.first)
  var later = ledger.record.stays.filter(stay => stay.first >= added.first)
  prove are_in_turn(stays)
  prove are_in_turn(later)

  if may_interrupt and ledger.record.host_of(added) is some(host) {
    later.insert(0, Stay { ..host, first: added.end() })
  }

  prove are_in_turn(later)

  // A travel day counts at the place where it ends.
  if stays.last() is some(previous) and previous.has(added.first) {
    stays[stays.size - 1].last = added.first - 1
  }

  prove are_in_turn(stays)
  prove every stay in stays { stay.end() <= added.first }
  stays.push(if later.first() is some(next) { ending_before(added, next) } else { added })
  prove are_in_turn(stays)
  spec entered = stays[stays.size - 1]
  prove every day: Day {
    covers(entered, day)
      == (covers(added, day) and has_no_arrival(ledger.record, added.first, day, none))
  }

  changed = with_stays(ledger, stays + later)
  prove changed.record.stays.has(entered) and is_saved_as(ledger.record, added, none, entered)

  // The other stays are still there, cut as they should be, and nothing else is.
  prove every stay in ledger.record.stays {
    changed.record.stays.has(
      if stay.first < added.first < stay.end() {
        Stay { ..stay, last: added.first - 1 }
      } else {
        stay
      }
    )
  }

  prove every stay in ledger.record.stays {
    if interrupts and stay.first < added.first < stay.end() {
      added.end() < stay.end() and changed.record.stays.has(Stay { ..stay, first: added.end() })
    }
  }

  prove every now in changed.record.stays {
    now == entered or any was in ledger.record.stays {
      was.location_id == now.location_id
        and was.first <= now.first
        and now.end() <= was.end()
        and (now.end() <= added.first
          or was.first >= entered.end()
          or (interrupts and now.first >= entered.end()))
    }
  }

  changed
}

fn ending_before(added: Stay, next: Stay) -> Stay {
  if added.last is none and added.first < next.first {
    return Stay { ..added, last: next.first - 1 }
  }

  if added.overlaps(next) { fail Obstacle.overlaps_stay(next) }
  added
}

fn with_correction(ledger: Ledger, was: Stay, now: Stay) -> Ledger {
  claim never panics
  claim succeeds == is_allowed(:correct_stay(was, now), ledger)
  claim if succeeds {
    every day: Day {
      place_on(result.record, day) == place_after_correction(ledger.record, was, now, day)
    }
  }

  // A stay that's moved into the middle of another only interrupts it.
  changed = with_stay(without_stay(ledger, was), now, may_interrupt: true)
  if changed.record.stays.has(was) { fail Obstacle.nothing_changed }
  changed
}

fn without_stay(ledger: Ledger, removed: Stay) -> Ledger {
  claim never panics
  claim succeeds == ledger.record.stays.has(removed)
  claim if succeeds {
    result.record.breaks == ledger.record.breaks and identical(result.locations, ledger.locations)
  }

  claim if succeeds {
    every day: Day {
      place_on(result.record, day) == place_after_removal(ledger.record, removed, day)
    }
  }

  if not ledger.record.stays.has(removed) { fail Obstacle.no_such_stay }
  with_stays(ledger, ledger.record.stays.filter(stay => stay != removed))
}

fn with_stays(ledger: Ledger, take stays: List<Stay>) -> Ledger {
  proved require are_in_turn(stays)

  Ledger { record: Record { ..copy ledger.record, stays }, locations: ledger.locations }
}

// ## Visits

fn with_visit(ledger: Ledger, added: Stay) -> Ledger {
  claim never panics
  claim succeeds == may_visit(ledger, added, none)

  if not ledger.locations.has(added.location_id) { fail Obstacle.unknown_location }
  if added.last is none or added.end() - added.first > longest_absence {
    fail Obstacle.visit_too_long
  }

  var visits = copy ledger.record.visits
  if visits.first_where(visit => visit.overlaps(added)) is some(other) {
    fail Obstacle.overlaps_visit(other)
  }

  visits.insert(visits.find_where(visit => visit.first > added.first) else visits.size, added)
  with_visits(ledger, visits)
}

fn with_visit_corrected(ledger: Ledger, was: Stay, now: Stay) -> Ledger {
  others = without_visit(ledger, was)
  if now == was { fail Obstacle.nothing_changed }
  with_visit(others, now)
}

fn without_visit(ledger: Ledger, removed: Stay) -> Ledger {
  claim never panics
  claim succeeds == ledger.record.visits.has(removed)

  var visits = copy ledger.record.visits
  _ = visits.remove(visits.find(removed) else fail Obstacle.no_such_visit)
  with_visits(ledger, visits)
}

fn with_visits(ledger: Ledger, take visits: List<Stay>) -> Ledger {
  proved require are_in_turn(visits)

  Ledger { record: Record { ..copy ledger.record, visits }, locations: ledger.locations }
}

// ## Leave

fn with_leave(ledger: Ledger, added: Span) -> Ledger {
  claim never panics
  claim succeeds == may_take_leave(ledger.record, added, none)

  if added.length() > longest_absence { fail Obstacle.leave_too_long }
  if ledger.record.leave_during(added) is some(other) { fail Obstacle.overlaps_leave(other) }
  if ledger.record.breaks.first_where(span => span.overlaps(added)) is some(span) {
    fail Obstacle.overlaps_break(span)
  }

  var leave = copy ledger.record.leave
  leave.insert(leave.find_where(spell => spell.first > added.first) else leave.size, added)
  with_spells(ledger, leave)
}

fn with_leave_corrected(ledger: Ledger, was: Span, now: Span) -> Ledger {
  others = without_leave(ledger, was)
  if now == was { fail Obstacle.nothing_changed }
  with_leave(others, now)
}

fn without_leave(ledger: Ledger, removed: Span) -> Ledger {
  claim never panics
  claim succeeds == ledger.record.leave.has(removed)

  var leave = copy ledger.record.leave
  _ = leave.remove(leave.find(removed) else fail Obstacle.no_such_leave)
  with_spells(ledger, leave)
}

fn with_spells(ledger: Ledger, take leave: List<Span>) -> Ledger {
  proved require are_apart(leave) and share_no_day(leave, ledger.record.breaks)

  Ledger { record: Record { ..copy ledger.record, leave }, locations: ledger.locations }
}

// ## Breaks

fn with_break(ledger: Ledger, added: Span) -> Ledger {
  claim succeeds == may_take(ledger, added)
  claim if succeeds {
    is_permutation(result.record.breaks, ledger.record.breaks + [added])
      and result.record.stays == ledger.record.stays
      and identical(result.locations, ledger.locations)
      and every i, span in result.record.breaks {
        span.first < added.first or result.is_earned(i, span)
      }
  }

  if added.length() > longest_break { fail Obstacle.too_long }
  if ledger.record.breaks.first_where(span => span.overlaps(added)) is some(other) {
    fail Obstacle.overlaps_break(other)
  }

  if ledger.record.leave_during(added) is some(spell) { fail Obstacle.overlaps_leave(spell) }

  position = ledger.record.breaks_begun_by(added.first)
  var breaks = copy ledger.record.breaks
  breaks.insert(position, added)
  changed = with_breaks(ledger, breaks)
  proof a_break_forgoes_its_days(ledger, changed, added, added.first)
  prove every span in ledger.record.breaks {
    span.first < added.first
      or changed.earned_until(span.first)
        == ledger.earned_until(span.first)
          - ledger.earned_until(added.last + 1)
          + ledger.earned_until(added.first)
  } by {
    a_break_forgoes_its_days(ledger, changed, added, span.first)
  }

  prove may_take(ledger, added) == every i, span in changed.record.breaks {
    span.first < added.first or changed.is_earned(i, span)
  }

  unearned =
    changed.unearned_breaks().first_where(span => span.first >= added.first) else return changed
  if unearned != added { fail Obstacle.takes_from(unearned) }
  fail Obstacle.not_earned(ledger.balance_on(added.first).percent())
}

fn without_break(ledger: Ledger, canceled: Span) -> Ledger {
  claim never panics
  claim succeeds == ledger.record.breaks.has(canceled)
  claim if succeeds {
    is_permutation(ledger.record.breaks, result.record.breaks + [canceled])
      and result.record.stays == ledger.record.stays
      and identical(result.locations, ledger.locations)
  }

  var breaks = copy ledger.record.breaks
  _ = breaks.remove(breaks.find(canceled) else fail Obstacle.no_such_break)
  with_breaks(ledger, breaks)
}

fn with_breaks(ledger: Ledger, take breaks: List<Span>) -> Ledger {
  proved require are_apart(breaks) and share_no_day(ledger.record.leave, breaks)

  Ledger { record: Record { ..copy ledger.record, breaks }, locations: ledger.locations }
}
