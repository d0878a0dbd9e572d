// The ways in which a record can change, and what can stand in their way. The server goes by this,
// and the page uses it to show what a change would do before it's sent.
import json { Json }
import ./ledger { Ledger }
import ./record { Record, Span, Stay }

pub const longest_break = 30

// A change names a confirmed stay or break by all of its details, so it can't be applied to one
// that has been corrected since.
pub type Change =
  | add_stay(Stay)
  | add_visit(Stay)  // a stay after which the person goes back to where they were
  | correct_stay(was: Stay, now: Stay)
  | remove_stay(Stay)
  | add_break(Span)
  | cancel_break(Span)

pub Change is Json

pub type Obstacle =
  | unknown_location
  | overlaps_stay(Stay)
  | nowhere_to_return
  | no_such_stay
  | nothing_changed
  | too_long
  | overlaps_break(Span)
  | not_earned(percent: Int)
  | takes_from(Span)
  | no_such_break

// The ledger as it would be after the change. It fails with an Obstacle.
pub fn Change.applied_to(self, ledger: Ledger) -> Ledger {
  // A break is only added if it's earned by its first day, and so is each one after it.
  claim if succeeds and self is :add_break(added) {
    every i, span in result.record.breaks { span.first < added.first or result.is_earned(i, span) }
  }

  claim if succeeds and self is :add_break(added) {
    result.record.breaks.has(added)
      and result.record.breaks.size == ledger.record.breaks.size + 1
      and result.record.stays == ledger.record.stays
  }

  // Reporting a stay can't slip a break in, or make one disappear.
  claim if succeeds and self is not :add_break(_) | :cancel_break(_) {
    result.record.breaks == ledger.record.breaks
  }

  match self {
    :add_stay(stay) => with_stay(ledger, stay)
    :add_visit(stay) => with_stay(ledger, stay, returns: true)
    :correct_stay(was, now) if was == now => fail Obstacle.nothing_changed
    :correct_stay(was, now) => with_stay(without_stay(ledger, was), now)
    :remove_stay(stay) => without_stay(ledger, stay)
    :add_break(span) => with_break(ledger, span)
    :cancel_break(span) => without_break(ledger, span)
  }
}

// The ledger as it would be if each of these that can be made were made, in turn.
pub fn all_applied(changes: [Change], ledger: Ledger) -> Ledger {
  var changed = copy ledger
  for change in changes {
    changed = change.applied_to(changed) catch _ { continue }
  }

  changed
}

pub fn Change.new_stay(self) -> Stay? {
  match self {
    :add_stay(stay) | :add_visit(stay) | :correct_stay(_, stay) => stay
    :remove_stay(_) | :add_break(_) | :cancel_break(_) => none
  }
}

// The first day of the stay or the break that this brings in, if it brings one in.
pub fn Change.first_day(self) -> Int? {
  if self is :add_break(span) { span.first } else { @new_stay()?.first }
}

// ## Stays

fn with_stay(ledger: Ledger, added: Stay, returns: Bool = false) -> Ledger {
  if not ledger.locations.has(added.location_id) { fail Obstacle.unknown_location }
  var stays = ledger.record.stays.filter(stay => stay.first < added.first)
  var later = ledger.record.stays.filter(stay => stay.first >= added.first)

  if returns {
    host = ledger.record.host_of(added) else fail Obstacle.nowhere_to_return
    later.insert(0, Stay { ..host, first: added.end() })
  }

  // A travel day counts at the place where it ends.
  if stays.last() is some(previous) and previous.has(added.first) {
    stays[stays.size - 1].last = added.first - 1
  }

  stays.push(if later.first() is some(next) { ending_before(added, next) } else { added })
  with_stays(ledger, stays + later)
}

fn ending_before(added: Stay, next: Stay) -> Stay {
  if added.last is none and added.first < next.first {
    return Stay { ..added, last: next.first - 1 }
  }

  if added.overlaps(next) { fail Obstacle.overlaps_stay(next) }
  added
}

fn without_stay(ledger: Ledger, removed: Stay) -> Ledger {
  if not ledger.record.stays.has(removed) { fail Obstacle.no_such_stay }
  with_stays(ledger, ledger.record.stays.filter(stay => stay != removed))
}

fn with_stays(ledger: Ledger, take stays: List<Stay>) -> Ledger {
  Ledger {
    record: Record { stays, breaks: copy ledger.record.breaks },
    locations: ledger.locations,
  }
}

// ## Breaks

fn with_break(ledger: Ledger, added: Span) -> Ledger {
  if added.length() > longest_break { fail Obstacle.too_long }
  if ledger.record.breaks.first_where(span => span.overlaps(added)) is some(other) {
    fail Obstacle.overlaps_break(other)
  }

  changed = with_breaks(ledger, (copy ledger.record.breaks + [added]).sorted_by(span => span.first))
  unearned =
    changed.unearned_breaks().first_where(span => span.first >= added.first) else return changed
  if unearned != added { fail Obstacle.takes_from(unearned) }
  fail Obstacle.not_earned(ledger.balance_on(added.first).percent())
}

fn without_break(ledger: Ledger, canceled: Span) -> Ledger {
  if not ledger.record.breaks.has(canceled) { fail Obstacle.no_such_break }
  with_breaks(ledger, ledger.record.breaks.filter(span => span != canceled))
}

fn with_breaks(ledger: Ledger, take breaks: List<Span>) -> Ledger {
  Ledger { record: Record { stays: copy ledger.record.stays, breaks }, locations: ledger.locations }
}

// ## In words

// Why the change can't be made, or none if it can.
pub fn Change.objection(self, ledger: Ledger) -> Text? {
  _ = @applied_to(ledger) catch obstacle { return obstacle.explained(ledger) }
  none
}

pub fn Obstacle.explained(self, ledger: Ledger) -> Text {
  match self {
    :unknown_location => "That location isn't listed."
    :overlaps_stay(stay) => {
      "That overlaps the stay in {ledger.place_of(stay)}, {stay.dates()}. A day counts at one location only."
    }
    :nowhere_to_return => "There's no stay to go back to after that visit."
    :no_such_stay => "That stay has since been changed or removed."
    :nothing_changed => "Nothing has been changed."
    :too_long => "A break can't be longer than {longest_break} days."
    :overlaps_break(span) => "That overlaps the break of {span.dates()}."
    :not_earned(percent) => "Only {max(percent, 0)}% of a break is earned by that day."
    :takes_from(span) => "That would leave the break of {span.dates()} unearned."
    :no_such_break => "That break has since been canceled."
  }
}
