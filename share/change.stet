// The ways in which a record can change. The server goes by this, and the page uses it to show what
// a change would do before it's sent.
import json { Json }
import ./days { Day }
import ./ledger { Ledger, a_break_forgoes_its_days }
import ./obstacle { Obstacle, longest_absence, longest_break }
import ./record { Record, Span, Stay, are_apart, are_in_turn, share_no_day }
import ./change_rules {
  covers, has_host, has_no_arrival, has_room, is_allowed, may_take, may_take_leave, may_visit,
  place_after, is_saved_as, place_after_correction, place_after_removal, place_after_stay,
  place_after_interruption, place_on,
}

part applying  // It has `Change.applied_to`.

// A change names a confirmed entry by all of its details, so it can't be applied to one
// that has been corrected since.
pub type Change =
  | add_stay(Stay)
  | correct_stay(was: Stay, now: Stay)
  | remove_stay(Stay)
  | add_visit(Stay)
  | correct_visit(was: Stay, now: Stay)
  | remove_visit(Stay)
  | add_leave(Span)
  | correct_leave(was: Span, now: Span)
  | remove_leave(Span)
  | add_break(Span)
  | cancel_break(Span)

pub Change is Json

// Whether it only puts right what's already in the record.
pub fn Change.is_correction(self) -> Bool {
  match self {
    :add_stay(_) | :add_visit(_) | :add_leave(_) | :add_break(_) => false
    :correct_stay(_, _) | :correct_visit(_, _) | :correct_leave(_, _) => true
    :remove_stay(_) | :remove_visit(_) | :remove_leave(_) | :cancel_break(_) => true
  }
}

pub fn Change.new_stay(self) -> Stay? {
  if self is :add_stay(stay) | :correct_stay(_, stay) { stay } else { none }
}

// The first day of the entry that this brings in, if it brings one in.
pub fn Change.first_day(self) -> Int? {
  match self {
    :add_stay(stay) | :correct_stay(_, stay) => stay.first
    :add_visit(visit) | :correct_visit(_, visit) => visit.first
    :add_leave(span) | :correct_leave(_, span) | :add_break(span) => span.first
    :remove_stay(_) | :remove_visit(_) | :remove_leave(_) | :cancel_break(_) => none
  }
}

// Why the change can't be made, or none if it can.
pub fn Change.objection(self, ledger: Ledger) -> Text? {
  claim (result is none) == is_allowed(self, ledger)

  _ = @applied_to(ledger) catch obstacle { return obstacle.explained(ledger) }
  none
}
