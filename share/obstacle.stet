// What can stand in the way of a change, and how that's put to a person.
import ./ledger { Ledger }
import ./record { Span, Stay }

pub const longest_break = 30
pub const longest_absence = 365  // of a visit or a spell of leave

pub type Obstacle =
  | unknown_location
  | overlaps_stay(Stay)
  | no_such_stay
  | nothing_changed
  | visit_too_long
  | overlaps_visit(Stay)
  | no_such_visit
  | leave_too_long
  | overlaps_leave(Span)
  | no_such_leave
  | too_long
  | overlaps_break(Span)
  | not_earned(percent: Int)
  | takes_from(Span)
  | no_such_break

pub fn Obstacle.explained(self, ledger: Ledger) -> Text {
  match self {
    :unknown_location => "That location isn't listed."
    :overlaps_stay(stay) => {
      "That overlaps the stay in {ledger.place_of(stay)}, {stay.dates()}. A day counts at one location only."
    }
    :no_such_stay => "That stay has since been changed or removed."
    :nothing_changed => "Nothing has been changed."
    :visit_too_long => "A visit can't be longer than {longest_absence} days."
    :overlaps_visit(visit) => {
      "That overlaps the visit to {ledger.place_of(visit)}, {visit.dates()}. A day counts at one location only."
    }
    :no_such_visit => "That visit has since been changed or removed."
    :leave_too_long => "Leave can't be longer than {longest_absence} days."
    :overlaps_leave(spell) => "That overlaps the leave of {spell.dates()}."
    :no_such_leave => "That leave has since been changed or removed."
    :too_long => "A break can't be longer than {longest_break} days."
    :overlaps_break(span) => "That overlaps the break of {span.dates()}."
    :not_earned(percent) => "Only {max(percent, 0)}% of a break is earned by that day."
    :takes_from(span) => "That would leave the break of {span.dates()} unearned."
    :no_such_break => "That break has since been canceled."
  }
}
