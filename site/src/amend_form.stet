// Putting right an entry that's already in the record.
import time
import ../../share/change { Change }
import ../../share/days { date_of }
import ../../share/record { Span, Stay }
import ./absence_forms { LeaveForm, VisitForm }
import ./change_form { ChangeForm, Entry, Target, unchanged }
import ./stay_form { StayFields, stay_in }
import ./wording { dates_of, title_of }

pub type Amendment = correct_stay(Stay) | correct_visit(Stay) | correct_leave(Span) | undo(Change)

pub view AmendForm(amendment: Amendment, target: Target, on.close) {
  match amendment {
    :correct_stay(stay) => <Correction was={stay} target={target} on.close={on.close()}/>
    :correct_visit(visit) => <VisitForm was={visit} target={target} on.close={on.close()}/>
    :correct_leave(spell) => <LeaveForm was={spell} target={target} on.close={on.close()}/>
    :undo(change) => <Undoing change={change} target={target} on.close={on.close()}/>
  }
}

view Correction(was: Stay, target: Target, on.close) {
  var location_id = copy was.location_id
  var first: time.Date? = date_of(was.first)
  var last: time.Date? = was.last.map(day => date_of(day))

  <ChangeForm
    title="Correct the stay in {target.ledger().place_of(was)}"
    entry={corrected(was, @location_id, @first, @last)}
    target={target}
    on.close={on.close()}
  >
    <StayFields
      locations={target.ledger().locations}
      location_id={edit @location_id}
      first={edit @first}
      last={edit @last}
    />
  </ChangeForm>
}

fn corrected(was: Stay, location_id: Str, first: time.Date?, last: time.Date?) -> Entry {
  now = stay_in(location_id, first, last) catch entry { return entry }
  if now == was { return unchanged }
  :ready(:correct_stay(was, now))
}

view Undoing(change: Change, target: Target, on.close) {
  <ChangeForm
    title={title_of(change, target.ledger())}
    entry={:ready(change)}
    target={target}
    on.close={on.close()}
  >
    <p>{dates_of(change, target.ledger())}</p>
  </ChangeForm>
}
