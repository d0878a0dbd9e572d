// Reporting a visit, or correcting one.
import time
import ../../share/change { Change }
import ../../share/days { date_of }
import ../../share/record { Stay }
import ./change_form { ChangeForm, Target }
import ./entry_fields { PlaceAndDayFields }
import ./form_input { input_of, visit_in }

// `was` is the confirmed visit, if one is being corrected.
pub view VisitForm(target: Target, was: Stay? = none, on.close) {
  var location_id = Text(was?.location_id else "")
  var first: time.Date? = was.map(visit => date_of(visit.first))
  var last: time.Date? = was.map(visit => date_of(visit.end() - 1))

  <ChangeForm
    title={
      was.map(visit => "Correct the visit to {target.ledger().place_of(visit)}")
        else "Report a visit"
    }
    input={input_of(() => visit_change(was, visit_in(@location_id, @first, @last)))}
    target={target}
    on.close={on.close()}
  >
    <PlaceAndDayFields
      locations={target.ledger().locations}
      location_id={edit @location_id}
      first={edit @first}
      last={edit @last}
      last_hint="The day before arriving back."
    />
  </ChangeForm>
}

fn visit_change(was: Stay?, now: Stay) -> Change {
  if was is some(confirmed) { :correct_visit(confirmed, now) } else { :add_visit(now) }
}
