// Reporting a stay, or correcting one.
import time
import ../../share/change { Change }
import ../../share/days { date_of }
import ../../share/ledger { Ledger }
import ../../share/record { Stay }
import ./change_form { ChangeForm, Target }
import ./entry_fields { PlaceAndDayFields }
import ./form_input { input_of, stay_in }

const last_day_hint = "Blank if it's ongoing."

pub view NewStayForm(
  target: Target,
  planned_location: Str = "",
  planned_arrival: time.Date? = none,
  on.close,
) {
  var location_id = Text(planned_location)
  var first = planned_arrival
  var last: time.Date? = none
  var returns = true

  live host = host_name(target.ledger(), @location_id, @first, @last)
  live is_visit = @host is not none and @returns
  live input = input_of(() => new_stay(stay_in(@location_id, @first, @last), @is_visit))

  <ChangeForm title="Report a stay" input={@input} target={target} on.close={on.close()}>
    <PlaceAndDayFields
      locations={target.ledger().locations}
      location_id={edit @location_id}
      first={edit @first}
      last={edit @last}
      last_hint={last_day_hint}
    />
    if @host is some(name) {
      <label><input type="checkbox" checked={edit @returns}/>"I go back to {name} afterward"</label>
    }
  </ChangeForm>
}

fn new_stay(stay: Stay, is_visit: Bool) -> Change {
  if is_visit { :add_visit(stay) } else { :add_stay(stay) }
}

// The place that the person could go back to after this stay.
fn host_name(ledger: Ledger, location_id: Str, first: time.Date?, last: time.Date?) -> Text? {
  stay = stay_in(location_id, first, last) catch _ { return none }
  ledger.place_of(try ledger.record.host_of(stay))
}

pub view StayCorrectionForm(target: Target, was: Stay, on.close) {
  var location_id = copy was.location_id
  var first: time.Date? = date_of(was.first)
  var last: time.Date? = was.last.map(day => date_of(day))

  <ChangeForm
    title="Correct the stay in {target.ledger().place_of(was)}"
    input={input_of(() => :correct_stay(was, stay_in(@location_id, @first, @last)))}
    target={target}
    on.close={on.close()}
  >
    <PlaceAndDayFields
      locations={target.ledger().locations}
      location_id={edit @location_id}
      first={edit @first}
      last={edit @last}
      last_hint={last_day_hint}
    />
  </ChangeForm>
}
