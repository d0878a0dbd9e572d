// Reporting a stay.
import time
import ../../share/ledger { Ledger }
import ../../share/location { Locations }
import ../../share/record { Stay }
import ./change_form { ChangeForm, Entry, Target, day_in, last_day_in }
import ./entry_fields { LocationField }
import ./layout { Field }

pub view NewStayForm(
  target: Target,
  planned_location: Str = "",
  planned_arrival: time.Date? = none,
  on.close,
) {
  var location_id = Text(planned_location)
  var first = planned_arrival
  var last: time.Date? = none
  var returns = true

  live host = host_name(target.ledger(), @location_id, @first, @last)
  live entry = new_stay(@location_id, @first, @last, is_visit: @host is not none and @returns)

  <ChangeForm title="Report a stay" entry={@entry} target={target} on.close={on.close()}>
    <StayFields
      locations={target.ledger().locations}
      location_id={edit @location_id}
      first={edit @first}
      last={edit @last}
    />
    if @host is some(name) {
      <label><input type="checkbox" checked={edit @returns}/>"I go back to {name} afterward"</label>
    }
  </ChangeForm>
}

pub view StayFields(
  locations: Locations,
  edit location_id: Text,
  edit first: time.Date?,
  edit last: time.Date?,
) {
  <LocationField label="Location" locations={locations} location_id={edit @location_id}/>
  <div class="field-pair">
    <Field
      label="First day"
      name="first"
      type="date"
      value={edit @first}
      hint="The day of arrival."
    />
    <Field
      label="Last day"
      name="last"
      type="date"
      value={edit @last}
      hint="Blank if it's ongoing."
    />
  </div>
}

// Reads the fields of a stay. It fails with the Entry that says what's wrong.
pub fn stay_in(location_id: Str, first: time.Date?, last: time.Date?) -> Stay {
  if location_id.is_empty() { fail Entry.unfinished("location", "Choose a location.") }
  first_day = day_in("first", first)
  last_day = if last is none { none } else { some(last_day_in(last, first_day)) }
  Stay { location_id, first: first_day, last: last_day }
}

fn new_stay(
  location_id: Str,
  first: time.Date?,
  last: time.Date?,
  is_visit: Bool = false,
) -> Entry {
  stay = stay_in(location_id, first, last) catch entry { return entry }
  :ready(if is_visit { :add_visit(stay) } else { :add_stay(stay) })
}

// The place that the person could go back to after this stay.
fn host_name(ledger: Ledger, location_id: Str, first: time.Date?, last: time.Date?) -> Text? {
  stay = stay_in(location_id, first, last) catch _ { return none }
  ledger.place_of(try ledger.record.host_of(stay))
}
