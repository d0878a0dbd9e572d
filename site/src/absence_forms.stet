// Reporting a visit or leave, or correcting one. `was` is the confirmed entry that's being
// corrected.
import time
import ../../share/days { date_of }
import ../../share/record { Span, Stay }
import ./change_form { ChangeForm, Entry, Target, span_in, unchanged }
import ./entry_fields { LocationField }
import ./layout { Field }

pub view VisitForm(target: Target, was: Stay? = none, on.close) {
  var location_id = Text(was?.location_id else "")
  var first: time.Date? = was.map(visit => date_of(visit.first))
  var last: time.Date? = was.map(visit => date_of(visit.end() - 1))

  <ChangeForm
    title={
      was.map(visit => "Correct the visit to {target.ledger().place_of(visit)}")
        else "Report a visit"
    }
    entry={visit_entry(was, @location_id, @first, @last)}
    target={target}
    on.close={on.close()}
  >
    <LocationField
      label="Location"
      locations={target.ledger().locations}
      location_id={edit @location_id}
    />
    <div class="field-pair">
      <Field
        label="First day"
        name="first"
        type="date"
        value={edit @first}
        hint="The day of arrival."
      />
      <Field
        label="Last day"
        name="last"
        type="date"
        value={edit @last}
        hint="The day before arriving back."
      />
    </div>
  </ChangeForm>
}

fn visit_entry(was: Stay?, location_id: Str, first: time.Date?, last: time.Date?) -> Entry {
  if location_id.is_empty() { return :unfinished("location", "Choose a location.") }
  days = span_in(first, last) catch entry { return entry }
  now = Stay { location_id, first: days.first, last: days.last }
  confirmed = was else return :ready(:add_visit(now))
  if now == confirmed { unchanged } else { :ready(:correct_visit(confirmed, now)) }
}

pub view LeaveForm(target: Target, was: Span? = none, on.close) {
  var first: time.Date? = was.map(spell => date_of(spell.first))
  var last: time.Date? = was.map(spell => date_of(spell.last))

  <ChangeForm
    title={if was is none { "Report leave" } else { "Correct the leave" }}
    entry={leave_entry(was, @first, @last)}
    target={target}
    on.close={on.close()}
  >
    <p class="muted">"Days of leave earn nothing, and don't use up a rest break."</p>
    <div class="field-pair">
      <Field label="First day" name="first" type="date" value={edit @first}/>
      <Field label="Last day" name="last" type="date" value={edit @last}/>
    </div>
  </ChangeForm>
}

fn leave_entry(was: Span?, first: time.Date?, last: time.Date?) -> Entry {
  now = span_in(first, last) catch entry { return entry }
  confirmed = was else return :ready(:add_leave(now))
  if now == confirmed { unchanged } else { :ready(:correct_leave(confirmed, now)) }
}
