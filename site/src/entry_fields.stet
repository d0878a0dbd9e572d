// The fields in which a stay, a visit, leave or a break is entered.
import locale
import time
import ../../share/location { Locations }
import ./layout { Field }

pub view DayFields(
  edit first: time.Date?,
  edit last: time.Date?,
  first_hint: Str = "",
  last_hint: Str = "",
  on.first_change,
  on.last_change,
) {
  <div class="field-pair">
    <Field
      label="First day"
      name="first"
      type="date"
      value={edit @first}
      hint={first_hint}
      on.change={on.first_change()}
    />
    <Field
      label="Last day"
      name="last"
      type="date"
      value={edit @last}
      hint={last_hint}
      on.change={on.last_change()}
    />
  </div>
}

// For a stay or a visit.
pub view PlaceAndDayFields(
  locations: Locations,
  edit location_id: Text,
  edit first: time.Date?,
  edit last: time.Date?,
  last_hint: Str,
) {
  <LocationField label="Location" locations={locations} location_id={edit @location_id}/>
  <DayFields
    first={edit @first}
    last={edit @last}
    first_hint="The day of arrival."
    last_hint={last_hint}
  />
}

pub view LocationField(label: Str, locations: Locations, edit location_id: Text) {
  <div>
    <label>
      {label}
      <select name="location" value={edit @location_id}>
        <option value="">"Choose a location"</option>
        for (id, name) in choices(locations) key id { <option value={id}>{name}</option> }
      </select>
    </label>
  </div>
}

fn choices(locations: Locations) -> List<(Text, Text)> {
  var all = locations.map((id, it) => (Text(id), "{it.place.name}, {it.place.country}"))
  locale.sort_by(edit all, choice => choice.1)
  all
}
