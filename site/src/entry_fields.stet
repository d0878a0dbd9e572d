// The fields in which a stay, a visit, leave or a break is entered.
import locale
import ../../share/location { Locations }

pub view LocationField(label: Str, locations: Locations, edit location_id: Text) {
  <div>
    <label>
      {label}
      <select name="location" value={edit @location_id}>
        <option value="">"Choose a location"</option>
        for (id, name) in choices(locations) key id { <option value={id}>{name}</option> }
      </select>
    </label>
  </div>
}

fn choices(locations: Locations) -> List<(Text, Text)> {
  var all = locations.map((id, it) => (Text(id), "{it.place.name}, {it.place.country}"))
  locale.sort_by(edit all, choice => choice.1)
  all
}
