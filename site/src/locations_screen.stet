// The list of locations, to which officers add.
import fields
import icons { Icon }
import extra/data_table { DataTable }
import ../../share/days { day_text }
import ../../share/location { Cycle, Location }
import ../../src/account
import ../../src/locations
import ./cycle_views { CycleBadge, CycleField, cycle_text }
import ./layout { Field, FormButtons, FormDialog, Shell }
import ./today

data LocationRow { id: Text, name: Text, country: Text, cycle: Cycle?, coming: Text }

LocationRow is fields.Fields

fn LocationRow.new(id: Str, location: Location, day: Int) -> LocationRow {
  place = location.place
  next = location.settings.first_where(setting => setting.from > day)
  coming = next.map(setting => "{cycle_text(setting.cycle)} from {day_text(setting.from)}")
  LocationRow {
    id,
    name: place.name,
    country: place.country,
    cycle: location.cycle_on(day),
    coming: coming else "",
  }
}

view LocationsScreen() at "/locations" in Shell {
  live me = await Server.account.me()
  live locations = await Server.locations.all()
  live rows = @locations.map((id, location) => LocationRow(id, location, today.day))
  live columns = [
    data_table.column("name", "Location", cell_class: "wrap"),
    data_table.column("country", "Country", cell_class: "wrap"),
    data_table.column("cycle", "Cycle today"),
    data_table.column("coming", "Coming change", sortable: false, cell_class: "wrap"),
  ]
  live table = data_table.table(@rows, row => row.id, @columns, default_sort: "name")
  var is_adding = false

  <title>"Locations"</title>
  <header>
    <hgroup>
      <h1>"Locations"</h1>
      <p>
        "A location's cycle is how many days there earn one break. Harder places earn it sooner."
      </p>
    </hgroup>
    if @me.is_officer {
      <button class="primary" on.click={@is_adding = true}>
        <Icon name={icons.plus}/>"Add a location"
      </button>
    }
  </header>
  <DataTable
    table={@table}
    label="Locations"
    class="in-pane"
    empty="No locations have been entered yet."
  >
    view cell(row, field) {
      match field {
        "name" => <a class="row-link place" href="/locations/{row.id}">{row.name}</a>
        "cycle" => <CycleBadge cycle={row.cycle}/>
        else => "{@table.cell_text(row, field)}"
      }
    }
  </DataTable>
  if @is_adding { <NewLocation on.close={@is_adding = false}/> }
}

view NewLocation(on.close) {
  <FormDialog title="New location" on.close={on.close()}>
    <form
      on.submit={
        _ = await Server.locations.add(form)
        on.close()
      }
    >
      <Field label="Name" name="name" required autocomplete="off" autofocus/>
      <Field label="Country" name="country" required autocomplete="off"/>
      <CycleField/>
      <FormButtons submit="Add location" on.cancel={on.close()}/>
    </form>
  </FormDialog>
}
