// The next break from every location, for someone who has a choice of postings.
import fields
import extra/data_table
import ../../share/days { Day, day_text }
import ../../share/forecast { next_due }
import ../../share/ledger { Ledger }
import ../../share/location { Cycle }
import ../../share/transfer { Shift, transfer }
import ./cycle_views { CycleBadge }
import ./plan_result { ShiftBadge, start_text }
import ./today

data Option { id: Text, name: Text, country: Text, cycle: Cycle?, staying: Day?, moving: Day? }

Option is fields.Fields

pub view Options(ledger: Ledger, arrival: Day, on.choose: Text) {
  live rows = options(ledger, arrival, today.day)
  live columns = [
    data_table.column("name", "Location", also_shows: ["country"]),
    data_table.column("cycle", "Cycle"),
    data_table.column("moving", "Next break"),
    data_table.column("shift", "Difference", has_data: false),
  ]
  live table = data_table.table(@rows, row => row.id, @columns, default_sort: "moving")

  <div class="stack options">
    <h2>"Every location, arriving on {day_text(arrival)}"</h2>
    <data_table.Table
      table={@table}
      label="Every location"
      empty="There's nowhere to move to on that day."
    >
      view cell(row, field) {
        match field {
          "name" => <button class="link" on.click={on.choose(row.id)}>
            "{row.name}, {row.country}"
          </button>
          "cycle" => <CycleBadge cycle={row.cycle}/>
          "moving" => "{start_text(row.moving)}"
          else => <ShiftBadge shift={Shift { staying: row.staying, moving: row.moving }}/>
        }
      }
    </data_table.Table>
    if @table.page_count > 1 { <data_table.Footer table={@table}/> }
  </div>
}

fn options(ledger: Ledger, arrival: Day, day: Day) -> List<Option> {
  staying = next_due(ledger, day)?.start
  var found = List<Option>()
  for id, location in ledger.locations {
    moved = transfer(id, arrival).applied_to(ledger) catch _ { continue }
    found.push(Option {
      id,
      name: location.place.name,
      country: location.place.country,
      cycle: location.cycle_on(arrival),
      staying,
      moving: next_due(moved, day)?.start,
    })
  }

  found
}
