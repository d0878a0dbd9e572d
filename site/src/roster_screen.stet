// The officers' view of everyone, with the soonest break first.
import avatar { Avatar }
import fields
import extra/data_table { DataTable, FilterOption }
import ../../share/days { Day, day_text }
import ../../share/forecast { NextBreak }
import ../../src/people
import ../../src/roster { Standing }
import ./layout { Shell }
import ./today

table Status | label: Str           | tone: Literal {
  resting    | "On a break"         | "success"
  earned     | "Earned, not booked" | "warning"
  booked     | "Booked"             | "primary"
  earning    | "Earning"            | "muted"
  idle       | "No break in sight"  | "muted"
}

// `day` is what the row sorts by, and `dates` is what it shows.
data RosterRow {
  id: Text,
  name: Text,
  place: Text,
  is_visiting: Bool,
  is_on_leave: Bool,
  percent: Int,
  status: Status,
  day: Day?,
  dates: Text,
}

RosterRow is fields.Fields

fn RosterRow.new(person: Standing) -> RosterRow {
  Standing { id, name, place, is_visiting, is_on_leave, percent, next } = person
  (status, day, dates) = outline(next, percent)
  RosterRow { id, name, place, is_visiting, is_on_leave, percent, status, day, dates }
}

fn outline(next: NextBreak, percent: Int) -> (Status, Day?, Text) {
  match next {
    :under_way(span) => (:resting, span.first, span.dates())
    :approved(span) => (:booked, span.first, span.dates())
    :earned(since) => (:earned, since, "Since {day_text(since)}")
    // It's earned, but something such as leave is in the way of starting it today.
    :due(start) if percent >= 100 => (:earned, start, day_text(start))
    :due(start) => (:earning, start, day_text(start))
    :not_in_sight => (:idle, none, "")
  }
}

view RosterScreen() at "/roster" in Shell {
  live accounts = await Server.people.list()
  live everyone = Server.roster.all(today.day)
  live leavers = Set.of(@accounts.filter(it => it.is_disabled).map(it => it.id))
  live rows =
    @everyone.map(all => all.filter(it => not @leavers.has(it.id)).map(it => RosterRow(it)))
  live columns = [
    data_table.column("name", "Name", cell_class: "wrap"),
    data_table.column("place", "Location", filter: true, cell_class: "wrap"),
    data_table.column("status", "Status", options: status_options()),
    data_table.column("day", "Next break", cell_class: "wrap", searchable: false),
    data_table.column("percent", "In hand", searchable: false),
  ]
  live table = data_table.table(@rows, row => row.id, @columns, default_sort: "day")

  <title>"Roster"</title>
  <header>
    <hgroup><h1>"Roster"</h1><p>"Where everyone is, and whose break is next."</p></hgroup>
  </header>
  if @rows is some(rows) { <Totals rows={rows}/> }
  <DataTable table={@table} label="Roster" class="in-pane">
    view cell(row, field) {
      match field {
        "name" => <a class="row-link person" href="/roster/{row.id}">
          <Avatar name={row.name}/><span>{row.name}</span>
        </a>
        "status" => <span class="badge {row.status.tone}">{row.status.label}</span>
        "day" => "{row.dates}"
        "percent" => <InHand percent={row.percent}/>
        else => <Whereabouts row={row}/>
      }
    }
  </DataTable>
}

fn status_options() -> List<FilterOption> {
  Status.all.map(status => FilterOption { value: status.name, label: status.label })
}

view Totals(rows: List<RosterRow>) {
  live soon = rows.count(row => row.status is :earning and (row.day else 0) <= today.day + 14)

  <dl class="stats">
    for status in [Status.resting, :earned, :booked] key status {
      <div><dt>{status.label}</dt><dd>"{rows.count(row => row.status == status)}"</dd></div>
    }
    <div><dt>"Due within 14 days"</dt><dd>"{@soon}"</dd></div>
  </dl>
}

view Whereabouts(row: RosterRow) {
  <span>
    {row.place}
    if row.is_visiting { " " <span class="badge">"Visiting"</span> }
    if row.is_on_leave { " " <span class="badge">"On leave"</span> }
  </span>
}

view InHand(percent: Int) {
  <span class="in-hand">
    <span class="meter {if percent >= 100 { "rest" } else { "place-1" }}">
      <span style.width="{percent.clamp(0, 100)}%"></span>
    </span>
    "{percent}%"
  </span>
}
