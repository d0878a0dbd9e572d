// The whole sum, a line at a time, for anyone who wants to check it.
import fields
import extra/data_table
import ../../share/ledger { Ledger }
import ../../share/statement { Line }
import ./today

data StatementRow { dates: Text, activity: Text, days: Int, amount: Text, balance: Text }

StatementRow is fields.Fields

pub view StatementTable(ledger: Ledger) {
  live rows = statement.lines(ledger, today.day).reversed().map(line => row_for(line, ledger))

  // A running balance only makes sense in order of date, so nothing here sorts.
  live columns = [
    data_table.column("dates", "Dates", sortable: false, cell_class: "wrap"),
    data_table.column("activity", "Where", sortable: false, cell_class: "wrap"),
    data_table.column("days", "Days", sortable: false),
    data_table.column("amount", "Earned", sortable: false, numeric: true),
    data_table.column("balance", "In hand", sortable: false, numeric: true),
  ]
  live table = data_table.table(@rows, row => row.dates, @columns)

  <div class="stack statement">
    <p class="muted">
      "Every day up to yesterday, newest first. Amounts are exact fractions of a break."
    </p>
    <data_table.Table
      table={@table}
      label="Statement"
      class="in-pane"
      empty="Nothing has been earned yet."
    />
    if @table.page_count > 1 { <data_table.Footer table={@table}/> }
  </div>
}

fn row_for(line: Line, ledger: Ledger) -> StatementRow {
  days = line.span.length()
  (activity, amount) = match line.activity {
    :at(id, some(cycle)) => ("{ledger.name_of(id)}, {cycle}-day cycle", "+{days}/{cycle}")
    :at(id, none) => ("{ledger.name_of(id)}, no rest breaks", "0")
    :visiting(id, some(cycle)) =>
      ("Visit to {ledger.name_of(id)}, {cycle}-day cycle", "+{days}/{cycle}")
    :visiting(id, none) => ("Visit to {ledger.name_of(id)}, no rest breaks", "0")
    :on_break(_) => ("Rest break", line.amount.fraction())
    :on_leave => ("Leave", "0")
    :between_stays => ("No confirmed stay", "0")
  }

  StatementRow {
    dates: line.span.dates(),
    activity,
    days,
    amount,
    balance: line.balance.fraction(),
  }
}
