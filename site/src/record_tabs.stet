// The detail of a person's file.
import widgets/tabs
import ../../share/ledger { Ledger }
import ../../src/records { Decided }
import ./amend_form { Amendment }
import ./history_list { HistoryList }
import ./record_lists { RecordLists }
import ./statement_table { StatementTable }

table Section | label: Str {
  record      | "Record"
  statement   | "Statement"
  history     | "History"
}

pub view RecordTabs(
  ledger: Ledger,
  history: List<Decided>,
  may_amend: Bool = true,
  on.amend: Amendment,
) {
  var shown = Section.record

  <div class="stack">
    <tabs.Tabs
      id="file"
      aria-label="Details"
      items={Section.all}
      selected={@shown}
      on.select={@shown = value}
    >
      view label(section) { {section.label} }
    </tabs.Tabs>
    <tabs.Panel id="file">
      match @shown {
        :record => <RecordLists ledger={ledger} may_amend={may_amend} on.amend={on.amend(value)}/>
        :statement => <StatementTable ledger={ledger}/>
        :history => <HistoryList history={history} ledger={ledger}/>
      }
    </tabs.Panel>
  </div>
}
