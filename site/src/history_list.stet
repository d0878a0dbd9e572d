// What officers have decided about a person.
import ../../share/days { day_text }
import ../../share/ledger { Ledger }
import ../../src/records { Decided }
import ./change_summary { ChangeSummary }
import ./today

pub view HistoryList(history: List<Decided>, ledger: Ledger) {
  if history.is_empty() { <p class="empty">"Nothing has been decided yet."</p> }
  <ul class="list history">
    for decided in history {
      <li>
        <ChangeSummary change={decided.change} ledger={ledger}>
          if not decided.note.is_blank() { <small>"Note: " <q>{decided.note}</q></small> }
          <small class="signed">
            "{decided.officer}, {day_text(today.day_of(decided.made))}"
            if not decided.reason.is_empty() { ": " <q>{decided.reason}</q> }
          </small>
        </ChangeSummary>
        match decided.verdict {
          :approved => <span class="badge success">"Approved"</span>
          :declined => <span class="badge danger">"Declined"</span>
          :corrected => <span class="badge warning">"By an officer"</span>
        }
      </li>
    }
  </ul>
}

// The last two weeks' news. An approval shows in the record itself, so it's left out.
pub view RecentDecisions(history: List<Decided>, ledger: Ledger) {
  live recent =
    history.filter(it => it.verdict != :approved and today.day - today.day_of(it.made) < 14)

  if not @recent.is_empty() {
    <section class="card stack recent" aria-label="From the benefits officer">
      <h2>"From the benefits officer"</h2>
      <HistoryList history={@recent} ledger={ledger}/>
    </section>
  }
}
