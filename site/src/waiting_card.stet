// A person's own requests that no officer has decided yet.
import widgets/dialog
import ../../share/forecast { next_break }
import ../../share/ledger { Ledger }
import ../../share/waiting { Judged, WaitingList }
import ../../src/requests
import ./change_summary { ChangeSummary }
import ./today
import ./wording { next_break_text, summary_of }

pub view WaitingCard(waiting: WaitingList) {
  <section class="card stack waiting" aria-label="Waiting for an officer">
    <h2>"Waiting for an officer"</h2>
    <NoDecider/>
    <ul class="list">
      for request in waiting.requests {
        <WaitingRow request={request} ledger={waiting.confirmed}/>
      }
    </ul>
    if not waiting.has_stuck() {
      <p class="muted if-approved">
        "Next break if approved: "
        <strong>{next_break_text(next_break(waiting.hoped_for, today.day))}</strong>
      </p>
    }
  </section>
}

// Goes beside the reader's own waiting requests.
pub view NoDecider() {
  live has_decider = Server.requests.has_decider()

  if @has_decider == false {
    <p class="alert warning">"Nobody can decide your requests yet."</p>
  }
}

view WaitingRow(request: Judged, ledger: Ledger) {
  live summary = summary_of(request.change, ledger)

  <li>
    <ChangeSummary change={request.change} ledger={ledger}/>
    <button
      class="ghost small"
      aria-label="Withdraw {@summary}"
      on.click={
        if await dialog.confirm("Withdraw this request?", detail: @summary, accept: "Withdraw") {
          await Server.requests.withdraw(request.id)
        }
      }
    >
      "Withdraw"
    </button>
    if request.objection is some(why) {
      <p class="alert warning objection">"This can't be approved as it stands. {why}"</p>
    }
  </li>
}
