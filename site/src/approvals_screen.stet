// The officers' queue: every request that's waiting, by person.
import avatar { Avatar }
import calls
import icons { Icon }
import widgets/relative_time { RelativeTime }
import widgets/toasts
import ../../share/ledger { Ledger }
import ../../share/location { Locations }
import ../../share/preview { outcome_of }
import ../../share/sponsors { role_is_owed }
import ../../share/waiting { Waiting }
import ../../src/absences { AlsoAway }
import ../../src/away
import ../../src/decisions { Applicant, Proposal }
import ../../src/locations
import ./away_list { AwayList }
import ./change_summary { ChangeSummary }
import ./consequences { Consequences }
import ./layout { Field, FormButtons, FormDialog, Shell }
import ./today
import ./waiting_card { NoDecider }
import ./wording { summary_of }

view ApprovalsScreen() at "/approvals" in Shell {
  live queue = await Server.decisions.queue()
  live locations = await Server.locations.all()
  live away_lists = Server.away.for_queue()  // It's only advice, so the screen doesn't wait for it.

  <title>"Approvals"</title>
  <header>
    <hgroup>
      <h1>"Approvals"</h1>
      <p>
        "Stays, visits and leave to confirm, and breaks to approve. Whoever has waited longest is first."
      </p>
    </hgroup>
  </header>
  if @queue.is_empty() {
    <div class="empty"><Icon name={icons.check_check}/><p>"Nothing is waiting."</p></div>
  }
  <div class="stack">
    for applicant in @queue {
      <ApplicantCard applicant={applicant} locations={@locations} away_lists={@away_lists}/>
    }
  </div>
}

view ApplicantCard(applicant: Applicant, locations: Locations, away_lists: Map<Text, AlsoAway>?) {
  live ledger = Ledger { record: applicant.record, locations: Frozen.of(locations) }
  live percent = @ledger.balance_on(today.day).percent()

  <section class="card applicant" aria-label={applicant.name}>
    <div class="row">
      <Avatar name={applicant.name}/>
      <hgroup>
        <h2><a href="/roster/{applicant.id}">{applicant.name}</a></h2>
        <p>"{whereabouts_text(@ledger, today.day)} · {@percent}% of a break in hand"</p>
      </hgroup>
    </div>
    // If neither is true, these are the officer's own requests.
    if not applicant.may_decide and not applicant.is_sponsor { <NoDecider/> }
    <ul class="list">
      for request in applicant.waiting {
        <RequestRow
          applicant={applicant}
          request={request}
          ledger={@ledger}
          also_away={away_lists?.get(request.id)}
        />
      }
    </ul>
  </section>
}

fn whereabouts_text(ledger: Ledger, day: Int) -> Text {
  if ledger.record.is_on_leave(day) { return "On leave" }
  if ledger.record.visit_on(day) is some(visit) { return "Visiting {ledger.place_of(visit)}" }
  ledger.record.stay_on(day).map(stay => "In {ledger.place_of(stay)}") else "No current stay"
}

view RequestRow(applicant: Applicant, request: Waiting, ledger: Ledger, also_away: read AlsoAway?) {
  live change = request.change
  live outcome = outcome_of(@change, ledger)
  live decision = calls.deciding_on(Proposal {
    person_id: applicant.id,
    request_id: request.id,
    effect: @outcome.effect(),
  })

  live summary = "{applicant.name}: {summary_of(@change, ledger)}"
  live verb = if @change is :add_break(_) | :cancel_break(_) { "Approve" } else { "Confirm" }
  live is_blocked = @outcome is :refused(_)
  var is_declining = false

  <li class="request">
    <ChangeSummary change={@change} ledger={ledger}>
      if not request.note.is_blank() { <q>{request.note}</q> }
      <small>"Sent " <RelativeTime at={request.sent} is_past={true}/></small>
    </ChangeSummary>
    <div class="outcome">
      <Consequences outcome={@outcome}/>
      if not @is_blocked and also_away is some(list) { <AwayList list={list} ledger={ledger}/> }
      if @is_blocked and applicant.waiting.first()?.id != request.id {
        <small class="muted hint">
          "It may depend on a request above, so decide on that first."
        </small>
      }
    </div>
    if applicant.may_decide {
      <div class="row verdict">
        <button aria-label="Decline {@summary}" on.click={@is_declining = true}>"Decline"</button>
        <button
          class="primary"
          aria-label="{@verb} {@summary}"
          disabled={@is_blocked}
          on.click={
            await Server.decisions.approve(@decision.seen)
            toasts.show("{applicant.name}'s record has been updated.", kind: :success)
          }
        >
          {@verb}
        </button>
      </div>
    } else if applicant.is_sponsor {
      <p class="muted verdict">{role_is_owed}</p>
    } else {
      <p class="muted verdict">"Another officer has to decide on this one."</p>
    }
    if @is_declining {
      <FormDialog title="Decline this request?" on.close={@is_declining = false}>
        <form on.submit={await Server.decisions.decline(applicant.id, request.id, form)}>
          <p>{@summary}</p>
          <Field
            label="Reason"
            name="reason"
            hint="They'll see this."
            autocomplete="off"
            autofocus
          />
          <FormButtons submit="Decline" on.cancel={@is_declining = false}/>
        </form>
      </FormDialog>
    }
  </li>
}
