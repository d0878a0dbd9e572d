// One person's file, as an officer sees it.
import icons { Icon }
import ../../share/ledger { Ledger }
import ../../share/sponsors { role_is_owed }
import ../../src/locations
import ../../src/records
import ./amend_form { AmendForm, Amendment }
import ./layout { Shell }
import ./outlook { Outlook }
import ./progress_card { ProgressCard }
import ./record_tabs { RecordTabs }
import ./timeline { TimelineCard }

view PersonScreen(id: Text) at "/roster/{id}" in Shell {
  live file = await Server.records.of(id)
  live locations = await Server.locations.all()
  live ledger = Ledger { record: @file.record, locations: Frozen.of(@locations) }
  var amending: Amendment? = none

  <title>{@file.name}</title>
  <header>
    <hgroup><h1>{@file.name}</h1><p>"Stays, breaks and what they've earned"</p></hgroup>
    <a class="button ghost" href="/roster"><Icon name={icons.arrow_left}/>"Back to the roster"</a>
  </header>
  <div class="stack dashboard">
    <Outlook ledger={@ledger}></Outlook>
    if @file.is_sponsor { <p class="alert">{role_is_owed}</p> }
    if not @file.waiting.is_empty() {
      <p class="alert">
        <a href="/approvals">
          "{@file.waiting.size.with_noun("request is", "requests are")} waiting"
        </a>
      </p>
    }
    if not @file.record.is_blank() {
      <TimelineCard ledger={@ledger}/>
      <ProgressCard ledger={@ledger}/>
    }
  </div>
  <RecordTabs
    ledger={@ledger}
    history={@file.history}
    may_amend={@file.may_correct}
    on.amend={@amending = value}
  />
  if @amending is some(amendment) {
    <AmendForm amendment={amendment} target={:correction(id, @ledger)} on.close={@amending = none}/>
  }
}
