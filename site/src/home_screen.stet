// A person's own page.
import icons { Icon }
import ../../share/days { full_text }
import ../../share/ledger { Ledger }
import ../../share/waiting { WaitingList }
import ../../src/locations
import ../../src/records
import ./amend_form { AmendForm, Amendment }
import ./break_form { BreakForm }
import ./change_form { Target }
import ./getting_started { GettingStarted }
import ./history_list { RecentDecisions }
import ./layout { Shell }
import ./leave_form { LeaveForm }
import ./outlook { Outlook }
import ./progress_card { ProgressCard }
import ./record_tabs { RecordTabs }
import ./stay_form { NewStayForm }
import ./timeline { TimelineCard }
import ./today
import ./visit_form { VisitForm }
import ./waiting_card { WaitingCard }

type Form = new_stay | new_visit | new_leave | new_break | amend(Amendment)

view Home() at "/" in Shell {
  live file = await Server.records.mine()
  live locations = await Server.locations.all()
  live ledger = Ledger { record: @file.record, locations: Frozen.of(@locations) }
  live waiting = WaitingList(@file.waiting, @ledger)
  live target = Target.request(@waiting)
  live is_new = not @waiting.hoped_for.record.has_whereabouts()
  var open_form: Form? = none

  <header>
    <hgroup><h1>"My next rest break"</h1><p>{full_text(today.day)}</p></hgroup>
  </header>
  <div class="stack dashboard">
    <Outlook ledger={@ledger}>
      if not @is_new {
        <button class="primary" on.click={@open_form = :new_break}>
          <Icon name={icons.sun}/>"Request a break"
        </button>
      }
      <button class.primary={@is_new} on.click={@open_form = :new_stay}>
        <Icon name={icons.map_pin}/>"Report a stay"
      </button>
      <button on.click={@open_form = :new_visit}><Icon name={icons.plane}/>"Report a visit"</button>
      <button on.click={@open_form = :new_leave}>
        <Icon name={icons.calendar_off}/>"Report leave"
      </button>
    </Outlook>
    if @is_new {
      <GettingStarted has_locations={not @locations.is_empty()}/>
    }
    <div class="columns cards">
      if not @waiting.is_empty() { <WaitingCard waiting={@waiting}/> }
      <RecentDecisions history={@file.history} ledger={@ledger}/>
      if not @file.record.is_blank() { <ProgressCard ledger={@ledger}/> }
    </div>
    if not @file.record.is_blank() { <TimelineCard ledger={@ledger}/> }
  </div>
  <RecordTabs ledger={@ledger} history={@file.history} on.amend={@open_form = :amend(value)}/>
  match @open_form {
    some(:new_stay) => <NewStayForm target={@target} on.close={@open_form = none}/>
    some(:new_visit) => <VisitForm target={@target} on.close={@open_form = none}/>
    some(:new_leave) => <LeaveForm target={@target} on.close={@open_form = none}/>
    some(:new_break) => <BreakForm target={@target} on.close={@open_form = none}/>
    some(:amend(amendment)) => <AmendForm
      amendment={amendment}
      target={@target}
      on.close={@open_form = none}
    />
    none => {}
  }
}
