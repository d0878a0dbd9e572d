// Trying out a transfer. Nothing is sent until the person reports it.
import time
import ../../share/days { Day, date_of, day_text, latest_day }
import ../../share/ledger { Ledger }
import ../../share/transfer { transfer }
import ../../share/waiting { WaitingList }
import ../../src/locations
import ../../src/records
import ./entry_fields { LocationField }
import ./layout { Field, Shell }
import ./plan_options { Options }
import ./plan_result { Comparison }
import ./stay_form { NewStayForm }
import ./today

view PlanScreen() at "/plan" in Shell {
  live file = await Server.records.mine()
  live locations = await Server.locations.all()
  live ledger = Ledger { record: @file.record, locations: Frozen.of(@locations) }
  var location_id = ""
  var date: time.Date? = date_of(min(today.day + 7, latest_day))
  var is_reporting = false

  live arrival = Day.of(@date?.day_number() else 0)

  // The table may be a long way below the result.
  fn choose(id: Str) {
    @location_id = id
    Window.focus("comparison")
  }

  <title>"Plan a transfer"</title>
  <header>
    <hgroup>
      <h1>"Plan a transfer"</h1>
      <p>"See how a move would shift your breaks. Nobody sees a plan unless you report it."</p>
    </hgroup>
  </header>
  <div class="stack dashboard">
    <div class="card field-pair">
      <LocationField label="Moving to" locations={@locations} location_id={edit @location_id}/>
      <Field label="Arriving on" type="date" value={edit @date}/>
    </div>
    if not @file.waiting.is_empty() {
      <p class="muted">
        "This goes by your confirmed record, and leaves out the requests that are waiting."
      </p>
    }
    if @arrival is some(day) {
      <CutShort ledger={@ledger} arrival={day}/>
      if not @location_id.is_empty() {
        <Comparison ledger={@ledger} change={transfer(@location_id, day)}>
          <button class="primary" on.click={@is_reporting = true}>"Report this transfer"</button>
        </Comparison>
      }
      <Options ledger={@ledger} arrival={day} on.choose={choose(value)}/>
    } else {
      <p class="empty">"Enter the day that you'd arrive."</p>
    }
  </div>
  if @is_reporting {
    <NewStayForm
      target={:request(WaitingList(@file.waiting, @ledger))}
      planned_location={@location_id}
      planned_arrival={@date}
      on.close={@is_reporting = false}
    />
  }
}

// A move only lasts until the next confirmed stay. One on the very day of arrival refuses it.
view CutShort(ledger: Ledger, arrival: Day) {
  if ledger.record.stays.first_where(stay => stay.first >= arrival) is some(next)
      and next.first > arrival {
    <p class="alert warning cut-short">
      "These dates assume that the move ends on {day_text(next.first - 1)}, since you have a stay confirmed in {ledger.place_of(next)} from the next day. To stay longer, ask to remove your later stays."
    </p>
  }
}
