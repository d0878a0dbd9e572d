// The frame that's shared by every form which changes a record.
import calls
import time
import widgets/toasts
import ../../share/change { Change }
import ../../share/days { Day }
import ../../share/ledger { Ledger }
import ../../src/requests
import ./consequences { Consequences }
import ./layout { Field, FormButtons, FormDialog }

// What the fields come to so far.
pub type Entry = ready(Change) | unfinished(field: Text, problem: Text)

// Reads a date field. It fails with the Entry that says what's wrong.
pub fn day_in(field: Str, date: time.Date?) -> Day {
  entered = date else fail Entry.unfinished(field, "Enter a date.")
  Day.of(entered.day_number()) else fail Entry.unfinished(field, "Enter a date from 2000 to 2099.")
}

pub fn last_day_in(date: time.Date?, first: Day) -> Day {
  last = day_in("last", date)
  if last < first {
    fail Entry.unfinished("last", "The last day can't be before the first.")
  }

  last
}

// `children` are the fields.
pub view ChangeForm(title: Str, entry: Entry, ledger: Ledger, on.close, children: view()) {
  live is_blocked = entry is :ready(change) and change.objection(ledger) is not none

  fn send(note: requests.Note) {
    change = match entry {
      :ready(ready) => ready
      :unfinished(field, problem) => fail calls.invalid(problem, field: field)
    }

    _ = await Server.requests.send(change, note)
    toasts.show("Sent to the benefits officer.", kind: :success)
  }

  <FormDialog title={title} on.close={on.close()}>
    <form
      on.submit={
        await send(form)
        on.close()
      }
    >
      children()
      <div aria-live="polite" class="preview">
        if entry is :ready(change) { <Consequences change={change} ledger={ledger}/> }
      </div>
      <Field label="Note for the officer (optional)" name="note" autocomplete="off"/>
      <FormButtons submit="Send" is_disabled={@is_blocked} on.cancel={on.close()}/>
    </form>
  </FormDialog>
}
