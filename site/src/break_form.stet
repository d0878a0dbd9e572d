// Requesting a break.
import time
import ../../share/days { date_of }
import ../../share/forecast { next_due, usual_span }
import ../../share/ledger { Ledger }
import ../../share/record { Span }
import ./change_form { ChangeForm, Entry, Target, day_in, last_day_in }
import ./layout { Field }
import ./today

pub view BreakForm(target: Target, on.close) {
  var first: time.Date? = date_of(suggestion(target.ledger).first)
  var last: time.Date? = date_of(suggestion(target.ledger).last)

  <ChangeForm
    title="Request a break"
    entry={new_break(@first, @last)}
    target={target}
    on.close={on.close()}
  >
    <div class="field-pair">
      <Field label="First day" name="first" type="date" value={edit @first}/>
      <Field label="Last day" name="last" type="date" value={edit @last}/>
    </div>
  </ChangeForm>
}

fn suggestion(ledger: Ledger) -> Span {
  usual_span(next_due(ledger, today.day)?.start else today.day)
}

fn new_break(first: time.Date?, last: time.Date?) -> Entry {
  {
    first_day = day_in("first", first)
    Entry.ready(:add_break(Span { first: first_day, last: last_day_in(last, first_day) }))
  } catch entry {
    entry
  }
}
