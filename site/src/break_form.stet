// Requesting a break.
import time
import ../../share/days { date_of }
import ../../share/forecast { next_due, usual_break, usual_span }
import ../../share/ledger { Ledger }
import ../../share/record { Span }
import ./change_form { ChangeForm, Entry, Target, span_in }
import ./layout { Field }
import ./today

pub view BreakForm(target: Target, on.close) {
  var first: time.Date? = date_of(suggestion(target.ledger()).first)
  var last: time.Date? = date_of(suggestion(target.ledger()).last)
  var length = usual_break

  // Moving the first day moves the whole break.
  fn move_break() {
    if @first is some(start) { @last = start.plus_days(@length - 1) }
  }

  fn note_length() {
    if new_break(@first, @last) is :ready(:add_break(span)) { @length = span.length() }
  }

  <ChangeForm
    title="Request a break"
    entry={new_break(@first, @last)}
    target={target}
    on.close={on.close()}
  >
    <div class="field-pair">
      <Field
        label="First day"
        name="first"
        type="date"
        value={edit @first}
        on.change={move_break()}
      />
      <Field label="Last day" name="last" type="date" value={edit @last} on.change={note_length()}/>
    </div>
  </ChangeForm>
}

fn suggestion(ledger: Ledger) -> Span {
  usual_span(next_due(ledger, today.day)?.start else today.day)
}

fn new_break(first: time.Date?, last: time.Date?) -> Entry {
  :ready(:add_break(span_in(first, last) catch entry { return entry }))
}
