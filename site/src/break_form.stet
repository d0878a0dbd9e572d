// Requesting a break.
import time
import ../../share/days { date_of }
import ../../share/forecast { next_due, usual_break, usual_span }
import ../../share/ledger { Ledger }
import ../../share/record { Span }
import ./change_form { ChangeForm, Target }
import ./entry_fields { DayFields }
import ./form_input { FormInput, input_of, span_in }
import ./today

pub view BreakForm(target: Target, on.close) {
  var first: time.Date? = date_of(suggestion(target.ledger()).first)
  var last: time.Date? = date_of(suggestion(target.ledger()).last)
  var length = usual_break

  // Moving the first day moves the whole break.
  fn move_break() {
    if @first is some(start) { @last = start.plus_days(@length - 1) }
  }

  fn note_length() {
    if new_break(@first, @last) is :ready(:add_break(span)) { @length = span.length() }
  }

  <ChangeForm
    title="Request a break"
    input={new_break(@first, @last)}
    target={target}
    on.close={on.close()}
  >
    <DayFields
      first={edit @first}
      last={edit @last}
      on.first_change={move_break()}
      on.last_change={note_length()}
    />
  </ChangeForm>
}

fn suggestion(ledger: Ledger) -> Span {
  usual_span(next_due(ledger, today.day)?.start else today.day)
}

fn new_break(first: time.Date?, last: time.Date?) -> FormInput {
  input_of(() => :add_break(span_in(first, last)))
}
