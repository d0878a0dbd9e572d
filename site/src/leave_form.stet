// Reporting leave, or correcting it.
import time
import ../../share/change { Change }
import ../../share/days { date_of }
import ../../share/record { Span }
import ./change_form { ChangeForm, Target }
import ./entry_fields { DayFields }
import ./form_input { input_of, span_in }

// `was` is the confirmed leave, if that's being corrected.
pub view LeaveForm(target: Target, was: Span? = none, on.close) {
  var first: time.Date? = was.map(spell => date_of(spell.first))
  var last: time.Date? = was.map(spell => date_of(spell.last))

  <ChangeForm
    title={if was is none { "Report leave" } else { "Correct the leave" }}
    input={input_of(() => leave_change(was, span_in(@first, @last)))}
    target={target}
    on.close={on.close()}
  >
    <p class="muted">"Days of leave earn nothing, and don't use up a rest break."</p>
    <DayFields first={edit @first} last={edit @last}/>
  </ChangeForm>
}

fn leave_change(was: Span?, now: Span) -> Change {
  if was is some(confirmed) { :correct_leave(confirmed, now) } else { :add_leave(now) }
}
