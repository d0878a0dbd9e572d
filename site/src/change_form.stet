// The frame that's shared by every form which changes a record.
import calls
import widgets/toasts
import ../../share/change { Change }
import ../../share/effect { Effect }
import ../../share/ledger { Ledger }
import ../../share/preview { Outcome, outcome_of }
import ../../share/waiting { WaitingList }
import ../../src/decisions
import ../../src/requests
import ./away_list { OwnAwayList }
import ./consequences { Consequences }
import ./form_input { FormInput }
import ./layout { Field, FormButtons, FormDialog }

// Whose record a form changes. A person asks for a change to their own, and an officer makes one to
// someone else's.
pub type Target = request(WaitingList) | correction(person_id: Text, confirmed: Ledger)

// What the form's change would apply to.
pub fn Target.ledger(self) -> read Ledger {
  match self {
    :request(waiting) => waiting.hoped_for
    :correction(_, confirmed) => confirmed
  }
}

// A request is refused in the server's words, which say if it's a waiting one that's in the way.
fn Target.outcome(self, change: Change) -> Outcome {
  if self is :request(waiting) and waiting.objection_to_asking(change) is some(why) {
    return :refused(why)
  }

  outcome_of(change, @ledger())
}

// `children` are the fields.
pub view ChangeForm(title: Str, input: FormInput, target: Target, on.close, children: view()) {
  live outcome = if input is :ready(change) { some(target.outcome(change)) } else { none }
  live is_request = target is :request(_)

  <FormDialog title={title} on.close={on.close()}>
    <form
      on.submit={
        // allow(unchecked-edit): `form` only gives the note, which starts blank.
        await send(input, target, form)
        on.close()
      }
    >
      children()
      if @outcome is some(outcome) {
        <div aria-live="polite">
          <Consequences outcome={outcome}/>
          if outcome is :allowed(preview) and preview.change is :add_break(span) {
            <OwnAwayList span={span} ledger={target.ledger()}/>
          }
          if target is :request(waiting) and not waiting.is_empty() {
            <small class="muted hint">{assumption(waiting)}</small>
          }
        </div>
      }
      <Field
        label={
          if @is_request { "Note for the officer (optional)" } else { "Reason, which they'll see" }
        }
        name="note"
        required={not @is_request}
        autocomplete="off"
      />
      <FormButtons
        submit={if @is_request { "Send" } else { "Change the record" }}
        is_disabled={@outcome is some(:refused(_))}
        on.cancel={on.close()}
      />
    </form>
  </FormDialog>
}

fn assumption(waiting: WaitingList) -> Text {
  if waiting.has_stuck() {
    "This leaves out waiting requests that can't be approved, and assumes that the rest are."
  } else {
    "This assumes that your waiting requests are approved."
  }
}

fn send(input: FormInput, target: Target, note: requests.Note) {
  change = match input {
    :ready(ready) => ready
    :unfinished(problem) => fail calls.invalid(problem.message, field: problem.field)
  }

  match target {
    :request(_) => {
      _ = await Server.requests.send(change, note)
      toasts.show("Sent to the benefits officer.", kind: :success)
    }
    :correction(person_id, confirmed) => {
      reason = decisions.Reason.of(note) else fail calls.invalid("Give a reason.", field: "note")

      // allow(unchecked-edit): the effect follows the fields as the officer types.
      seen = calls.Seen.of(Effect(change, confirmed))
      await Server.decisions.correct(person_id, change, seen, reason)
      toasts.show("The record has been changed.", kind: :success)
    }
  }
}
