// Putting right an entry that's already in the record.
import ../../share/change { Change }
import ../../share/record { Span, Stay }
import ./change_form { ChangeForm, Target }
import ./leave_form { LeaveForm }
import ./stay_form { StayCorrectionForm }
import ./visit_form { VisitForm }
import ./wording { dates_of, title_of }

pub type Amendment = correct_stay(Stay) | correct_visit(Stay) | correct_leave(Span) | undo(Change)

pub view AmendForm(amendment: Amendment, target: Target, on.close) {
  match amendment {
    :correct_stay(stay) => <StayCorrectionForm was={stay} target={target} on.close={on.close()}/>
    :correct_visit(visit) => <VisitForm was={visit} target={target} on.close={on.close()}/>
    :correct_leave(spell) => <LeaveForm was={spell} target={target} on.close={on.close()}/>
    :undo(change) => <Undoing change={change} target={target} on.close={on.close()}/>
  }
}

view Undoing(change: Change, target: Target, on.close) {
  <ChangeForm
    title={title_of(change, target.ledger())}
    input={:ready(change)}
    target={target}
    on.close={on.close()}
  >
    <p>{dates_of(change, target.ledger())}</p>
  </ChangeForm>
}
