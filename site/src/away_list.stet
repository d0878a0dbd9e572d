// The part of a new break's preview that says who else is away.
import ../../share/ledger { Ledger }
import ../../share/record { Span }
import ../../src/absences { Absence, AlsoAway }
import ../../src/account
import ../../src/away

// For a break that the reader is requesting. Staff get nothing, and the server would refuse them.
pub view OwnAwayList(span: Span, ledger: Ledger) {
  live me = Server.account.me()

  if @me?.is_officer == true { <OfficerAwayList span={span} ledger={ledger}/> }
}

view OfficerAwayList(span: Span, ledger: Ledger) {
  live answer = Server.away.for_own_break(span)

  if @answer is some(some(list)) { <AwayList list={list} ledger={ledger}/> }
}

pub view AwayList(list: AlsoAway, ledger: Ledger) {
  live place = ledger.name_of(list.location_id)

  <div class="also-away">
    if list.absences.is_empty() {
      <p>"Nobody else is away from {@place} on those days."</p>
    } else {
      <h3>"Also away from {@place}"</h3>
      <ul>
        for i, absence in list.absences key i {
          (what, dates) = described(absence, ledger)
          <li>"{absence.name}: {what}, " <span class="dates">{dates}</span></li>
        }
      </ul>
    }
  </div>
}

fn described(absence: Absence, ledger: Ledger) -> (Text, Text) {
  match absence.entry {
    :rest(span) => ("break", span.dates())
    :leave(span) => ("leave", span.dates())
    :visit(visit) => ("visit to {ledger.place_of(visit)}", visit.dates())
  }
}
