// The part of a new break's preview that says who else is away.
import ../../share/ledger { Ledger }
import ../../src/absences { Absence, AlsoAway }

pub view AwayList(away: AlsoAway, ledger: Ledger) {
  live place = ledger.name_of(away.location_id)

  <div class="also-away">
    if away.absences.is_empty() {
      <p>"Nobody else is away from {@place} on those days."</p>
    } else {
      <h3>"Also away from {@place}"</h3>
      <ul>
        for i, absence in away.absences key i {
          (what, dates) = described(absence, ledger)
          <li>"{absence.name}: {what}, " <span class="dates">{dates}</span></li>
        }
      </ul>
    }
  </div>
}

fn described(absence: Absence, ledger: Ledger) -> (Text, Text) {
  match absence.entry {
    :rest(span) => ("break", span.dates())
    :leave(span) => ("leave", span.dates())
    :visit(visit) => ("visit to {ledger.place_of(visit)}", visit.dates())
  }
}
