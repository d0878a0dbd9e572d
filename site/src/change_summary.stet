// A change's icon, title and dates, as a row of a list shows them.
import icons { Icon }
import ../../share/change { Change }
import ../../share/ledger { Ledger }
import ./wording { dates_of, icon_of, title_of }

// `children` are further lines under the dates.
pub view ChangeSummary(change: Change, ledger: Ledger, children: view()) {
  <span class="change-icon"><Icon name={icon_of(change)}/></span>
  <div class="change">
    <strong>{title_of(change, ledger)}</strong>
    <small class="dates">{dates_of(change, ledger)}</small>
    children()
  </div>
}
