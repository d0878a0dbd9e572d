// One transfer, side by side with staying put.
import ../../share/change { Change }
import ../../share/days { Day, day_text }
import ../../share/ledger { Ledger }
import ../../share/preview { Preview, outcome_of }
import ../../share/transfer { Shift, shifts }
import ./timeline { Legend, Timeline }
import ./today

const ordinals: [Str] = ["Next break", "The one after", "The third"]

// `children` are its buttons.
pub view Comparison(ledger: Ledger, change: Change, children: view()) {
  live outcome = outcome_of(change, ledger)

  match @outcome {
    :allowed(preview) => <SideBySide staying={ledger} preview={preview}>children()</SideBySide>
    :refused(why) => <p class="alert warning">{why}</p>
  }
}

// Each preview has a new copy of `staying`, and using that would draw its timeline again each time.
view SideBySide(staying: Ledger, preview: Preview, children: view()) {
  <section id="comparison" tabindex="-1" class="card stack" aria-label="What the move would do">
    <div class="row"><h2>"What the move would do"</h2><div class="end">children()</div></div>
    for span in preview.effect.unearned key span.first {
      <p class="alert warning">
        "Your approved break of {span.dates()} would no longer be fully earned."
      </p>
    }
    if staying.record.breaks.any(span => span.last >= today.day) {
      <p class="muted">
        "Approved breaks keep their dates, so these are the ones that aren't booked yet."
      </p>
    }
    <dl class="shifts">
      for i, shift in shifts(staying, preview.after, today.day, ordinals.size) key i {
        <div>
          <dt>{ordinals[i]}</dt>
          <dd class="when">{start_text(shift.moving)}</dd>
          <dd class="row">
            <ShiftBadge shift={shift}/>
            if shift.staying != shift.moving and shift.staying is some(was) {
              <small class="muted was">"was {day_text(was)}"</small>
            }
          </dd>
        </div>
      }
    </dl>
    <div class="staying"><h3>"If you stay"</h3><Timeline ledger={staying} days_back={40}/></div>
    <div class="moving">
      <h3>"If you move"</h3><Timeline ledger={preview.after} days_back={40}/>
    </div>
    <Legend record={staying.record}/>
  </section>
}

pub fn start_text(start: Day?) -> Text { start.map(day => day_text(day)) else "No date" }

pub view ShiftBadge(shift: Shift) {
  <span class="badge shift" class.success={shift.is_better()} class.warning={shift.is_worse()}>
    {shift.text()}
  </span>
}
