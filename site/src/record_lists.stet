// A person's confirmed stays, visits and leave, and their approved breaks, newest first.
import icons { Icon }
import widgets/menus
import ../../share/days { days_text }
import ../../share/ledger { Ledger }
import ../../share/record { Span, Stay }
import ./amend_form { Amendment }
import ./colors { place_class }
import ./today

pub view RecordLists(ledger: Ledger, may_amend: Bool, on.amend: Amendment) {
  live unearned = ledger.unearned_breaks()

  <div class="columns entries">
    <section class="stays">
      <h2>"Confirmed stays"</h2>
      if ledger.record.stays.is_empty() { <p class="empty">"No stays are confirmed yet."</p> }
      <ul class="list">
        for stay in ledger.record.stays.reversed() key stay.first {
          <StayRow stay={stay} ledger={ledger} may_amend={may_amend} on.amend={on.amend(value)}/>
        }
      </ul>
    </section>
    <section class="breaks">
      <h2>"Approved breaks"</h2>
      if ledger.record.breaks.is_empty() { <p class="empty">"No breaks are approved yet."</p> }
      <ul class="list">
        for span in ledger.record.breaks.reversed() key span.first {
          <BreakRow
            span={span}
            is_earned={not @unearned.has(span)}
            may_amend={may_amend}
            on.amend={on.amend(value)}
          />
        }
      </ul>
    </section>
  </div>
  <div class="columns entries absences">
    <section class="visits">
      <h2>"Confirmed visits"</h2>
      if ledger.record.visits.is_empty() { <p class="empty">"No visits are confirmed yet."</p> }
      <ul class="list">
        for visit in ledger.record.visits.reversed() key visit.first {
          <VisitRow visit={visit} ledger={ledger} may_amend={may_amend} on.amend={on.amend(value)}/>
        }
      </ul>
    </section>
    <section class="spells">
      <h2>"Confirmed leave"</h2>
      if ledger.record.leave.is_empty() { <p class="empty">"No leave is confirmed yet."</p> }
      <ul class="list">
        for spell in ledger.record.leave.reversed() key spell.first {
          <LeaveRow spell={spell} may_amend={may_amend} on.amend={on.amend(value)}/>
        }
      </ul>
    </section>
  </div>
}

view StayRow(stay: Stay, ledger: Ledger, may_amend: Bool, on.amend: Amendment) {
  <li>
    <span class="swatch {place_class(ledger, stay.location_id)}"></span>
    <div><span>{ledger.place_of(stay)}</span><small>{stay.dates()}</small></div>
    <When first={stay.first} end={stay.end()}/>
    if may_amend {
      <RowMenu about="the stay of {stay.dates()}">
        <menus.MenuItem on.click={on.amend(:correct_stay(stay))}>
          "Correct or end it"
        </menus.MenuItem>
        <menus.MenuItem on.click={on.amend(:undo(:remove_stay(stay)))}>"Remove it"</menus.MenuItem>
      </RowMenu>
    }
  </li>
}

view VisitRow(visit: Stay, ledger: Ledger, may_amend: Bool, on.amend: Amendment) {
  <li>
    <span class="swatch {place_class(ledger, visit.location_id)}"></span>
    <div><span>{ledger.place_of(visit)}</span><small>{visit.dates()}</small></div>
    <When first={visit.first} end={visit.end()}/>
    if may_amend {
      <RowMenu about="the visit of {visit.dates()}">
        <menus.MenuItem on.click={on.amend(:correct_visit(visit))}>"Correct it"</menus.MenuItem>
        <menus.MenuItem on.click={on.amend(:undo(:remove_visit(visit)))}>
          "Remove it"
        </menus.MenuItem>
      </RowMenu>
    }
  </li>
}

view LeaveRow(spell: Span, may_amend: Bool, on.amend: Amendment) {
  <li>
    <span class="swatch on-leave"></span>
    <div><span>{spell.dates()}</span><small>{days_text(spell.length())}</small></div>
    <When first={spell.first} end={spell.last + 1}/>
    if may_amend {
      <RowMenu about="the leave of {spell.dates()}">
        <menus.MenuItem on.click={on.amend(:correct_leave(spell))}>"Correct it"</menus.MenuItem>
        <menus.MenuItem on.click={on.amend(:undo(:remove_leave(spell)))}>
          "Remove it"
        </menus.MenuItem>
      </RowMenu>
    }
  </li>
}

view BreakRow(span: Span, is_earned: Bool, may_amend: Bool, on.amend: Amendment) {
  <li>
    <span class="swatch rest"></span>
    <div><span>{span.dates()}</span><small>{days_text(span.length())}</small></div>
    <span class="marks">
      if not is_earned { <span class="badge warning">"Not fully earned"</span> }
      <When first={span.first} end={span.last + 1}/>
    </span>
    if may_amend {
      <RowMenu about="the break of {span.dates()}">
        <menus.MenuItem on.click={on.amend(:undo(:cancel_break(span)))}>"Cancel it"</menus.MenuItem>
      </RowMenu>
    }
  </li>
}

view When(first: Int, end: Int) {
  if today.day < first {
    <span class="badge">"Ahead"</span>
  } else if today.day < end {
    <span class="badge success">"Now"</span>
  }
}

view RowMenu(about: Str, children: view()) {
  <menus.Menu aria-label="Change {about}" class="ghost icon small">
    view label() { <Icon name={icons.ellipsis}/> }
    children()
  </menus.Menu>
}
