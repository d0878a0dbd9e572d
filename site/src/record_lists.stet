// A person's confirmed stays, visits and leave, and their approved breaks, newest first.
import icons { Icon }
import widgets/menus
import ../../share/days { days_text }
import ../../share/ledger { Ledger }
import ../../share/record { Span, Stay }
import ./amend_form { Amendment }
import ./colors { place_class }
import ./today

pub view RecordLists(ledger: Ledger, may_amend: Bool, on.amend: Amendment) {
  <div class="columns entries">
    for list in [stay_list(ledger), break_list(ledger)] {
      <ListSection list={list} may_amend={may_amend} on.amend={on.amend(value)}/>
    }
  </div>
  <div class="columns entries absences">
    for list in [visit_list(ledger), leave_list(ledger)] {
      <ListSection list={list} may_amend={may_amend} on.amend={on.amend(value)}/>
    }
  </div>
}

// ## What each list says

// The rows are oldest first, as in the record.
data EntryList { key class: Literal, heading: Text, if_empty: Text, rows: List<Row> }

// `end` is the day after the entry's last. `name` is what its menu's label calls it.
data Row {
  key first: Int,
  end: Int,
  color: Literal,
  title: Text,
  detail: Text,
  name: Text,
  amendments: List<Amendment>,
  is_unearned: Bool = false,
}

fn stay_list(ledger: Ledger) -> EntryList {
  EntryList {
    class: "stays",
    heading: "Confirmed stays",
    if_empty: "No stays are confirmed yet.",
    rows: ledger.record.stays.map(stay => place_row("stay", stay, ledger, [
      :correct_stay(stay),
      :undo(:remove_stay(stay)),
    ])),
  }
}

fn visit_list(ledger: Ledger) -> EntryList {
  EntryList {
    class: "visits",
    heading: "Confirmed visits",
    if_empty: "No visits are confirmed yet.",
    rows: ledger.record.visits.map(visit => place_row("visit", visit, ledger, [
      :correct_visit(visit),
      :undo(:remove_visit(visit)),
    ])),
  }
}

fn leave_list(ledger: Ledger) -> EntryList {
  EntryList {
    class: "spells",
    heading: "Confirmed leave",
    if_empty: "No leave is confirmed yet.",
    rows: ledger.record.leave.map(spell => days_row("leave", spell, "on-leave", [
      :correct_leave(spell),
      :undo(:remove_leave(spell)),
    ])),
  }
}

fn break_list(ledger: Ledger) -> EntryList {
  unearned = ledger.unearned_breaks()
  EntryList {
    class: "breaks",
    heading: "Approved breaks",
    if_empty: "No breaks are approved yet.",
    rows: ledger.record.breaks.map(span => Row {
      ..days_row("break", span, "rest", [:undo(:cancel_break(span))]),
      is_unearned: unearned.has(span),
    }),
  }
}

fn place_row(noun: Str, stay: Stay, ledger: Ledger, take amendments: List<Amendment>) -> Row {
  dates = stay.dates()
  Row {
    first: stay.first,
    end: stay.end(),
    color: place_class(ledger, stay.location_id),
    title: ledger.place_of(stay),
    detail: dates,
    name: "the {noun} of {dates}",
    amendments,
  }
}

fn days_row(noun: Str, span: Span, color: Literal, take amendments: List<Amendment>) -> Row {
  dates = span.dates()
  Row {
    first: span.first,
    end: span.last + 1,
    color,
    title: dates,
    detail: days_text(span.length()),
    name: "the {noun} of {dates}",
    amendments,
  }
}

fn label_of(amendment: Amendment) -> Str {
  match amendment {
    :correct_stay(_) => "Correct or end it"
    :correct_visit(_) | :correct_leave(_) => "Correct it"
    :undo(:cancel_break(_)) => "Cancel it"
    :undo(_) => "Remove it"
  }
}

// ## How they're drawn

view ListSection(list: EntryList, may_amend: Bool, on.amend: Amendment) {
  <section class={list.class}>
    <h2>{list.heading}</h2>
    if list.rows.is_empty() { <p class="empty">{list.if_empty}</p> }
    <ul class="list">
      for row in list.rows.reversed() {
        <EntryRow row={row} may_amend={may_amend} on.amend={on.amend(value)}/>
      }
    </ul>
  </section>
}

view EntryRow(row: Row, may_amend: Bool, on.amend: Amendment) {
  <li>
    <span class="swatch {row.color}"></span>
    <div><span>{row.title}</span><small>{row.detail}</small></div>
    if row.is_unearned or today.day < row.end { <Marks row={row}/> }
    if may_amend {
      <menus.Menu aria-label="Change {row.name}" class="ghost icon small">
        view label() { <Icon name={icons.ellipsis}/> }
        for i, amendment in row.amendments key i {
          <menus.MenuItem on.click={on.amend(amendment)}>{label_of(amendment)}</menus.MenuItem>
        }
      </menus.Menu>
    }
  </li>
}

view Marks(row: Row) {
  <span class="marks">
    if row.is_unearned { <span class="badge warning">"Not fully earned"</span> }
    if today.day < row.first {
      <span class="badge">"Ahead"</span>
    } else if today.day < row.end {
      <span class="badge success">"Now"</span>
    }
  </span>
}
