// What the balance is made of: what was left over from the last break, and each place since.
import ../../share/credit { Credit }
import ../../share/days { days_text }
import ../../share/ledger { Ledger }
import ../../share/statement
import ./colors { place_class }
import ./today

// A place's `fraction` is its days over its cycle, which is easier to check than its lowest terms.
data Part { color: Literal, title: Text, detail: Text, amount: Credit, fraction: Text }

pub view ProgressCard(ledger: Ledger) {
  live parts = parts_of(ledger, statement.progress(ledger, today.day))
  live balance = ledger.balance_on(today.day)

  <section class="card stack" aria-label="Earned so far">
    <h2>"Earned so far"</h2>
    <div class="meter" aria-hidden="true">
      for i, width in widths(@parts) key i {
        <span class={@parts[i].color} style.width="{width.round_to(1)}%"></span>
      }
    </div>
    <ul class="list parts">
      for i, part in @parts key i {
        <li>
          <span class="swatch {part.color}"></span>
          <div><span>{part.title}</span><small>{part.detail}</small></div>
          <span class="number">{part.fraction}</span>
        </li>
      }
      <li class="total">
        <div><span>"In hand today"</span><small>"{@balance.percent()}% of a break"</small></div>
        <strong class="number">{@balance.fraction()}</strong>
      </li>
    </ul>
  </section>
}

fn parts_of(ledger: Ledger, progress: statement.Progress) -> List<Part> {
  var parts = progress.shares.map(share => Part {
    color: place_class(ledger, share.location_id),
    title: ledger.name_of(share.location_id),
    detail: "{days_text(share.days)} on a {share.cycle}-day cycle",
    amount: share.amount(),
    fraction: "{share.days}/{share.cycle}",
  })

  if progress.carried is some(amount) and not amount.is_zero() {
    detail = if amount.is_negative() {
      "Owed from the last break"
    } else {
      "Left over from the last break"
    }

    parts.insert(0, Part {
      color: "carried",
      title: "Carried forward",
      detail,
      amount,
      fraction: amount.fraction(),
    })
  }

  parts
}

// Each part's share of the bar, in percent. What's owed is paid off before any of the bar fills.
fn widths(parts: [Part]) -> List<F64> {
  full = max(parts.sum(part => part.amount.to_float()), 1.0)
  var found = List<F64>(), reached = 0.0
  for part in parts {
    before = max(reached, 0.0)
    reached += part.amount.to_float()
    found.push((max(reached, 0.0) - before) * 100.0 / full)
  }

  found
}
