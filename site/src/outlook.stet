// The banner that answers the question: when is the next break?
import ../../share/days { Day, day_text, full_text, relative_text }
import ../../share/forecast { NextBreak, next_break }
import ../../share/ledger { Ledger }
import ../../share/record { Span }
import ./today

// `children` are its buttons.
pub view Outlook(ledger: Ledger, children: view()) {
  live words = headline(next_break(ledger, today.day), ledger, today.day)

  <section class="outlook" aria-label="Next break">
    <div>
      <p class="lead-in">{@words.lead_in}</p>
      <p class="answer">{@words.answer}</p>
      <p class="detail">{@words.detail}</p>
      <div class="row">children()</div>
    </div>
    <Dial percent={max(ledger.balance_on(today.day).percent(), 0)}/>
  </section>
  for span in ledger.unearned_breaks().filter(it => it.last >= today.day) key span.first {
    <p class="alert warning">
      "The approved break of {span.dates()} is no longer fully earned by its first day. The shortfall carries forward, unless the break is canceled."
    </p>
  }
}

data Headline { lead_in: Text, answer: Text, detail: Text }

fn headline(next: NextBreak, ledger: Ledger, day: Day) -> Headline {
  match next {
    :under_way(span) => Headline {
      lead_in: "On a rest break until",
      answer: full_text(span.last),
      detail: "Days on a break earn nothing. {what_follows(ledger, span)}",
    }
    :approved(span) => Headline {
      lead_in: "The next break is approved for",
      answer: span.dates(),
      detail: "It starts {relative_text(span.first, day)}. {what_follows(ledger, span)}",
    }
    :earned(since) => Headline {
      lead_in: "The next break is earned, and can start",
      answer: "Today",
      detail: "It's been available since {day_text(since)}. Any extra days count toward the one after.",
    }
    :due(start) => Headline {
      lead_in: "The next break can start on",
      answer: full_text(start),
      detail: "That's {relative_text(start, day)}.",
    }
    :not_in_sight => Headline {
      lead_in: "The next break has",
      answer: "No date yet",
      detail: why_none(ledger, day),
    }
  }
}

fn what_follows(ledger: Ledger, current: Span) -> Text {
  day_after = Day.of(current.last + 1) else return ""
  match next_break(ledger, day_after) {
    :under_way(span) | :approved(span) => "The one after is approved for {span.dates()}."
    :earned(_) => "The one after can start on {day_text(day_after)}."
    :due(start) => "The one after can start on {day_text(start)}."
    :not_in_sight => "The one after has no date yet."
  }
}

fn why_none(ledger: Ledger, day: Day) -> Text {
  if not ledger.record.has_whereabouts() { return "Days start to count once a stay is confirmed." }
  final =
    ledger.record.stays.last() else return "Only visits are confirmed. What they earn is kept."
  if final.last is some(last) {
    return "No stay is confirmed after {day_text(last)}. What's been earned is kept."
  }

  place = ledger.place_of(final)
  if ledger.locations.get(final.location_id)?.settings.last() is some(ending)
      and ending.from > day {
    return "Days in {place} won't earn rest breaks from {day_text(ending.from)}."
  }

  "Days in {place} don't earn rest breaks."
}

view Dial(percent: Int) {
  <div class="dial">
    <svg viewBox="0 0 36 36" aria-hidden="true">
      <circle class="track" cx="18" cy="18" r="16"/>
      if percent > 0 {
        <circle
          class="arc"
          cx="18"
          cy="18"
          r="16"
          pathLength="100"
          stroke-dasharray="{min(percent, 100)} 100"
        />
      }
    </svg>
    <p><strong>"{percent}%"</strong><small>"of a break"</small></p>
  </div>
}
