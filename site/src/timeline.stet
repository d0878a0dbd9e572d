// A strip of 200 days around today, with a row for a person's stays, one for any visits, and one
// for their days off.
import ../../share/days { date_of, month_text }
import ../../share/forecast { expected_breaks }
import ../../share/ledger { Ledger }
import ../../share/record { Record, Span }
import ./colors { place_class }
import ./today
import ./wording { stay_text }

const days_shown = 200
const most_expected = 8

pub view TimelineCard(ledger: Ledger) {
  <section class="card stack" aria-label="The months ahead">
    <h2>"The months ahead"</h2>
    <Timeline ledger={ledger}/>
    <Legend record={ledger.record}/>
  </section>
}

// `days_back` is how much of the strip is in the past.
pub view Timeline(ledger: Ledger, days_back: Int = 60) {
  live start = today.day - days_back

  // A month that begins at the very end has no room for its name, and on a phone it needs more
  // days.
  live months =
    List.filled_by(days_shown - 15, i => @start + i).filter(day => date_of(day).day == 1)

  <div class="timeline">
    <div class="lane" class.with-visits={not ledger.record.visits.is_empty()}>
      for stay in ledger.record.stays key stay.first {
        <Bar
          start={@start}
          first={stay.first}
          end={stay.end()}
          class="stay {place_class(ledger, stay.location_id)}"
          about={stay_text(stay, ledger)}
        >
          {ledger.place_of(stay)}
        </Bar>
      }
      for visit in ledger.record.visits key visit.first {
        <Bar
          start={@start}
          first={visit.first}
          end={visit.end()}
          class="visit {place_class(ledger, visit.location_id)}"
          about="Visit to {stay_text(visit, ledger)}"
        >
          {ledger.place_of(visit)}
        </Bar>
      }
      for spell in ledger.record.leave key spell.first {
        <Bar
          start={@start}
          first={spell.first}
          end={spell.last + 1}
          class="on-leave"
          about="Leave, {spell.dates()}"
        ></Bar>
      }
      for span in ledger.record.breaks key span.first {
        <BreakBar start={@start} span={span} is_approved={true}/>
      }
      for span in expected_breaks(ledger, today.day, most_expected) key span.first {
        <BreakBar start={@start} span={span} is_approved={false}/>
      }
      <span class="today" style.left="{percent(days_back)}%"><small>"Today"</small></span>
    </div>
    <div class="months" aria-hidden="true">
      for day in @months key day {
        <small
          class.wide-only={day - @start >= days_shown - 24}
          style.left="{percent(day - @start)}%"
        >
          {month_text(day)}
        </small>
      }
    </div>
  </div>
}

fn percent(days: Int) -> F64 { F64(days) * 100.0 / F64(days_shown) }

view BreakBar(start: Int, span: Span, is_approved: Bool) {
  <Bar
    start={start}
    first={span.first}
    end={span.last + 1}
    class={if is_approved { "approved" } else { "expected" }}
    about="{if is_approved { "Approved" } else { "Possible" }} break, {span.dates()}"
  ></Bar>
}

// Draws the part of these days that's in view, if any is.
view Bar(start: Int, first: Int, end: Int, about: Str, children: view(), ...span) {
  live left = max(first - start, 0)
  live right = min(end - start, days_shown)

  if @left < @right {
    <span
      role="img"
      tabindex="0"
      aria-label={about}
      data-tip={about}
      class="bar"
      style.left="{percent(@left)}%"
      style.width="{percent(@right - @left)}%"
      ...
    >
      <span>children()</span>
    </span>
  }
}

pub view Legend(record: Record) {
  <p class="row muted legend">
    if not record.visits.is_empty() { <span><i class="visit"></i>"Visit, below the stays"</span> }
    if not record.leave.is_empty() { <span><i class="on-leave"></i>"Leave"</span> }
    <span><i class="approved"></i>"Approved break"</span>
    <span>
      <i class="expected"></i>"Possible break, if each lasts a week and is taken once it's earned"
    </span>
  </p>
}
