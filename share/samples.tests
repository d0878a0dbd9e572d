// Records and locations for the tests of the rules.
import time
import ./days { Day, earliest_day }
import ./ledger { Ledger }
import ./location { CycleSetting, Location, Locations, Place }
import ./record { Record, Span, Stay }

// Takes a day of 2027, such as "03-01".
pub fn day(month_and_day: Str) -> Day {
  (time.Date.parse("2027-{month_and_day}") else panic("not a date")).day_number()
}

pub fn span(first: Str, last: Str) -> Span { Span { first: day(first), last: day(last) } }

pub fn stay(location_id: Str, first: Str, last: Str = "") -> Stay {
  Stay { location_id, first: day(first), last: if last == "" { none } else { day(last) } }
}

// Goma's cycle shortens from 56 days to 35 on 1 March.
pub fn sample_locations() -> Locations {
  var all = Map<Text, Location>()
  all["Kabul"] = Location(Place { name: "Kabul", country: "Afghanistan" }, 28, "Olga")
  all["Juba"] = Location(Place { name: "Juba", country: "South Sudan" }, 42, "Olga")
  all["Geneva"] = Location(Place { name: "Geneva", country: "Switzerland" }, none, "Olga")
  all["Goma"] = Location {
    place: Place { name: "Goma", country: "DR Congo" },
    settings: [
      CycleSetting { from: earliest_day, cycle: 56, set_by: "Olga" },
      CycleSetting { from: day("03-01"), cycle: 35, set_by: "Olga" },
    ],
  }

  all
}

pub fn ledger_of(
  stays: List<Stay>,
  breaks: List<Span> = [],
  visits: List<Stay> = [],
  leave: List<Span> = [],
) -> Ledger {
  Ledger {
    record: Record { stays, breaks, visits, leave },
    locations: Frozen.of(sample_locations()),
  }
}

// ## Generated records, and a slow model to check them by

pub table Post | id: Str {
  kabul        | "Kabul"
  juba         | "Juba"
  geneva       | "Geneva"
  goma         | "Goma"
}

pub type Gap = Int where 0 <= it <= 60

// An entry, which begins `gap` days after the one before it ends.
pub data Step { post: Post, gap: Gap, extra_days: Gap }

pub fn generated_ledger(
  stay_steps: [Step],
  break_steps: [Step],
  is_ongoing: Bool,
  visits: [Step] = [],
  leave: [Step] = [],
) -> Ledger {
  breaks = generated_spans(break_steps)
  ledger_of(
    generated_stays(stay_steps, is_ongoing),
    breaks,
    visits: generated_stays(visits, false),
    leave: generated_spans(leave).filter(spell => not breaks.any(it => it.overlaps(spell))),
  )
}

fn generated_stays(steps: [Step], is_ongoing: Bool) -> List<Stay> {
  var stays = List<Stay>(), next = day("01-01")
  for i, step in steps[..min(steps.size, 6)] {
    first = next + step.gap % 3 * step.gap
    next = first + step.extra_days + 1
    is_open = is_ongoing and i + 1 == min(steps.size, 6)
    stays.push(Stay {
      location_id: step.post.id,
      first,
      last: if is_open { none } else { next - 1 },
    })
  }

  stays
}

fn generated_spans(steps: [Step]) -> List<Span> {
  var spans = List<Span>(), next = day("01-01")
  for step in steps[..min(steps.size, 6)] {
    first = next + step.gap
    next = first + step.extra_days % 10 + 1
    spans.push(Span { first, last: next - 1 })
  }

  spans
}

// What a day earns, in 840ths of a break. It shares no code with the ledger.
pub fn model_earns(record: Record, on_day: Int) -> Int {
  if record.breaks.any(it => it.first <= on_day and on_day <= it.last) { return 0 }
  if record.leave.any(it => it.first <= on_day and on_day <= it.last) { return 0 }
  visited = record.visits.filter(it => it.first <= on_day and on_day <= (it.last else on_day))
  posted = record.stays.filter(it => it.first <= on_day and on_day <= (it.last else on_day))
  here = if visited.is_empty() { posted } else { visited }
  here.sum(it => match it.location_id {
    "Kabul" => 30
    "Juba" => 20
    "Goma" => if on_day < day("03-01") { 15 } else { 24 }
    else => 0
  })
}

pub fn model_earned_before(record: Record, until: Int) -> Int {
  var total = 0
  for on_day in day("01-01")..until { total += model_earns(record, on_day) }
  total
}
