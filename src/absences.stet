// Which of the colleagues' entries take them away from someone's place during a new break.
import extra/text_order
import ../share/change { Change }
import ../share/ledger { Ledger }
import ../share/record { Record, Span, Stay }

pub data Colleague { name: Text, record: Record }

// By user id.
pub type Colleagues = Map<Text, Colleague>

pub type Entry = rest(Span) | leave(Span) | visit(Stay)

pub data Absence { person_id: Text, name: Text, entry: Entry }

// Who is away from the place where someone would be on their break's first day.
pub data AlsoAway { location_id: Text, absences: List<Absence> }

// It's none if the person whose ledger this is would be nowhere, or the break would be refused.
pub fn also_away(person_id: Str, ledger: Ledger, span: Span, colleagues: Colleagues) -> AlsoAway? {
  if Change.add_break(span).objection(ledger) is not none { return none }
  location_id = (try ledger.record.whereabouts_on(span.first)).location_id
  var absences = List<Absence>()
  for id, colleague in colleagues {
    if id == person_id { continue }
    for entry in entries_away(colleague.record, location_id, span) {
      absences.push(Absence { person_id: id, name: colleague.name, entry })
    }
  }

  AlsoAway { location_id, absences: absences.sorted_by(absence => absence.order()) }
}

fn Absence.order(self) -> (Int, Text, Text, Int) {
  (first, end) = @entry.bounds()
  (first, text_order.sort_key(@name), @name, end)
}

// Its first day, and the day after its last.
fn Entry.bounds(self) -> (Int, Int) {
  match self {
    :rest(span) | :leave(span) => (span.first, span.last + 1)
    :visit(visit) => (visit.first, visit.end())
  }
}

fn entries_away(record: Record, location_id: Str, span: Span) -> List<Entry> {
  // Most colleagues are elsewhere throughout, and this saves going through their days.
  if not has_any_at(record.stays, location_id, span)
      and not has_any_at(record.visits, location_id, span) {
    return []
  }

  breaks = record.breaks.filter(off => is_off_from(record, off, location_id, span))
  leave = record.leave.filter(off => is_off_from(record, off, location_id, span))
  visits = record.visits.filter(visit => is_visit_from(record, visit, location_id, span))
  breaks.map(it => Entry.rest(it))
    + leave.map(it => Entry.leave(it))
    + visits.map(it => Entry.visit(it))
}

fn has_any_at(stays: [Stay], location_id: Str, span: Span) -> Bool {
  stays.any(it => it.first <= span.last and span.first < it.end() and it.location_id == location_id)
}

// Whether a break or leave shares a day with `span` on which they'd otherwise be at this location.
fn is_off_from(record: Record, off: Span, location_id: Str, span: Span) -> Bool {
  any day in max(off.first, span.first)..=min(off.last, span.last) {
    record.whereabouts_on(day) is some(place) and place.location_id == location_id
  }
}

// Whether a visit elsewhere shares a day with `span` on which their stay is at this location.
fn is_visit_from(record: Record, visit: Stay, location_id: Str, span: Span) -> Bool {
  any day in max(visit.first, span.first)..min(visit.end(), span.last + 1) {
    visit.location_id != location_id
      and record.stay_on(day) is some(stay)
      and stay.location_id == location_id
  }
}
