// Which of the colleagues' entries take them away from someone's place during a new break.
import extra/text_order
import ../share/change { Change }
import ../share/change_rules { covers, may_take, place_on }
import ../share/ledger { Ledger }
import ../share/record { Record, Span, Stay }

pub data Colleague { name: Text, record: Record }

// By user id.
pub type Colleagues = Map<Text, Colleague>

pub type Entry = rest(Span) | leave(Span) | visit(Stay)

pub data Absence { person_id: Text, name: Text, entry: Entry }

// Who is away from the place where someone would be on their break's first day.
pub data AlsoAway { location_id: Text, absences: List<Absence> }

// It's none if the person whose ledger this is would be nowhere, or the break would be refused.
pub fn also_away(person_id: Str, ledger: Ledger, span: Span, colleagues: Colleagues) -> AlsoAway? {
  claim result?.location_id
    == if may_take(ledger, span) { would_be_at(ledger.record, span.first) } else { none }

  // It has only entries that count, under their owners' names.
  claim if result is some(list) {
    every absence in list.absences {
      absence.person_id != person_id
        and colleagues.get(absence.person_id) is some(colleague)
        and absence.name == colleague.name
        and counts(absence.entry, colleague.record, list.location_id, span)
    }
  }

  // It never says that nobody is away, or leaves someone out, when an entry counts.
  claim if result is some(list) {
    every id, colleague in colleagues {
      every entry: Entry {
        if id != person_id and counts(entry, colleague.record, list.location_id, span) {
          list.absences.has(Absence { person_id: id, name: colleague.name, entry })
        }
      }
    }
  }

  // No entry has two lines.
  claim if result is some(list) { list.absences.all_distinct(it => it) }

  if Change.add_break(span).objection(ledger) is not none { return none }
  location_id = (try ledger.record.whereabouts_on(span.first)).location_id
  var absences = List<Absence>()
  for id, colleague in colleagues {
    invariant every absence in absences { not _rest.has(absence.person_id) }
    invariant absences.all_distinct(it => it)
    invariant every other_id, other in colleagues {
      every entry: Entry {
        if not _rest.has(other_id)
            and other_id != person_id
            and counts(entry, other.record, location_id, span) {
          absences.has(Absence { person_id: other_id, name: other.name, entry })
        }
      }
    }

    if id == person_id { continue }
    entries = entries_away(colleague.record, location_id, span)
    absences.append(entries.map(entry => Absence { person_id: id, name: colleague.name, entry }))
  }

  AlsoAway { location_id, absences: absences.sorted_by(absence => absence.order()) }
}

fn Absence.order(self) -> (Int, Text, Text, Int) {
  (first, end) = @entry.bounds()
  (first, text_order.sort_key(@name), @name, end)
}

// Its first day, and the day after its last.
fn Entry.bounds(self) -> (Int, Int) {
  match self {
    :rest(span) | :leave(span) => (span.first, span.last + 1)
    :visit(visit) => (visit.first, visit.end())
  }
}

fn entries_away(record: Record, location_id: Str, span: Span) -> List<Entry> {
  claim every entry: Entry {
    result.has(entry) == counts(entry, record, location_id, span)
  }

  claim result.all_distinct(it => it)

  // Most colleagues are elsewhere throughout, and this saves going through their days.
  if not has_any_at(record.stays, location_id, span)
      and not has_any_at(record.visits, location_id, span) {
    return []
  }

  breaks = record.breaks.filter(off => is_off_from(record, off, location_id, span))
  leave = record.leave.filter(off => is_off_from(record, off, location_id, span))
  visits = record.visits.filter(visit => is_visit_from(record, visit, location_id, span))
  prove record.breaks.all_distinct(it => it) and record.leave.all_distinct(it => it)
  prove record.visits.all_distinct(it => it)
  prove breaks.all_distinct(it => it) and leave.all_distinct(it => it)
  prove visits.all_distinct(it => it)
  breaks.map(it => Entry.rest(it))
    + leave.map(it => Entry.leave(it))
    + visits.map(it => Entry.visit(it))
}

fn has_any_at(stays: [Stay], location_id: Str, span: Span) -> Bool {
  stays.any(it => it.first <= span.last and span.first < it.end() and it.location_id == location_id)
}

// Whether a break or leave shares a day with `span` on which they'd otherwise be at this location.
fn is_off_from(record: Record, off: Span, location_id: Str, span: Span) -> Bool {
  claim result == any day in span.first..=span.last {
    off.has(day) and would_be_at(record, day) == location_id
  }

  any day in max(off.first, span.first)..=min(off.last, span.last) {
    record.whereabouts_on(day) is some(place) and place.location_id == location_id
  }
}

// Whether a visit elsewhere shares a day with `span` on which their stay is at this location.
fn is_visit_from(record: Record, visit: Stay, location_id: Str, span: Span) -> Bool {
  claim result == any day in span.first..=span.last {
    covers(visit, day) and visit.location_id != location_id and place_on(record, day) == location_id
  }

  any day in max(visit.first, span.first)..min(visit.end(), span.last + 1) {
    visit.location_id != location_id
      and record.stay_on(day) is some(stay)
      and stay.location_id == location_id
  }
}

// ## The rule, as NOTES.md has it. None of this is ever run.

spec fn would_be_at(record: Record, day: Int) -> Text? {
  if record.visit_on(day) is some(visit) { visit.location_id } else { place_on(record, day) }
}

spec fn counts(entry: Entry, record: Record, location_id: Str, span: Span) -> Bool {
  any day in span.first..=span.last {
    match entry {
      :rest(off) =>
        record.breaks.has(off) and off.has(day) and would_be_at(record, day) == location_id
      :leave(off) =>
        record.leave.has(off) and off.has(day) and would_be_at(record, day) == location_id
      :visit(visit) => record.visits.has(visit)
        and covers(visit, day)
        and visit.location_id != location_id
        and place_on(record, day) == location_id
    }
  }
}
