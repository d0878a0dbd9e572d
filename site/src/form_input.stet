// Reads a form's fields as a change to a record.
import time
import ../../share/change { Change }
import ../../share/days { Day }
import ../../share/record { Span, Stay }

// What's missing or wrong, and the name of the field to say it at.
pub data Problem { field: Text, message: Text }

// What the fields come to so far.
pub type FormInput = ready(Change) | unfinished(Problem)

pub fn input_of(read_fields: fn() -> Change fails Problem) -> FormInput {
  change = read_fields() catch problem { return :unfinished(problem) }
  is_unchanged = match change {
    :correct_stay(was, now) | :correct_visit(was, now) => now == was
    :correct_leave(was, now) => now == was
    else => false
  }

  if not is_unchanged { return :ready(change) }
  :unfinished(Problem { field: "last", message: "Nothing has been changed yet." })
}

// ## Each of these fails with the first Problem that it finds

pub fn span_in(first: time.Date?, last: time.Date?) -> Span {
  (first_day, last_day) = (day_in("first", first), day_in("last", last))
  if last_day < first_day {
    fail Problem { field: "last", message: "The last day can't be before the first." }
  }

  Span { first: first_day, last: last_day }
}

pub fn visit_in(location_id: Str, first: time.Date?, last: time.Date?) -> Stay {
  check_chosen(location_id)
  days = span_in(first, last)
  Stay { location_id, first: days.first, last: days.last }
}

// A stay is read as a visit is, but may have no last day.
pub fn stay_in(location_id: Str, first: time.Date?, last: time.Date?) -> Stay {
  if last is not none { return visit_in(location_id, first, last) }
  check_chosen(location_id)
  Stay { location_id, first: day_in("first", first), last: none }
}

fn check_chosen(location_id: Str) {
  if location_id.is_empty() {
    fail Problem { field: "location", message: "Choose a location." }
  }
}

fn day_in(field: Str, date: time.Date?) -> Day {
  entered = date else fail Problem { field, message: "Enter a date." }
  Day.of(entered.day_number())
    else fail Problem { field, message: "Enter a date from 2000 to 2099." }
}
