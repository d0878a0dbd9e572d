// How changes and forecasts are put into words.
import icons
import ../../share/change { Change }
import ../../share/days { day_text, days_text }
import ../../share/forecast { NextBreak }
import ../../share/ledger { Ledger }
import ../../share/record { Stay }

pub fn title_of(change: Change, ledger: Ledger) -> Text {
  match change {
    :add_stay(stay) => "Stay in {ledger.place_of(stay)}"
    :correct_stay(was, _) => "Correct the stay in {ledger.place_of(was)}"
    :remove_stay(stay) => "Remove the stay in {ledger.place_of(stay)}"
    :add_visit(visit) => "Visit to {ledger.place_of(visit)}"
    :correct_visit(was, _) => "Correct the visit to {ledger.place_of(was)}"
    :remove_visit(visit) => "Remove the visit to {ledger.place_of(visit)}"
    :add_leave(_) => "Leave"
    :correct_leave(_, _) => "Correct the leave"
    :remove_leave(_) => "Remove the leave"
    :add_break(_) => "Rest break"
    :cancel_break(_) => "Cancel the rest break"
  }
}

pub fn dates_of(change: Change, ledger: Ledger) -> Text {
  match change {
    :add_stay(stay) | :add_visit(stay) | :remove_stay(stay) | :remove_visit(stay) => stay.dates()
    :correct_stay(was, now) | :correct_visit(was, now) =>
      "{was.dates()} becomes {stay_text(now, ledger)}"
    :correct_leave(was, now) => "{was.dates()} becomes {now.dates()}"
    :add_leave(span) | :remove_leave(span) | :add_break(span) | :cancel_break(span) =>
      "{span.dates()} ({days_text(span.length())})"
  }
}

pub fn summary_of(change: Change, ledger: Ledger) -> Text {
  "{title_of(change, ledger)}, {dates_of(change, ledger)}"
}

pub fn icon_of(change: Change) -> icons.Drawing {
  match change {
    :add_stay(_) => icons.map_pin
    :add_visit(_) => icons.plane
    :add_leave(_) => icons.calendar_off
    :add_break(_) => icons.sun
    :correct_stay(_, _) | :correct_visit(_, _) | :correct_leave(_, _) => icons.pencil
    :remove_stay(_) | :remove_visit(_) | :remove_leave(_) | :cancel_break(_) => icons.undo_2
  }
}

pub fn stay_text(stay: Stay, ledger: Ledger) -> Text { "{ledger.place_of(stay)}, {stay.dates()}" }

pub fn next_break_text(next: NextBreak) -> Text {
  match next {
    :under_way(span) | :approved(span) => span.dates()
    :earned(_) => "today"
    :due(day) => day_text(day)
    :not_in_sight => "no date"
  }
}
