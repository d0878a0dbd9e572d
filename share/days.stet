// Days are saved and counted as plain numbers, and only become dates to be shown or typed.
import time

pub const earliest_day = 10_957  // 1 January 2000
pub const latest_day = 47_481    // 31 December 2099

// The first day that no stay, break or forecast reaches.
pub const horizon = latest_day + 1

// A day as a count from 1 January 1970.
pub type Day = Int where earliest_day <= it <= latest_day, "Enter a date from 2000 to 2099."

pub fn date_of(day: time.DayNumber) -> time.Date { time.Date.from_day_number(day) }

expect "{date_of(earliest_day)} {date_of(latest_day)}" == "2000-01-01 2099-12-31"

// Dates are always written with the month's name, since staff come from countries that would read
// 3/4 differently.
const months: [Str] = [
  "Jan", "Feb", "Mar", "Apr", "May", "Jun", "Jul", "Aug", "Sep", "Oct", "Nov", "Dec",
]

pub fn month_text(day: time.DayNumber) -> Str { months[date_of(day).month - 1] }

// As in "5 Feb".
pub fn short_text(day: time.DayNumber) -> Text { "{date_of(day).day} {month_text(day)}" }

// As in "5 Feb 2027".
pub fn day_text(day: time.DayNumber) -> Text { "{short_text(day)} {date_of(day).year}" }

// Leaves out of the first date what the second would repeat.
pub fn range_text(first: time.DayNumber, last: time.DayNumber) -> Text {
  (start, end) = (date_of(first), date_of(last))
  if first == last { return day_text(first) }
  if start.year != end.year { return "{day_text(first)} – {day_text(last)}" }
  if start.month != end.month { return "{short_text(first)} – {day_text(last)}" }
  "{start.day}–{day_text(last)}"
}

expect range_text(earliest_day, earliest_day) == "1 Jan 2000"
expect range_text(earliest_day, earliest_day + 6) == "1–7 Jan 2000"
expect range_text(earliest_day, earliest_day + 31) == "1 Jan – 1 Feb 2000"
expect range_text(earliest_day, earliest_day + 366) == "1 Jan 2000 – 1 Jan 2001"

pub fn days_text(count: Int) -> Text { count.with_noun("day", "days") }

const weekdays: [Str] = [
  "Monday", "Tuesday", "Wednesday", "Thursday", "Friday", "Saturday", "Sunday",
]

// As in "Friday 5 Feb 2027".
pub fn full_text(day: time.DayNumber) -> Text { "{weekdays[day_of_week(day)]} {day_text(day)}" }

fn day_of_week(day: Int) -> Int { (day + 3).floor_mod(7) }  // Day 0 was a Thursday.

expect full_text(earliest_day) == "Saturday 1 Jan 2000"

pub fn relative_text(day: Int, today: Int) -> Text {
  match day - today {
    0 => "today"
    1 => "tomorrow"
    -1 => "yesterday"
    else => if day > today { "in {day - today} days" } else { "{today - day} days ago" }
  }
}
