// Days are saved and counted as plain numbers, and only become dates to be shown or typed.
import time

pub const earliest_day = 10_957  // 1 January 2000
pub const latest_day = 47_481    // 31 December 2099

// The first day that no stay, break or forecast reaches.
pub const horizon = latest_day + 1

// A day as a count from 1 January 1970.
pub type Day = Int where earliest_day <= it <= latest_day, "Enter a date from 2000 to 2099."

pub fn date_of(day: time.DayNumber) -> time.Date { time.Date.from_day_number(day) }

expect "{date_of(earliest_day)} {date_of(latest_day)}" == "2000-01-01 2099-12-31"
