// The date where the reader is, which moves on if the page is left open.
import locale
import time
import ../../share/days { Day, earliest_day, latest_day }

pub var day: Day = day_of(Clock.now())

pub fn day_of(moment: Moment) -> Day {
  (locale.local_date(moment) else time.date(moment)).day_number().clamp(earliest_day, latest_day)
}

task keep_up {
  loop {
    await sleep(1m)
    @day = day_of(Clock.now())
  }
}
