// The date where the reader is, which moves on if the page is left open.
import locale
import time
import ../../share/days { Day, earliest_day, latest_day }

pub var day: Day = current_day()

fn current_day() -> Day {
  now = Clock.now()
  (locale.local_date(now) else time.date(now)).day_number().clamp(earliest_day, latest_day)
}

task keep_up {
  loop {
    await sleep(1m)
    @day = current_day()
  }
}
