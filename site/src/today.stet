// The date where the reader is, which moves on if the page is left open.
import locale
import time

pub var day = current_day()

fn current_day() -> Int {
  now = Clock.now()
  (locale.local_date(now) else time.date(now)).day_number()
}

task keep_up {
  loop {
    await sleep(1m)
    @day = current_day()
  }
}
