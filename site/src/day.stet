// Today's date where the reader is. A page that's left open in the boathouse moves on at midnight.
import locale
import time { Date }

fn read_clock() -> Date {
  locale.local_date(Clock.now()) else panic("the device's clock is outside the calendar")
}

pub var today = read_clock()

task follow_clock {
  loop {
    await sleep(30s)
    now = read_clock()
    if now != @today { @today = now }
  }
}
