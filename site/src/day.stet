// Today's date where the reader is. A page that's left open in the boathouse moves on at midnight.
import locale
import time { Date }

fn read_clock() -> Date {
  locale.local_date(Clock.now()) else panic("the device's clock is outside the calendar")
}

pub var today = read_clock()

// `today` may be a moment behind, as when a device wakes, so call this before dating anything.
pub fn catch_up() -> Date {
  now = read_clock()
  if now != @today { @today = now }
  now
}

task follow_clock {
  loop {
    await sleep(30s)
    _ = catch_up()
  }
}
