import test_tabs { BrowserTab, css, open_blank_tab, wait }
import ../logbook { Rapid }
import ../testing/fixtures { trip }
import ../testing/logs { small_log }
import ../testing/steps { enter_reading }
import ../testing/tabs { open_log, open_small_log }

with test_tabs

test "a reading shows who is current, and who could train alongside" {
  tab = open_small_log()
  enter_reading(tab, "5")
  expect tab.texts(css(".summary")) == ["8 trips on water like 5 ft. Similar water is 4.5 to 6 ft."]
  expect tab.texts(css(".similar tr")) == ["Similar water 8 trips 0/8 3/6"]
  expect tab.is_visible("At least 2 trips in charge of a boat at 4.5 to 6 ft, in the last 30 days.")
  expect tab.texts(css(".current .who")) == [
    "Ana Last on this water 2 days ago",
    "Bea Last on this water 3 days ago Didn't run Maw on those trips",
  ]
  expect tab.texts(css(".current .badge")) == ["2 trips", "2 trips"]
  expect tab.texts(css(".learners .who"))
    == ["Cy 1 trip as a trainee", "Dot 1 trip too long ago", "Eve Only at other levels"]
  expect tab.texts(css(".learners .badge")) == ["with Ana"]
  expect tab.is_visible("Yet to run this stretch at any level: Flo.")
}

test "a hundredth of a foot takes a trip out of range" {
  tab = open_small_log()
  enter_reading(tab, "5.01")
  expect tab.texts(css(".current .who b")) == ["Ana"]
  expect tab.texts(css(".learners .who"))[0] == "Bea 1 of 2 trips"
}

test "a flood is unknown, and nobody is current on it or offered as a mentor" {
  tab = open_small_log()
  enter_reading(tab, "9")
  expect tab.texts(css(".summary"))
    == ["9 ft is unknown water. No trip is on record from 8.5 to 10 ft."]
  expect tab.texts(css(".similar tr")) == ["Similar water Unknown: no trips on record"]
  expect tab.is_visible("Nobody is current on this water.") and tab.is_visible("Not current")
  expect tab.count(css(".learners .badge")) == 0
  expect tab.count(css(".fogged")) == 1
  enter_reading(tab, "5")
  expect tab.count(css(".fogged")) == 0
}

test "a level in a gap is unknown, even when similar water reaches past the gap" {
  tab = open_small_log()
  enter_reading(tab, "3.6")
  expect tab.texts(css(".summary")) == [
    "3.6 ft is unknown water. 3–4 ft has no trips on record. What's below is from nearby levels.",
  ]
  expect tab.texts(css(".similar tr")) == ["Similar water 2 trips 0/2 not run"]
  expect tab.count(css(".fogged")) == 1
}

test "each stretch has its own reading and its own crew" {
  tab = open_small_log()
  enter_reading(tab, "5")
  tab.type("Stretch", "Meadow")
  expect tab.value("Today's reading") == "" and tab.count(css(".current")) == 0
  enter_reading(tab, "5.2")
  expect tab.texts(css(".current .who b")) == ["Flo"]
  tab.reload()
  tab.type("Stretch", "Gorge")
  expect tab.texts(css("#current-title")) == ["Current at 5 ft"]
}

test "overnight, a reading stops being today's and old experience lapses" {
  tab = open_small_log()
  enter_reading(tab, "5")
  wait(24h)
  expect tab.texts(css(".summary")) == ["What does the gauge read? It read 5 ft on Mar 1, 2027."]
  expect tab.count(css(".current")) == 0
  enter_reading(tab, "5")
  expect tab.texts(css(".current .who b")) == ["Bea"]
  expect tab.texts(css(".learners .who"))[0] == "Ana 1 of 2 trips · 1 trip too long ago"
}

test "a reading that isn't a number, or is blank, shows no crew" {
  tab = open_small_log()
  enter_reading(tab, "5")
  enter_reading(tab, "high")
  expect tab.count(css(".current")) == 0
  enter_reading(tab, "5")
  expect tab.texts(css("#current-title")) == ["Current at 5 ft"]
  enter_reading(tab, "")
  expect tab.is_visible("Today's crew appears here once there's a reading.")
}

test "a reading takes effect key by key, since a phone's number pad has no Enter" {
  tab = open_small_log()
  tab.focus("Today's reading")
  for key in ["5", ".", "0", "5"] { tab.press(key) }

  expect tab.value("Today's reading") == "5.05"
  expect tab.texts(css("#current-title")) == ["Current at 5.05 ft"]
}

test "a guide's trips as a trainee, and her old ones, are counted apart from those that qualify" {
  var book = small_log()
  book.trips.clear()
  for (guide, in_charge) in [("ana", 2), ("bea", 1)] {
    book.trips += List.filled_by(in_charge, i => trip(5, guide: guide, days_ago: i))
    book.trips += List.filled_by(2, i => trip(5, guide: guide, role: :trainee, days_ago: 10 + i))
    book.trips += List.filled_by(3, i => trip(5, guide: guide, days_ago: 40 + i))
  }

  tab = open_log(book, "/")
  enter_reading(tab, "5")
  expect tab.texts(css(".current .badge")) == ["2 trips"]
  expect tab.texts(css(".learners .who"))
    == ["Bea 1 of 2 trips · 2 trips as a trainee · 3 trips too long ago"]
  expect tab.is_visible("Yet to run this stretch at any level: Cy, Dot, Eve, and Flo.")
}

test "every rapid that a current guide missed is named, and newcomers show with no learners" {
  var book = small_log()
  book.stretches[0].rapids.push(Rapid { id: "slide", name: "Slide", grade: :two })
  book.guides.truncate(2)
  book.trips = [trip(5, maw: :portaged), trip(5.5, maw: :portaged), trip(5.2, role: :trainee)]
  tab = open_log(book, "/")
  enter_reading(tab, "5")
  expect tab.texts(css(".caution")) == ["Didn't run Maw or Slide on those trips"]
  expect tab.is_visible("Yet to run this stretch at any level: Bea.")
}

// The clock starts just after 09:00 UTC, which is 23:00 the night before in Honolulu.
fn open_in_honolulu() -> BrowserTab {
  tab = open_blank_tab()
  tab.set_time_zone("Pacific/Honolulu")
  tab.visit("/")
  tab
}

test "a reading ends at midnight where the reader is" {
  open_small_log().close()
  tab = open_in_honolulu()
  enter_reading(tab, "5")
  wait(50m)
  expect tab.texts(css("#current-title")) == ["Current at 5 ft"]
  wait(11m)
  expect tab.texts(css(".summary")) == ["What does the gauge read? It read 5 ft on Feb 28, 2027."]
}

test "a reading from a day that hasn't come isn't today's either" {
  enter_reading(open_small_log(), "5")
  tab = open_in_honolulu()
  expect tab.texts(css(".summary")) == ["What does the gauge read? It read 5 ft on Mar 1, 2027."]
}

// The page looks at the clock only now and then, so for a moment it's still on the day before. The
// same happens when a device wakes in the morning.
fn open_just_after_midnight() -> BrowserTab {
  tab = open_small_log()
  wait(20s)
  tab.reload()
  enter_reading(tab, "5")
  wait(15h - 19s)
  tab
}

test "a trip that's begun just as the day does has that day's date, and no reading" {
  tab = open_just_after_midnight()
  tab.click("Log a trip")
  expect tab.value("Date") == "2027-03-02" and tab.value("Gauge level (ft)") == ""
}

test "a reading that's entered just as the day begins is that day's" {
  tab = open_just_after_midnight()
  enter_reading(tab, "6.25")
  expect tab.value("Today's reading") == "6.25"
  wait(1m)
  expect tab.texts(css("#current-title")) == ["Current at 6.25 ft"]
}
