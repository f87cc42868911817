import test_tabs { BrowserTab, css, open_tab, role }
import ../keeping { Keeper }
import ../logbook { Logbook }
import ../testing/fake_keeper { FakeKeeper }
import ../testing/logs { small_log }
import ../testing/steps { begin_trip, enter_reading }
import ../testing/tabs { open_log, open_small_log }

with test_tabs, Keeper = FakeKeeper {}

const help =
  "Write a number alone, such as 5.4, with two decimals at most, from -1,000 to 1,000,000."

const mistakes: List<Text> = ["5,4", "5.456", "5 ft", "2000000"]

fn open_empty_log() -> BrowserTab { open_log(Logbook { ..small_log(), trips: [] }, "/") }

test "a mistyped reading is no reading, and the banner says how to write one" {
  tab = open_empty_log()
  for mistake in mistakes {
    enter_reading(tab, mistake)
    expect tab.texts(css(".summary")) == ["What does the gauge read? {help}"]
    expect tab.count(css(".current")) == 0
  }

  enter_reading(tab, "")
  expect tab.texts(css(".summary"))
    == ["What does the gauge read? Enter it to see who knows this water."]
  enter_reading(tab, "2,800")
  expect tab.texts(css("#current-title")) == ["Current at 2,800 ft"] and not tab.is_visible(help)
}

test "the help shows over a level that's being tried, and gives way to a new one" {
  tab = open_small_log()
  if each(false, true) { enter_reading(tab, "5") }
  tab.type("Try another level", "15")
  enter_reading(tab, "high")
  expect tab.is_visible(help)
  tab.type("Try another level", "30")
  expect not tab.is_visible(help)
  enter_reading(tab, "high")
  expect tab.is_visible(help)
  tab.click("Make it today's reading")
  expect tab.has_text(css(".summary"), "4 trips on water like 4 ft.")
}

// The page empties a mistyped field at a click elsewhere, and the help has to outlast that.
test "a trip with a mistyped level isn't saved, and the form says how to write one" {
  tab = open_empty_log()
  tab.click("Trips")
  begin_trip(tab, "Ana")
  expect not tab.is_visible(help)
  for mistake in mistakes {
    tab.type("Gauge level (ft)", mistake)
    if tab.is_enabled("Mark the rest clean") { tab.click("Mark the rest clean") }
    tab.click("Save trip")
    expect tab.has_text(role(:dialog), help) and tab.count(css(".passages")) == 0
  }

  tab.type("Gauge level (ft)", "2,800")
  expect not tab.is_visible(help)
  tab.click("Save trip")
  expect tab.texts(css("tbody tr")) == ["Mar 1, 2027 2,800 ft Ana Guide 0 of 2 runs"]
}

test "whatever is typed for a level is blank, or is taken, or gets the help in both places" {
  set_time_limit(120s)
  start = each("", " ", "-", "x", "0", "5", "-1000", "1,000,000")
  (today, form) = (open_empty_log(), open_tab("/trips"))
  begin_trip(form, "Ana")
  for end in ["", "1", ".", ".4", ".45", ".456", ",4", ",400", " ft"] {
    typed = start + end
    today.type("Today's reading", typed)
    form.type("Gauge level (ft)", typed)
    needs_help = not typed.is_blank() and today.count(css(".current")) == 0
    expect today.is_visible(help) == needs_help and form.is_visible(help) == needs_help
  }
}
