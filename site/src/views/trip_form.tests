import test_tabs { BrowserTab, css, in_row, open_tab, role, wait }
import ../keeping { Keeper }
import ../logbook { Logbook, Outcome, Role }
import ../testing/fake_keeper { FakeKeeper }
import ../testing/logs { small_log }
import ../testing/steps { begin_trip, enter_reading, finish_trip, refusal }
import ../testing/tabs { open_log, open_small_log }

with test_tabs, Keeper = FakeKeeper {}

test "a logged trip goes into the map, the crew and the notes, and outlasts a reload" {
  tab = open_small_log()
  enter_reading(tab, "5")
  begin_trip(tab, "Dot", level: "5.25")
  tab.click("Maw: Swim")
  tab.type("Note on Maw", "Lost a paddler.")
  tab.click("Mark the rest clean")
  tab.type("Notes on the day", "Windy.")
  tab.click("Save trip")
  tab.reload()
  expect tab.texts(css(".bands tr"))[2] == "5–6 ft 7 trips 0/7 3/6"
  expect tab.texts(css(".learners .who"))[0] == "Dot 1 of 2 trips · 1 trip too long ago"
  expect tab.texts(css(".note"))[0]
    == "Windy. Maw Swim Lost a paddler. 5.25 ft · Dot, guide · Mar 1, 2027"
}

test "a half-filled form says what's missing, and saves nothing" {
  tab = open_small_log()
  tab.click("Log a trip")
  expect refusal(tab, "Save trip") == "Choose the guide."
  tab.type("Guide's name", "Eve")
  tab.type("Date", "2027-03-02")
  expect refusal(tab, "Save trip") == "That date hasn't come yet."
  tab.type("Date", "2027-03-01")
  expect refusal(tab, "Save trip") == "Enter the gauge level."
  tab.type("Gauge level (ft)", "9")
  expect refusal(tab, "Save trip") == "Choose a role."
  tab.type("Role", "Trainee")
  tab.click("Gate: Skipped")
  expect refusal(tab, "Save trip") == "Say how Maw went."
  tab.click("Maw: Skipped")
  expect refusal(tab, "Save trip") == "A trip has to reach at least one rapid."
  tab.reload()
  expect tab.texts(css(".bands tr"))[0] == "7 ft and up Unknown: no trips on record"
}

test "the form starts from today's reading, and not from a level that's being tried" {
  tab = open_small_log()
  enter_reading(tab, "5")
  tab.type("Try another level", "15")
  tab.click("Log a trip")
  expect tab.value("Gauge level (ft)") == "5.00"
  tab.press("escape")
  expect tab.count(role(:dialog)) == 0
}

test "Escape asks before it throws a half-filled form away" {
  tab = open_small_log()
  begin_trip(tab, "Dot", level: "5.25")
  tab.press("escape")
  tab.click("Keep editing")
  expect tab.value("Guide's name") == "dot"
  tab.click("Cancel")
  tab.click("Discard")
  tab.click("Log a trip")
  expect tab.value("Guide's name") == ""
}

test "a second trip on one day is pointed out" {
  tab = open_small_log()
  begin_trip(tab, "Ana", level: "5")
  expect tab.count(css("dialog .alert")) == 0
  tab.type("Date", "2027-02-27")
  expect tab.has_text(css("dialog .alert"), "Ana already has a trip here on that day.")
}

test "two tabs each log a trip at once, and both are kept on the stretch they were begun on" {
  first = open_small_log()
  second = open_tab("/")
  begin_trip(first, "Ana", level: "3.5")
  begin_trip(second, "Bea", level: "3.6")
  first.click("Mark the rest clean")
  second.click("Mark the rest clean")
  first.click("Save trip")
  first.type("Stretch", "Meadow")
  second.click("Save trip")
  first.type("Stretch", "Gorge")
  for tab in [first, second] {
    expect tab.texts(css(".bands tr"))[4] == "3–4 ft 2 trips 0/2 0/2"
  }
}

test "a trip that's added to the example joins it" {
  tab = open_tab("/")
  begin_trip(tab, "Walt Jessen", level: "8.5")
  finish_trip(tab)
  tab.reload()
  expect tab.texts(css(".bands th"))[1] == "8–9 ft 5 trips"
}

test "each outcome and each role is saved as it was chosen" {
  set_time_limit(120s)
  for at, outcome in Outcome.all {
    tab = open_small_log("/trips")
    chosen = Role.all[at % Role.all.size]
    begin_trip(tab, "Dot", role: chosen.label, level: "{10 + at}")
    tab.click("Maw: {outcome.label}")
    finish_trip(tab)
    tab.reload()
    expect tab.count(in_row("{10 + at} ft", role(:img, "Maw: {outcome.label}"))) == 1
    expect tab.count(in_row("{10 + at} ft", role(:img, "Gate: Clean"))) == 1
    expect tab.texts(css("tbody tr")).any(row => row.contains("{10 + at} ft Dot {chosen.label}"))
    tab.close()
  }
}

test "a new trip can't be logged to a guide who has left" {
  tab = open_small_log()
  tab.click("Log a trip")
  expect tab.count(css("dialog .guide option[value=flo]")) == 1
  expect tab.count(css("dialog option[value=gus]")) == 0
}

test "a trip from last week isn't logged at today's flood" {
  tab = open_small_log()
  enter_reading(tab, "9")
  begin_trip(tab, "Eve", date: "2027-02-22")
  tab.click("Mark the rest clean")
  expect refusal(tab, "Save trip") == "Enter the gauge level."
  expect tab.texts(css(".bands tr"))[0] == "7 ft and up Unknown: no trips on record"
}

type Keying = todays_date | earlier_date | own_level | same_level

test "a trip's level was typed for it, or else was read on its own day" (keyings: List<Keying>) {
  tab = open_log(Logbook { ..small_log(), trips: [] }, "/")
  enter_reading(tab, "9")
  tab.click("Trips")
  tab.click("Log a trip")
  var typed: Text? = none, was_backdated = false
  for keying in keyings[..min(keyings.size, 4)] {
    match keying {
      :todays_date => tab.type("Date", "2027-03-01")
      :earlier_date => tab.type("Date", "2027-02-22")
      :own_level => tab.type("Gauge level (ft)", "3")
      :same_level => tab.type("Gauge level (ft)", "9")
    }

    if keying == :own_level { typed = "3" }
    if keying == :same_level { typed = "9" }
    if keying == :earlier_date { was_backdated = true }
  }

  tab.type("Guide's name", "Eve")
  tab.type("Role", "Guide")
  tab.click("Mark the rest clean")
  if typed is none and was_backdated {
    expect refusal(tab, "Save trip") == "Enter the gauge level."
  } else {
    tab.click("Save trip")
    expect tab.texts(css("tbody tr"))[0].contains(" {typed else "9"} ft")
  }
}

test "the keyboard is told what each outcome means" {
  tab = open_small_log()
  tab.click("Log a trip")
  tab.focus("Maw: Clean")
  for outcome in Outcome.all[1..] {
    tab.press("right")
    wait(1s)
    expect tab.texts(role(:tooltip)) == [outcome.meaning]
  }
}

test "a trip is called saved only once the device has it" {
  tab = open_small_log()
  for (guide, is_full) in [("Ana", false), ("Bea", true)] {
    tab.set_storage_full(is_full)
    begin_trip(tab, guide, level: "9")
    finish_trip(tab)
    expect tab.is_visible("Saved {guide}'s trip.") == not is_full
    expect tab.is_visible("Your changes couldn't be saved on this device.") == is_full
  }
}
