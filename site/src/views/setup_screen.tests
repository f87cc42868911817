import test_tabs { BrowserTab, css, role }
import ../keeping { Keeper }
import ../testing/fake_keeper { FakeKeeper }
import ../testing/fixtures { trip }
import ../testing/logs { small_log }
import ../testing/steps { enter_reading, refusal }
import ../testing/tabs { open_log, open_small_log, save_elsewhere }

with test_tabs, Keeper = FakeKeeper {}

test "the outfitter's range, days and count decide who is current" {
  tab = open_small_log("/setup")
  tab.click("Edit Gorge")
  tab.type("Lower by up to (ft)", "0.51")
  tab.type("Higher by up to (ft)", "0.1")
  tab.type("Within (days)", "31")
  tab.type("Trips needed", "1")
  tab.type("Map's bands (ft each)", "4")
  tab.click("Save stretch")
  expect tab.texts(css(".rule"))[0]
    == "A guide is current with 1 trip in the last 31 days, on water from 0.51 ft below the reading to 0.1 ft above it."
  tab.click("Today")
  enter_reading(tab, "5")
  expect tab.texts(css(".current .who b")).sorted() == ["Ana", "Bea", "Cy", "Dot"]
  expect tab.texts(css(".bands tr"))[1..3] == ["4–8 ft 9 trips 0/9 3/6", "0–4 ft 3 trips 2/3 0/3"]
}

test "a new stretch is unknown at every level, and nobody is current on it" {
  tab = open_small_log("/setup")
  tab.click("Add a stretch")
  expect refusal(tab, "Save stretch") == "Name the stretch."
  tab.type("Name of the stretch", "gorge")
  expect refusal(tab, "Save stretch") == "There's already a stretch of that name."
  tab.type("Name of the stretch", "Narrows")
  expect refusal(tab, "Save stretch") == "Name at least one rapid."
  tab.type("The gauge reads in", "Meters")
  tab.type("Name of rapid 1", "Chute")
  tab.type("Trips needed", "")
  expect refusal(tab, "Save stretch") == "Fill in all four numbers for experience."
  tab.type("Trips needed", "1")
  tab.click("Save stretch")
  tab.click("Today")
  enter_reading(tab, "5")
  expect tab.texts(css(".summary"))
    == ["5 m is unknown water. No trip is on record from 4.85 to 5.3 m."]
  expect tab.texts(css(".bands tr")) == ["Any level Unknown: no trips on record"]
  expect tab.is_visible("Nobody is current on this water.")
}

test "a rapid keeps its history when it's renamed and moved, and a new one has none" {
  tab = open_small_log("/setup")
  tab.click("Edit Gorge")
  tab.type("Name of rapid 2", "Jaws")
  tab.click("Add a rapid")
  expect tab.is_focused("Name of rapid 3")
  tab.type("Name of rapid 3", "Slide")
  tab.press_in("Move Jaws", "space")
  tab.press("up")
  tab.press("space")
  tab.click("Save stretch")
  tab.click("Today")
  expect tab.texts(css(".map .name")) == ["Jaws", "Gate", "Slide"]
  expect tab.texts(css(".bands tr"))[2] == "5–6 ft 6 trips 2/5 0/6 not run"
}

test "a unit or a rapid that trips depend on can't be taken away" {
  tab = open_small_log("/setup")
  tab.click("Edit Gorge")
  expect tab.is_disabled("The gauge reads in") and tab.is_disabled("Remove rapid 2")
  tab.type("Name of rapid 2", "")
  expect refusal(tab, "Save stretch") == "Maw has trips on record, so it has to stay."
}

test "a rapid that every boat portaged has to stay, and one that every boat skipped can go" {
  var book = small_log()
  book.trips = [trip(5, maw: :portaged, gate: :skipped), trip(5, stretch: "meadow")]
  tab = open_log(book, "/setup")
  tab.click("Edit Gorge")
  expect tab.is_disabled("Remove rapid 2")
  tab.click("Remove rapid 1")
  tab.click("Save stretch")
  expect tab.texts(css(".stretch hgroup p")) == ["Maw", "Gate → Maw"]
}

test "a stretch's form goes by the trips that another tab has logged since it was opened" {
  var book = small_log()
  book.trips.clear()
  tab = open_log(book, "/setup")
  tab.click("Edit Gorge")
  tab.type("The gauge reads in", "Meters")
  save_elsewhere(tab, :trip(trip(5)))
  expect refusal(tab, "Save stretch") == "Trips here were logged in ft, so that can't change."
}

test "deleting a stretch takes its own trips and no others" {
  tab = open_small_log("/setup")
  tab.click("Delete Gorge")
  expect tab.has_text(role(:dialog), "Its 12 trips will go too")
  tab.click("Delete stretch")
  expect not tab.is_visible("Delete Meadow")
  tab.visit("/trips")
  expect tab.count(css("tbody tr")) == 2
  expect tab.stored_file("log/trip-gorge-ana-2027-02-27-5.00") is none
  expect tab.stored_file("log/trip-meadow-flo-2027-02-27-5.00") is not none
}

test "today's reading outlasts a change to its stretch, unless that's a change of unit" {
  var book = small_log()
  book.trips.clear()
  tab = open_log(book, "/")
  enter_reading(tab, "5")
  for (unit, reading) in [("Feet", "5.00"), ("Meters", "")] {
    tab.click("Setup")
    tab.click("Edit Gorge")
    tab.type("The gauge reads in", unit)
    tab.click("Save stretch")
    tab.click("Today")
    expect tab.value("Today's reading") == reading
  }
}

test "a rapid's class is its own" {
  tab = open_small_log("/setup")
  tab.click("Edit Gorge")
  tab.type("Class of rapid 2", "Class V")
  tab.click("Save stretch")
  tab.click("Today")
  expect tab.texts(css(".map thead th")) == ["Level", "Gate class III", "Maw class V"]
}

test "a change of unit on one stretch leaves another's reading alone" {
  var book = small_log()
  book.trips.clear()
  tab = open_log(book, "/")
  enter_reading(tab, "5")
  tab.click("Setup")
  tab.click("Edit Meadow")
  tab.type("The gauge reads in", "Cubic feet a second")
  tab.click("Save stretch")
  expect tab.texts(css(".rule"))[1].contains("from 300 cfs below the reading to 600 cfs above")
  tab.click("Today")
  tab.type("Stretch", "Gorge")
  expect tab.value("Today's reading") == "5.00"
}

test "a yes to deleting an empty stretch doesn't take a trip that was logged meanwhile" {
  var book = small_log()
  book.trips.clear()
  tab = open_log(book, "/setup")
  tab.click("Delete Gorge")
  expect tab.has_text(role(:dialog), "Its 0 trips will go too")
  save_elsewhere(tab, :trip(trip(5)))
  tab.click("Delete stretch")
  expect tab.stored_file("log/trip-{trip(5).id}") is not none
}

test "a rapid that a guide skipped and wrote about has to stay" {
  var book = small_log()
  book.trips = [trip(5, maw: :skipped, maw_note: "Took out above it. There's a tree across.")]
  tab = open_log(book, "/setup")
  tab.click("Edit Gorge")
  expect tab.is_disabled("Remove rapid 2")
  tab.type("Name of rapid 2", "")
  expect refusal(tab, "Save stretch") == "Maw has trips on record, so it has to stay."
}
