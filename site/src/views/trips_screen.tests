import test_tabs { BrowserTab, css, open_tab }
import ../backup
import ../keeping { Keeper }
import ../logbook { Passage, Trip }
import ../testing/fake_keeper { FakeKeeper }
import ../testing/fixtures { trip }
import ../testing/logs { office_of_three, small_log }
import ../testing/shown { counts, crew }
import ../testing/steps { backup_of, enter_reading }
import ../testing/tabs { open_log, open_restored, open_small_log }

with test_tabs, Keeper = FakeKeeper {}

test "the stretch's trips are listed newest first, each with its trouble out of its runs" {
  tab = open_small_log("/trips")
  rows = tab.texts(css("tbody tr"))
  expect rows.size == 12
  expect rows[0] == "Feb 27, 2027 5 ft Ana Guide 1 of 2 runs Maw: Go left."
  expect rows[1] == "Feb 26, 2027 4.5 ft Bea Guide 0 of 1 run"
  expect tab.count(css("tbody .outcome-portaged")) == 2
}

test "a corrected trip takes the place of the old one" {
  tab = open_small_log("/trips")
  tab.click("Edit Ana's trip on Feb 27, 2027")
  expect tab.is_checked("Maw: Flip") and tab.value("Note on Maw") == "Go left."
  expect tab.count(css("dialog .alert")) == 0
  tab.type("Gauge level (ft)", "6.5")
  tab.click("Maw: Scrappy")
  tab.click("Save trip")
  tab.click("Today")
  expect tab.texts(css(".bands tr"))[1..3] == ["6–7 ft 2 trips 0/2 1/2", "5–6 ft 5 trips 0/5 1/4"]
}

test "a correction keeps a flip at a rapid that the stretch no longer lists" {
  var made = trip(5)
  made.passages["gone"] = Passage { outcome: :flip, note: "Tree across the left" }
  tab = open_restored(backup.write(office_of_three(trips: [made])), "office")
  tab.click("Trips")
  tab.click("Edit Ana's trip on Feb 28, 2027")
  tab.type("Notes on the day", "Cold")
  tab.click("Gate: Swim")
  tab.click("Save trip")
  made.note = "Cold"
  made.passages["gate"] = Passage { outcome: :swim }
  expect backup.parse(backup_of(tab)).trips == [made]
  expect counts(tab) == "Gate 1/1, Maw 0/1"
}

test "a trip that reached only an unlisted rapid can be corrected, and gains no record" {
  passages = Map.of(["gone"], id => (Text(id), Passage { outcome: :flip }))
  made = Trip { ..trip(5), passages }
  tab = open_restored(backup.write(office_of_three(trips: [made])), "office")
  tab.click("Trips")
  tab.click("Edit Ana's trip on Feb 28, 2027")
  expect tab.is_checked("Gate: Skipped") and tab.is_checked("Maw: Skipped")
  tab.type("Notes on the day", "Cold")
  tab.click("Save trip")
  expect tab.texts(css("tbody .count")) == ["No runs"]
  expect backup.parse(backup_of(tab)).trips == [Trip { ..made, note: "Cold" }]
  tab.click("Today")
  enter_reading(tab, "5")
  expect crew(tab) == "Yet to run: Ana, Bea, and Cy."
}

test "a correction leaves alone a note that its field can't show as it is" {
  made = trip(5, note: " Cold.\r\nWindy. ", maw_note: "Go left.\nThen right. ")
  tab = open_log(office_of_three(trips: [made]), "/trips")
  tab.click("Edit Ana's trip on Feb 28, 2027")
  tab.click("Note on Maw")
  tab.click("Notes on the day")
  tab.click("Maw: Swim")
  tab.click("Save trip")
  var after = made
  after.passages["maw"] = Passage { outcome: :swim, note: "Go left.\nThen right. " }
  expect backup.parse(backup_of(tab)).trips == [after]
}

test "a former guide's trip can be corrected, and stays hers" {
  tab = open_small_log("/trips")
  tab.click("Edit Gus's trip on Feb 22, 2027")
  tab.click("Gate: Pin")
  tab.click("Save trip")
  expect tab.texts(css("tbody tr")).has("Feb 22, 2027 5.8 ft Gus Guide 1 of 2 runs")
}

test "deleting a level's only trip makes it unknown again, until that's undone" {
  tab = open_small_log("/trips")
  tab.click("Delete Ana's trip on Jan 30, 2027")
  tab.click("Today")
  expect tab.texts(css(".bands tr"))[0] == "6 ft and up Unknown: no trips on record"
  tab.click("Undo")
  expect tab.texts(css(".bands tr"))[1] == "6–7 ft 1 trip 0/1 1/1"
}

// Deletes a log's only trip, and opens its stretch's form while Undo is still on offer.
fn delete_and_edit(only: Trip) -> BrowserTab {
  var book = small_log()
  book.trips = [only]
  tab = open_log(book, "/trips")
  tab.click("Delete Ana's trip on Feb 28, 2027")
  tab.click("Setup")
  tab.click("Edit Gorge")
  tab
}

fn save_and_undo(tab: BrowserTab) {
  tab.click("Save stretch")
  tab.click("Undo")
  tab.click("Today")
}

test "Undo doesn't turn a trip at 5 ft into one at 5 m" {
  tab = delete_and_edit(trip(5))
  tab.type("The gauge reads in", "Meters")
  save_and_undo(tab)
  expect tab.texts(css(".bands tr")) == ["Any level Unknown: no trips on record"]
  expect tab.is_visible("That trip no longer fits its stretch, whose unit or rapids have changed.")
}

test "Undo doesn't bring a trip back without its flip" {
  tab = delete_and_edit(trip(5, maw: :flip))
  tab.click("Remove rapid 2")
  save_and_undo(tab)
  expect tab.texts(css(".bands tr")) == ["Any level Unknown: no trips on record"]
  expect tab.is_visible("That trip no longer fits its stretch, whose unit or rapids have changed.")
}

test "Undo outlasts a change to the stretch that the trip doesn't depend on" {
  tab = delete_and_edit(trip(5, maw: :skipped, gate: :swim))
  tab.type("Name of the stretch", "Canyon")
  tab.click("Remove rapid 2")
  save_and_undo(tab)
  expect tab.texts(css(".bands tr"))[1] == "5–6 ft 1 trip 1/1"
}

test "a trip that ran no rapid isn't given a clean record" {
  var book = small_log()
  book.trips = [trip(5, maw: :portaged, gate: :skipped)]
  expect open_log(book, "/trips").texts(css("tbody .count")) == ["No runs"]
}

test "a form that was left open doesn't erase a flip that another tab has added" {
  stale = open_small_log("/trips")
  stale.click("Edit Bea's trip on Feb 26, 2027")
  other = open_tab("/trips")
  other.click("Edit Bea's trip on Feb 26, 2027")
  other.click("Gate: Flip")
  other.click("Save trip")
  stale.type("Notes on the day", "Windy.")
  stale.click("Save trip")
  expect other.texts(css("tbody tr"))[1] == "Feb 26, 2027 4.5 ft Bea Guide 1 of 1 run"
  expect stale.value("Notes on the day") == "Windy."
}
