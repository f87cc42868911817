// Guides, stretches and rapids that share a name, from the preview to what Today then shows.
import test_tabs { BrowserTab, css }
import ../backup
import ../fixtures { gorge, trip }
import ../keeping { FakeKeeper, Keeper }
import ../logbook { Guide, Logbook, Outcome, Passage, Rapid, Stretch, Trip }
import ./office { backup_of, counts, crew, offer, office_of_three, open_office }

with test_tabs, Keeper = FakeKeeper {}

fn rename_guide(tab: BrowserTab, name: Str, new_name: Str) {
  tab.click("Guides")
  tab.click("Edit {name}")
  tab.type("Name", new_name)
  tab.click("Save guide")
}

fn with_outcome(made: Trip, rapid_id: Str, outcome: Outcome) -> Trip {
  var changed = made
  changed.passages[rapid_id] = Passage { outcome }
  changed
}

// A phone that was restored from the office has renamed Ana, and added another.
pub fn log_with_two_anas() -> Logbook {
  var file = office_of_three(trips: [
    trip(5, guide: "new-ana", days_ago: 3),
    trip(5, guide: "new-ana", days_ago: 2),
    trip(5, guide: "bea", days_ago: 4),
    trip(5, guide: "bea", aboard: "new-ana"),
  ])
  file.guides[0].name = "Ana Ruiz"
  file.guides.push(Guide { id: "new-ana", name: "Ana" })
  file
}

test "a new Ana's trips don't go to the office's Ana, and come in once she's renamed" {
  tab = open_office(book: office_of_three())
  expect offer(tab, log_with_two_anas()) == ["New: 1 trip", "Can't be placed: 3 trips"]
  expect tab.texts(css(".detail")) == [
    "Bea on Gorge 1 trip",
    "The name Ana could mean more than one guide. Rename Ana here, and add again. 3 trips",
  ]
  tab.click("Add")
  expect crew(tab) == "Bea 1 of 2 trips, Yet to run: Ana and Cy."

  rename_guide(tab, "Ana", "Ana Ruiz")
  expect offer(tab, log_with_two_anas()) == ["New: 3 trips", "Already here: 1 trip"]
  expect tab.texts(css(".names li")) == ["Guide: Ana"]
  tab.click("Add")
  expect crew(tab) == "Ana, 2 trips, Bea, 2 trips, Yet to run: Ana Ruiz and Cy."
}

test "a new Gorge isn't joined to the office's" {
  riffle = Rapid { id: "riffle", name: "Riffle", grade: :one }
  passages = Map.of([riffle], it => (it.id, Passage { outcome: :clean }))
  var file = office_of_three(trips: [3, 2].map(days_ago => Trip {
    ..trip(5, days_ago: days_ago, stretch: "new"),
    passages,
  }))

  file.stretches[0].name = "Upper Gorge"
  file.stretches.push(Stretch { ..gorge, id: "new", rapids: [riffle] })
  tab = open_office(book: office_of_three())
  expect offer(tab, file) == ["Can't be placed: 2 trips"]
  expect tab.texts(css(".detail")) == [
    "The name Gorge could mean more than one stretch. Rename Gorge here, and add again. 2 trips",
  ]
  tab.click("Close")
  expect backup.parse(backup_of(tab)) == office_of_three()
}

test "a flip at a new Maw doesn't count at the office's" {
  var file = office_of_three(trips: [
    with_outcome(trip(5, maw: :skipped, days_ago: 3), "new", :flip),
    with_outcome(trip(5, days_ago: 2), "new", :skipped),
  ])
  file.stretches[0].rapids[1].name = "Old Maw"
  file.stretches[0].rapids.push(Rapid { id: "new", name: "Maw", grade: :four })
  tab = open_office(book: office_of_three())
  expect offer(tab, file) == ["New: 1 trip", "Can't be placed: 1 trip"]
  expect tab.texts(css(".detail"))[1]
    == "The name Maw could mean more than one rapid on Gorge. Rename Maw here, and add again. 1 trip"
  tab.click("Add")
  expect counts(tab) == "Gate 0/1, Maw 0/1"
}
