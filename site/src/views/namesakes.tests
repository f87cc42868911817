// Guides, stretches and rapids that share a name, from the preview to what Today then shows.
import test_tabs { BrowserTab, css }
import ../backup
import ../keeping { Keeper }
import ../logbook { Guide, Logbook, Name, Outcome, Passage, Rapid, Stretch, Trip }
import ../testing/fake_keeper { FakeKeeper }
import ../testing/fixtures { gorge, trip }
import ../testing/logs { log_with_two_anas, office_of_three }
import ../testing/shown { counts, crew, differences }
import ../testing/steps { backup_of, enter_reading, offer, refusal, rename_guide }
import ../testing/tabs { open_office, open_restored }

with test_tabs, Keeper = FakeKeeper {}

fn with_outcome(made: Trip, rapid_id: Str, outcome: Outcome) -> Trip {
  var changed = made
  changed.passages[rapid_id] = Passage { outcome }
  changed
}

test "a new Ana's trips don't go to the office's Ana, and come in once she's renamed" {
  tab = open_office(book: office_of_three())
  expect offer(tab, log_with_two_anas()) == ["New: 1 trip", "Can't be placed: 3 trips"]
  expect tab.texts(css(".detail")) == [
    "Bea on Gorge 1 trip",
    "The name Ana could mean more than one guide. Rename Ana here, and add again. 3 trips",
  ]
  tab.click("Add")
  expect crew(tab) == "Bea 1 of 2 trips, Yet to run: Ana and Cy."

  rename_guide(tab, "Ana", "Ana Ruiz")
  expect offer(tab, log_with_two_anas()) == ["New: 3 trips", "Already here: 1 trip"]
  expect tab.texts(css(".names li")) == ["Guide: Ana"]
  tab.click("Add")
  expect crew(tab) == "Ana, 2 trips, Bea, 2 trips, Yet to run: Ana Ruiz and Cy."
}

test "a new Gorge isn't joined to the office's" {
  riffle = Rapid { id: "riffle", name: "Riffle", grade: :one }
  passages = Map.of([riffle], it => (it.id, Passage { outcome: :clean }))
  var file = office_of_three(trips: [3, 2].map(days_ago => Trip {
    ..trip(5, days_ago: days_ago, stretch: "new"),
    passages,
  }))

  file.stretches[0].name = "Upper Gorge"
  file.stretches.push(Stretch { ..gorge, id: "new", rapids: [riffle] })
  tab = open_office(book: office_of_three())
  expect offer(tab, file) == ["Can't be placed: 2 trips"]
  expect tab.texts(css(".detail")) == [
    "The name Gorge could mean more than one stretch. Rename Gorge here, and add again. 2 trips",
  ]
  tab.click("Close")
  expect backup.parse(backup_of(tab)) == office_of_three()
}

test "a flip at a new Maw doesn't count at the office's" {
  var file = office_of_three(trips: [
    with_outcome(trip(5, maw: :skipped, days_ago: 3), "new", :flip),
    with_outcome(trip(5, days_ago: 2), "new", :skipped),
  ])
  file.stretches[0].rapids[1].name = "Old Maw"
  file.stretches[0].rapids.push(Rapid { id: "new", name: "Maw", grade: :four })
  tab = open_office(book: office_of_three())
  expect offer(tab, file) == ["New: 1 trip", "Can't be placed: 1 trip"]
  expect tab.texts(css(".detail"))[1]
    == "The name Maw could mean more than one rapid on Gorge. Rename Maw here, and add again. 1 trip"
  tab.click("Add")
  expect counts(tab) == "Gate 0/1, Maw 0/1"
}

// A phone's own log, so none of its ids are the office's. Its one trip is a flip on February 21.
fn phones_log(guide_name: Name, rapid_name: Name = "Maw") -> Logbook {
  rapids = [
    Rapid { ..gorge.rapids[0], id: "p-gate" },
    Rapid { id: "p-maw", name: rapid_name, grade: :four },
  ].list()
  made = Trip { ..trip(5, guide: "p-ana", days_ago: 8, stretch: "p-gorge"), passages: Map() }
  Logbook {
    stretches: [Stretch { ..gorge, id: "p-gorge", rapids }],
    guides: [Guide { id: "p-ana", name: guide_name }],
    trips: [with_outcome(with_outcome(made, "p-gate", :clean), "p-maw", :flip)],
  }
}

fn open_with_devils_elbow() -> BrowserTab {
  var book = office_of_three(trips: [trip(5, maw: :flip, days_ago: 9)])
  book.guides[0].name = "Ana Ruiz"
  book.stretches[0].rapids[1].name = "Devil's Elbow"
  open_office(book: book)
}

test "a curly apostrophe and a doubled space make no new rapid or guide" {
  tab = open_with_devils_elbow()
  expect offer(tab, phones_log("Ana  Ruiz", rapid_name: "Devil’s Elbow")) == ["New: 1 trip"]
  expect tab.count(css(".names")) == 0
  tab.click("Add")
  expect crew(tab) == "Ana Ruiz, 2 trips, Yet to run: Bea and Cy."
  expect counts(tab) == "Gate 0/2, Devil's Elbow 2/2"
  expect tab.screen().contains("Trouble on 2 of 2 runs")
}

test "the forms refuse a name that looks like one that's taken" {
  tab = open_with_devils_elbow()
  tab.click("Guides")
  tab.click("Add a guide")
  for name in ["Ana\u{a0}Ruiz", "Ana Ruiz\u{200b}", "AnaRuiz"] {
    tab.type("Name", name)
    tab.click("Save guide")
    expect tab.is_visible("There's already a guide of that name.") == (name != "AnaRuiz")
  }

  expect tab.count(css("tbody tr")) == 4
  tab.click("Setup")
  tab.click("Edit Gorge")
  tab.click("Add a rapid")
  tab.type("Name of rapid 3", "Devil’s Elbow")
  tab.click("Save stretch")
  expect tab.is_visible("Two rapids are called Devil’s Elbow.")
  tab.type("Name of rapid 3", "Devils Elbow")
  tab.click("Save stretch")
  expect tab.is_visible("Gate → Devil's Elbow → Devils Elbow")
}

test "a log that has two names that look the same keeps both, and a third matches neither" {
  var book = office_of_three(trips: [trip(5), trip(5, guide: "bea", days_ago: 2)])
  book.guides = [Guide { id: "ana", name: "Ana Ruiz" }, Guide { id: "bea", name: "Ana  Ruiz" }]
  tab = open_restored(backup.write(book), "office")
  tab.click("Today")
  enter_reading(tab, "5")
  expect crew(tab) == "Ana Ruiz 1 of 2 trips, Ana Ruiz 1 of 2 trips"
  expect offer(tab, book) == ["Already here: 2 trips"]
  tab.click("Close")
  expect offer(tab, phones_log("ana ruiz")) == ["Can't be placed: 1 trip"]
  tab.click("Close")

  // The one with two spaces is listed first.
  tab.click("Guides")
  tab.click(css("tbody tr:first-child button"))
  tab.type("Name", "Ana Soto")
  tab.click("Save guide")
  expect offer(tab, phones_log("ana ruiz")) == ["New: 1 trip"]
  tab.click("Add")
  expect crew(tab) == "Ana Ruiz, 2 trips, Ana Soto 1 of 2 trips, with Ana Ruiz"
}

test "one of a look-alike pair is marked as having left only once her name differs" {
  guides = [Guide { id: "ana", name: "Ana Ruiz" }, Guide { id: "bea", name: "Ana  Ruiz" }].list()
  tab = open_restored(backup.write(Logbook { ..office_of_three(), guides }), "office")
  tab.click("Guides")
  tab.click(css("tbody tr:first-child button"))
  tab.click("Still guiding here")
  expect refusal(tab, "Save guide") == "There's already a guide of that name."
  tab.type("Name", "Ana Soto")
  tab.click("Save guide")
  expect tab.texts(css("tbody tr"))
    == ["AR Ana Ruiz No reading Never", "AS Ana Soto Has left Never"]
}

test "a trip by the other of two Anas differs in its guide, though both sides read the same" {
  guides = [Guide { id: "ana", name: "Ana" }, Guide { id: "other", name: "Ana" }].list()
  book = Logbook { ..office_of_three(trips: [trip(5)]), guides }
  tab = open_restored(backup.write(book), "office")
  expect offer(tab, Logbook { ..book, trips: [Trip { ..trip(5), guide_id: "other" }] })
    == ["Changed: 1 trip"]
  expect differences(tab) == ["Guide Differs Ana Ana"]
}

test "so does a trip with the other of two Cys aboard, or on the other of two Gorges" {
  var book = office_of_three(trips: [trip(5, aboard: "cy")])
  book.guides[1].name = "Cy"
  book.stretches.push(Stretch { ..gorge, id: "other" })
  theirs = Trip { ..trip(5, aboard: "bea"), stretch_id: "other" }
  tab = open_office(book: book)
  expect offer(tab, Logbook { ..book, trips: [theirs] }) == ["Changed: 1 trip"]
  expect differences(tab)[..2] == ["Stretch Differs Gorge Gorge", "Trainee aboard Differs Cy Cy"]
}
