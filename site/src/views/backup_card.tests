import random
import test_tabs { BrowserTab, css, open_tab, role }
import ../keeping { Keeper }
import ../logbook { Logbook, Outcome, Passage }
import ../testing/fake_keeper { FakeKeeper }
import ../testing/fixtures { trip }
import ../testing/logs { small_log }
import ../testing/steps { backup_of, choose_file, enter_reading }
import ../testing/tabs { open_log, open_small_log }

with test_tabs, Keeper = FakeKeeper {}

test "a backup carries the log to another browser" {
  office = open_small_log("/setup")
  office.click("Download a backup")
  file = office.downloads()[0]
  expect file.name == "water-log-2027-03-01.json"
  phone = open_tab("/setup", browser: "phone")
  choose_file(phone, file.body)
  expect phone.has_text(role(:dialog), "The backup has 14 trips. The log here has 352 trips")
  phone.click("Replace")
  expect phone.is_visible("Restored 14 trips.")
  phone.visit("/")
  office.visit("/")
  expect phone.screen() == office.screen()
}

test "the wrong file, or a change of mind, leaves the log alone" {
  tab = open_small_log("/setup")
  tab.click("Download a backup")
  tab.click("Delete Meadow")
  tab.click("Delete stretch")
  choose_file(tab, "[1, 2]".bytes)
  expect tab.is_visible("That isn't a Water Log backup.")
  choose_file(tab, tab.downloads()[0].body)
  tab.click("Cancel")
  expect tab.texts(css(".stretch h2")) == ["Gorge"]
}

test "a restored log keeps no reading and no torn record from the one that it replaced" {
  tab = open_small_log()
  enter_reading(tab, "5")
  tab.store_file("log/trip-torn", "\{".bytes)
  var book = small_log()
  book.stretches[0].unit = :meters
  tab.click("Setup")
  choose_file(tab, backup.write(book).bytes)
  expect tab.count(css(".alert")) == 1
  tab.click("Replace")
  tab.visit("/")
  expect tab.value("Today's reading") == "" and tab.count(css(".alert")) == 0
}

test "a backup of the example is still called an example" {
  tab = open_tab("/setup")
  tab.click("Download a backup")
  choose_file(tab, tab.downloads()[0].body)
  tab.click("Replace")
  expect tab.is_visible("Start your own log")
}

test "one torn record doesn't make every later backup useless" {
  office = open_small_log("/setup")
  office.store_file("log/guide-ana", "\{".bytes)
  office.click("Download a backup")
  phone = open_tab("/setup", browser: "phone")
  choose_file(phone, office.downloads()[0].body)
  expect phone.has_text(css("body"), "The backup has 14 trips.")
  expect phone.has_text(role(:dialog), "A guide, a stretch or a rapid is missing for 2 of them.")
  phone.click("Replace")
  phone.visit("/trips")
  expect phone.texts(css("tbody tr"))[0]
    == "Feb 27, 2027 5 ft A guide who was removed Guide 1 of 2 runs Maw: Go left."
}

test "a backup isn't restored without a word if one of its flips is at no rapid" {
  var book = small_log()
  book.trips[0].passages["mow"] = Passage { outcome: :flip }
  book.trips[1].passages["gone"] = Passage { outcome: :skipped }
  tab = open_tab("/setup")
  choose_file(tab, backup.write(book).bytes)
  expect tab.has_text(role(:dialog), "A guide, a stretch or a rapid is missing for 1 of them.")
}

test "a note on a skipped rapid that's gone is counted as missing, and its trip is restored" {
  var book = Logbook { ..small_log(), trips: [trip(5), trip(6)] }
  book.trips[0].passages["gone"] = Passage { outcome: :skipped, note: "Tree across the left" }
  book.trips[1].passages["gone"] = Passage { outcome: :skipped }
  tab = open_tab("/setup")
  choose_file(tab, backup.write(book).bytes)
  expect tab.has_text(role(:dialog), "A guide, a stretch or a rapid is missing for 1 of them.")
  tab.click("Replace")
  tab.reload()
  tab.click("Download a backup")
  expect tab.downloads()[0].body == backup.write(book).bytes
}

// The ids are some that a file could have, and that storage might mix up or refuse.
test "whatever a backup's trips lack, the question counts them, and all of them are restored" {
  var rng = random.new(each(0..20))
  var book = Logbook { ..small_log(), trips: [] }, lacking = 0
  for id in ["", " ", "%2F", "/", "A", "a", "a/b", "example", "é"] {
    var made = trip(5)
    made.id = id
    flaw = rng.below(12)
    if flaw == 0 { made.guide_id = "gone" }
    if flaw == 1 { made.stretch_id = "gone" }
    if flaw == 2 {
      made.passages["gone"] = Passage { outcome: Outcome.all[rng.below(6)] }
    }

    if flaw == 3 {
      made.passages["gone"] = Passage { outcome: :skipped, note: "Log jam." }
    }

    if flaw == 4 {
      made.passages["gone"] = Passage { outcome: :skipped, note: " " }
    }

    if flaw <= 3 { lacking += 1 }
    book.trips.push(made)
  }

  tab = open_small_log("/setup")
  choose_file(tab, backup.write(book).bytes)
  expect tab.has_text(role(:dialog), "missing") == (lacking > 0)
  expect lacking == 0 or tab.has_text(role(:dialog), "is missing for {lacking} of them.")
  tab.click("Replace")
  tab.reload()
  tab.click("Download a backup")
  expect tab.downloads()[0].body == backup.write(book).bytes
}

test "the question counts the trips that are dated after today, on whatever stretch" {
  var book = small_log()
  book.trips.push(trip(5, days_ago: 0))
  tab = open_tab("/setup")
  choose_file(tab, backup.write(book).bytes)
  expect not tab.has_text(role(:dialog), "after today")
  tab.click("Cancel")
  for id in ["gorge", "meadow", "gone"] { book.trips.push(trip(5, days_ago: -1, stretch: id)) }

  choose_file(tab, backup.write(book).bytes)
  expect tab.has_text(role(:dialog), ". 3 trips are dated after today.")
}

test "a log that can't be read isn't downloaded as an empty backup" {
  tab = open_tab("/setup")
  tab.store_file("log/stretch-torn", "\{".bytes)
  tab.click("Download a backup")
  expect tab.downloads().is_empty()
  expect tab.is_visible("There's no log here that can be backed up.")
}

test "until the browser agrees to keep the log, Setup says that only a backup protects it" {
  expect open_small_log("/setup").is_visible(
    "This browser hasn't agreed to keep the log, and may clear it. Only a backup protects it."
  )
}

test "a trip that's deleted is remembered, alone or with its stretch, unless that's undone" {
  tab = open_small_log("/trips")
  tab.click("Delete Bea's trip on Feb 26, 2027")
  tab.click("Undo")
  tab.click("Delete Ana's trip on Feb 27, 2027")
  tab.click("Setup")
  tab.click("Delete Meadow")
  tab.click("Delete stretch")
  tab.reload()
  expect backup.parse(backup_of(tab)).unwanted
    == ["gorge-ana-2027-02-27-5.00", "meadow-flo-2027-02-27-5.00", "meadow-flo-2027-02-28-5.00"]
}

test "a restore replaces the memory of unwanted trips, and an old backup has none" {
  tab = open_log(Logbook { ..small_log(), unwanted: ["ours"] }, "/setup")
  choose_file(tab, backup.write(Logbook { ..small_log(), unwanted: ["theirs"] }).bytes)
  tab.click("Replace")
  expect backup.parse(backup_of(tab)).unwanted == ["theirs"]
  old_backup = backup.write(small_log()).replace(`,"unwanted":[]`, "")
  expect not old_backup.contains("unwanted")
  choose_file(tab, old_backup.bytes)
  tab.click("Replace")
  expect backup.parse(backup_of(tab)).unwanted.is_empty()
}
