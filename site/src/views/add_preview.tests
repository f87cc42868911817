import test_tabs { css, open_tab, role }
import ../backup
import ../entries { Entry }
import ../example/example
import ../keeping { Keeper }
import ../levels { Unit }
import ../logbook { Guide, Logbook, Passage, Policy, Rapid, Stretch, Trip }
import ../testing/fake_keeper { FakeKeeper }
import ../testing/fixtures { gorge, today, trip }
import ../testing/logs { made_up_entry, office_log, office_of_three }
import ../testing/shown { counts }
import ../testing/steps { backup_of, enter_reading, offer, offer_text }
import ../testing/tabs { open_office, open_restored, save_elsewhere }

with test_tabs, Keeper = FakeKeeper {}

const nothing = "There's nothing to add or decide."

fn beas_log() -> Logbook {
  office_log(more: [trip(5.2, guide: "bea", days_ago: 2), trip(5.2, maw: :flip, guide: "bea")])
}

test "a phone's trips come in once, and the office's go the other way" {
  has_left = each(false, true)
  var book = office_log(more: [trip(5)])
  book.stretches[0].rapids[1].name = "The Maw"
  book.guides[1].is_active = not has_left
  tab = open_office(book: book)
  expect offer(tab, beas_log()) == ["New: 2 trips", "Already here: 2 trips"]
  expect tab.texts(css(".detail")) == ["Bea on Gorge 2 trips"]
  expect not tab.is_visible(nothing) and tab.count(css(".names, dialog .alert")) == 0
  tab.click("Add")
  expect tab.is_visible("Added 2 trips and replaced 0.")
  tab.reload()
  expect counts(tab) == "Gate 0/5, The Maw 1/5" and tab.value("Today's reading") == "5.00"
  expect tab.texts(css(".who b")) == if has_left { ["Ana"] } else { ["Ana", "Bea"] }
  expect tab.texts(css(".current .who b")).has("Bea") == not has_left
  expect offer(tab, beas_log()) == ["Already here: 4 trips"]
  expect tab.is_visible(nothing) and not tab.is_visible(role(:button, "Add"))
  tab.click("Close")

  phone = open_restored(backup.write(beas_log()), "phone")
  expect offer_text(phone, backup_of(tab)) == ["New: 1 trip", "Already here: 4 trips"]
  phone.click("Add")
  expect counts(phone) == "Gate 0/5, Maw 1/5"
}

// Cy started her own log, so none of its ids are the office's.
fn cys_log() -> Logbook {
  rapids = ["gate", "Ledge", "maw"].map(name => Rapid { id: "c-{name}", name, grade: :two })
  policy = Policy { ..gorge.policy, trips_needed: 1 }
  trips = [
    ("c-ANA", 4, Passage { outcome: :skipped }),
    ("c-Cy", 3, Passage { outcome: :swim }),
  ].map(((guide, days_ago, ledge)) => {
    passages = Map.of(rapids, rapid => {
      (rapid.id, if rapid.name == "Ledge" { ledge } else { Passage { outcome: :clean } })
    })

    Trip { ..trip(5, guide: guide, days_ago: days_ago, stretch: "c-gorge"), passages }
  })

  Logbook {
    stretches: [Stretch { ..gorge, id: "c-gorge", name: "gorge", policy, rapids }],
    guides: ["ANA", "Cy", "Dot"].map(name => Guide { id: "c-{name}", name }),
    trips,
  }
}

test "a log that was started apart is matched by name, and brings only what its trips need" {
  tab = open_office()
  expect offer(tab, cys_log()) == ["New: 2 trips"]
  expect tab.texts(css(".detail")) == ["Ana on Gorge 1 trip", "Cy on Gorge 1 trip"]
  expect tab.texts(css(".names li")) == ["Guide: Cy", "Rapid: Ledge, on Gorge"]
  tab.click("Add")
  expect counts(tab) == "Gate 0/4, Ledge 1/1, Maw 0/4"
  expect tab.texts(css(".current .who b")) == ["Ana"]
  expect tab.texts(css(".current li"))
    == ["A Ana Last on this water 4 days ago Didn't run Ledge on those trips 3 trips"]
  expect tab.texts(css(".learners li")) == ["C Cy 1 of 2 trips with Ana"]
  expect backup.parse(backup_of(tab)).guides.map(guide => guide.name) == ["Ana", "Bea", "Cy"]
  expect offer(tab, cys_log()) == ["Already here: 2 trips"]
}

test "a stretch in another unit stays out, and a new one comes whole" {
  var file = cys_log()
  file.stretches[0].unit = :meters
  upper = Stretch { ..file.stretches[0], id: "upper", name: "Upper", unit: :cubic_feet }
  file.stretches.push(upper)
  date = today.plus_days(4) else panic("that's a date")
  file.trips.push(Trip { ..file.trips[1], id: "early", stretch_id: "upper", level: 900, date })
  tab = open_office()
  expect offer(tab, file) == ["New: 1 trip", "Can't be placed: 2 trips"]
  expect tab.texts(css(".detail")) == [
    "Cy on Upper 1 trip",
    "Gorge is in feet here, but in meters in the file. Levels are never converted. 2 trips",
  ]
  expect tab.texts(css("dialog .alert")) == ["1 incoming trip is dated after today."]
  expect tab.texts(css(".names li"))
    == ["Guide: Cy", "Stretch: Upper, in cfs, with gate → Ledge → maw"]
  tab.click("Add")
  expect backup.parse(backup_of(tab)).stretches == [gorge, upper]

  // Upper has more rapids, but the office is still looking at Gorge.
  expect counts(tab) == "Gate 0/2, Maw 0/2" and tab.value("Today's reading") == "5.00"
  tab.type("Stretch", "Upper")
  expect tab.has_text(css(".misdated"), "1 trip on Upper is dated after today.")
}

test "a trip that can't be placed is given the first reason, of unit, guide, trainee and rapid" {
  var made = trip(5, guide: "gone", aboard: "gone too")
  made.passages["gone"] = Passage { outcome: :flip }
  tab = open_office(book: office_of_three())
  for (unit, theirs, reason) in [
    (
      Unit.meters,
      made,
      "Gorge is in feet here, but in meters in the file. Levels are never converted.",
    ),
    (Unit.feet, made, "The guide is missing from the file."),
    (Unit.feet, Trip { ..made, guide_id: "ana" }, "The trainee aboard is missing from the file."),
    (
      Unit.feet,
      Trip { ..made, guide_id: "ana", trainee_id: "cy" },
      "A rapid on Gorge is missing from the file.",
    ),
  ] {
    file = Logbook { ..office_of_three(trips: [theirs]), stretches: [Stretch { ..gorge, unit }] }
    expect offer(tab, file) == ["Can't be placed: 1 trip"]
    expect tab.texts(css(".detail")) == ["{reason} 1 trip"]
    tab.click("Close")
  }
}

test "a deleted trip stays out, even on a new computer, unless that was undone" {
  is_undone = each(false, true)
  tab = open_office()
  tab.click("Trips")
  tab.click("Delete Ana's trip on Feb 20, 2027")
  if is_undone { tab.click("Undo") }
  computer = open_restored(backup_of(tab), "new computer")
  expect offer(computer, office_log())
    == if is_undone {
      ["Already here: 2 trips"]
    } else {
      ["Already here: 1 trip", "Not wanted: 1 trip"]
    }

  computer.click("Close")
  expect counts(computer) == if is_undone { "Gate 0/2, Maw 0/2" } else { "Gate 0/1, Maw 0/1" }
}

test "a trip that only the phone deleted stays in the office" {
  phone = open_restored(backup.write(office_log()), "phone")
  phone.click("Trips")
  phone.click("Delete Ana's trip on Feb 20, 2027")
  tab = open_office()
  expect offer_text(tab, backup_of(phone)) == ["Already here: 1 trip"]
  tab.click("Close")
  expect counts(tab) == "Gate 0/2, Maw 0/2"
}

test "a stretch that was deleted comes back with only its new trips, and with no reading" {
  var book = office_log()
  book.stretches.push(Stretch { ..gorge, id: "meadow", name: "Meadow" })
  tab = open_office(book: book)
  tab.type("Stretch", "Gorge")
  enter_reading(tab, "5")
  tab.click("Setup")
  tab.click("Delete Gorge")
  tab.click("Delete stretch")
  expect offer(tab, beas_log()) == ["New: 2 trips", "Not wanted: 2 trips"]
  tab.click("Add")
  tab.type("Stretch", "Gorge")
  expect counts(tab) == "Gate 0/2, Maw 1/2" and tab.value("Today's reading") == ""
}

test "a new rapid has a page, and only the swim from the stretch that's ours" {
  var file = cys_log()
  file.stretches[0].rapids[1].name = "Ledge / Hole #2"
  ledge = Rapid { ..file.stretches[0].rapids[1], id: "ledge" }
  file.stretches.push(Stretch { ..gorge, name: "Canyon", rapids: [ledge] })
  passages = Map.of([ledge], it => (it.id, Passage { outcome: :swim }))
  file.trips.push(Trip { ..trip(5, guide: "c-Dot"), passages })
  tab = open_office()
  expect offer(tab, file) == ["New: 1 trip", "Can't be placed: 2 trips"]
  tab.click("Add")
  expect counts(tab) == "Ledge / Hole #2 1/1, Gate 0/2, Maw 0/2"
  tab.click(css(".map .name", text: ledge.name))
  expect tab.has_text(css("h1"), ledge.name)
}

test "the example can't be added or added to, and nor can a file that isn't a backup" {
  tab = open_office()
  before = backup_of(tab)
  expect offer(tab, example.log(today)).is_empty()
  expect tab.is_visible("That backup has the example's made-up trips, so it can't be added.")
  expect offer_text(tab, "[1, 2]").is_empty() and tab.is_visible("That isn't a Water Log backup.")
  expect backup_of(tab) == before

  visitor = open_tab("/setup", browser: "visitor")
  made_up = backup_of(visitor)
  expect offer(visitor, beas_log()).is_empty()
  expect visitor.is_visible(
    "Nothing can be added to the example. Start your own log, or restore a backup."
  )
  expect backup_of(visitor) == made_up
}

test "nothing is saved if another tab changes the log while the preview is open" {
  change = each(
    Entry.trip(trip(7)),
    :unwanted(beas_log().trips[3].id),
    :stretch(Stretch { ..gorge, unit: :meters }),
    made_up_entry(),
  )
  tab = open_office()
  _ = offer(tab, beas_log())
  save_elsewhere(tab, change)
  tab.click("Add")
  expect tab.is_visible(
    "Nothing was added, because the log changed while the preview was open. Try again."
  )
  expect not backup.parse(backup_of(tab)).trips.any(it => it.guide_id == "bea")
}

test "when two tabs preview one file, only the first to press Add saves it" {
  first = open_office()
  second = open_tab("/setup")
  expect offer(first, cys_log()) == offer(second, cys_log())
  first.click("Add")
  second.click("Add")
  expect first.screen().contains("Added 2 trips") and second.screen().contains("Nothing was added")
  expect counts(second) == "Gate 0/4, Ledge 1/1, Maw 0/4"
}

test "Cancel saves nothing, and nor does a full device" {
  button = each("Cancel", "Add")
  tab = open_office()
  before = backup_of(tab)
  _ = offer(tab, cys_log())
  if button == "Add" { tab.set_storage_full(true) }
  tab.click(button)
  expect not tab.screen().contains("Added")
  tab.reload()
  expect backup_of(tab) == before
}
