// One boat that's logged twice, by its guide and by the trainee who was aboard.
import test_tabs { BrowserTab, css }
import ../keeping { Keeper }
import ../logbook { Guide, Logbook, Stretch, Trip }
import ../testing/fake_keeper { FakeKeeper }
import ../testing/fixtures { gorge, trip }
import ../testing/logs { anas_trips, office_of_three }
import ../testing/shown { counts, crew, differences, warnings }
import ../testing/steps { begin_trip, offer }
import ../testing/tabs { open_office }

with test_tabs, Keeper = FakeKeeper {}

const anas_flip = trip(5, maw: :flip, aboard: "cy")
const cys_entry = trip(5, maw: :flip, guide: "cy", role: :trainee)

test "a trainee who logs her ride too is warned, and can still save" {
  tab = open_office(book: office_of_three(trips: anas_trips + [anas_flip]))
  begin_trip(tab, "Bea", role: "Trainee", date: "2027-02-28", level: "5")
  tab.click("Mark the rest clean")
  expect warnings(tab).is_empty()
  tab.type("Guide's name", "Cy")
  tab.type("Date", "2027-02-27")
  expect warnings(tab).is_empty()
  tab.type("Date", "2027-02-28")
  expect warnings(tab)
    == ["Cy was aboard Ana's boat here on that day. Save this one only if it was another run."]
  tab.click("Save trip")
  expect tab.is_visible("Saved Cy's trip.") and counts(tab) == "Gate 0/4, Maw 1/4"
}

test "a guide is warned while her trainee is someone who has logged that day" {
  tab = open_office(book: office_of_three(trips: anas_trips + [cys_entry]))
  begin_trip(tab, "Ana", date: "2027-02-28", level: "5")
  tab.click("Mark the rest clean")
  expect warnings(tab).is_empty()
  tab.type("Trainee aboard", "Cy")
  expect warnings(tab) == [
    "Cy already has a trip here on that day. If she was aboard Ana's boat then, "
      + "save this one and delete Cy's entry.",
  ]
  tab.type("Trainee aboard", "Nobody")
  expect warnings(tab).is_empty()
}

test "a trainee's own entry is asked about, beside the trip that she rode on" {
  (answer, after, cy) = each(
    ("Same run", "Gate 0/3, Maw 1/3", "Cy 1 trip as a trainee"),
    ("Another run", "Gate 0/4, Maw 2/4", "Cy 2 trips as a trainee"),
  )
  file = Logbook {
    stretches: [Stretch { ..gorge, id: "c-gorge" }],
    guides: [Guide { id: "c", name: "Cy" }],
    trips: [Trip { ..cys_entry, stretch_id: "c-gorge", guide_id: "c" }],
  }

  tab = open_office(book: office_of_three(trips: anas_trips + [anas_flip]))
  expect offer(tab, file) == ["Possible repeat: 1 trip"] and warnings(tab).is_empty()
  expect differences(tab)
    == ["Guide Differs Ana Cy", "Role Differs Guide Trainee", "Trainee aboard Differs Cy Nobody"]
  tab.click(answer)
  tab.click("Add")
  expect counts(tab) == after and crew(tab).contains(cy)
  expect tab.screen().contains("Trouble on") == (answer == "Another run")
}

test "a guide's trip that repeats her trainee's entry says what the same run would cost" {
  tab = open_office(book: office_of_three(trips: anas_trips + [cys_entry]))
  expect offer(tab, office_of_three(trips: [anas_flip])) == ["Possible repeat: 1 trip"]
  expect warnings(tab) == [
    "“Same run” would cost Ana the trip. If Cy's entry is that ride, it's better to add this "
      + "trip with “Another run”, and delete Cy's entry in Trips.",
  ]
  tab.click("Another run")
  tab.click("Add")
  tab.click("Trips")
  tab.click("Delete Cy's trip on Feb 28, 2027")
  expect counts(tab) == "Gate 0/3, Maw 1/3"
  expect crew(tab) == "Ana, 3 trips, Cy 1 trip as a trainee, with Ana, Yet to run: Bea."
}

test "a guide who has that day's trip here too isn't told that she's sure to lose it" {
  tab = open_office(book: office_of_three(trips: anas_trips + [cys_entry, trip(5.5)]))
  _ = offer(tab, office_of_three(trips: [anas_flip]))
  expect tab.count(css(".question table")) == 2
  expect warnings(tab)[0]
    .starts_with("“Same run” would cost Ana the trip, unless it's the one that she has here.")
}

test "a changed trip that puts the trainee aboard has no warning, though the form has one" {
  tab = open_office(book: office_of_three(trips: [trip(5), cys_entry]))
  expect offer(tab, office_of_three(trips: [trip(5, aboard: "cy")])) == ["Changed: 1 trip"]
  expect warnings(tab).is_empty()
  tab.click("Cancel")
  tab.click("Log a trip")
  tab.type("Date", "2027-02-28")
  tab.type("Trainee aboard", "Cy")
  expect warnings(tab) == [
    "Cy already has a trip here on that day. If she was aboard this boat then, "
      + "save this one and delete Cy's entry.",
  ]
}
