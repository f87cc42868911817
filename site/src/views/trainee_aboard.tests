// A trainee's ride, from the trip form to each screen that shows it.
import json
import test_tabs { BrowserTab, css, open_tab, role }
import ../backup
import ../entries { Entry }
import ../keeping { Keeper }
import ../logbook { Guide, Logbook, Trip }
import ../testing/fake_keeper { FakeKeeper }
import ../testing/fixtures { trip }
import ../testing/logs { anas_trips, office_log, office_of_three }
import ../testing/shown { counts, crew }
import ../testing/steps { backup_of, begin_trip, choose_file, enter_reading, finish_trip, refusal }
import ../testing/tabs { open_office, open_restored, save_elsewhere }

with test_tabs, Keeper = FakeKeeper {}

const ride = "Ana's trip on Feb 28, 2027"

fn open_after_ride() -> BrowserTab {
  open_office(book: office_of_three(trips: anas_trips + [trip(5.2, aboard: "cy")]))
}

fn correct(tab: BrowserTab, name: Str, aboard: Str) {
  tab.click("Trips")
  tab.click("Edit {name}")
  tab.type("Trainee aboard", aboard)
  tab.click("Save trip")
}

fn offered(tab: BrowserTab) -> Text { tab.texts(css(".trainee option")).join(" ") }

fn check_cys_ride(tab: BrowserTab) {
  expect crew(tab) == "Ana, 3 trips, Cy 1 trip as a trainee, with Ana, Yet to run: Bea."
  expect counts(tab) == "Gate 0/3, Maw 0/3"
  tab.click("Guides")
  expect tab.texts(css("thead th"))[2] == "5–6 ft"
  expect tab.texts(css("tbody tr"))
    == ["A Ana Current 3 Feb 28, 2027", "B Bea New here – Never", "C Cy Not current 1 Feb 28, 2027"]
  tab.click("Trips")
  expect tab.count(css("tbody tr")) == 3
  tab.type(css("input[type=search]"), "Cy")
  tab.press("enter")
  expect tab.texts(css("tbody tr")) == ["Feb 28, 2027 5.2 ft Ana with Cy aboard Guide 0 of 2 runs"]
}

test "a ride counts for the trainee on every screen, after a reload, and on a new computer" {
  tab = open_office(book: office_of_three(trips: anas_trips))
  begin_trip(tab, "Ana", date: "2027-02-28", level: "5.2", aboard: "Cy")
  finish_trip(tab)
  check_cys_ride(tab)
  tab.reload()
  check_cys_ride(tab)
  computer = open_restored(backup_of(tab), "new computer")
  computer.click("Today")
  enter_reading(computer, "5")
  check_cys_ride(computer)
}

test "rides put a trainee first in line, and never make her current" {
  tab = open_office(book: office_of_three(trips: anas_trips))
  for day in [20, 21] { correct(tab, "Ana's trip on Feb {day}, 2027", "Cy") }
  begin_trip(tab, "Ana", date: "2027-02-28", level: "5", aboard: "Bea")
  finish_trip(tab)
  expect crew(tab) == "Ana, 3 trips, Cy 2 trips as a trainee, with Ana, Bea 1 trip as a trainee"
}

test "a ride has to be recent, on similar water and through a rapid" {
  (date, level, outcome, shown) = each(
    ("2027-01-30", "6", "Clean", "3 trips, Cy 1 trip as a trainee, with Ana, Yet to run: Bea."),
    ("2027-01-29", "5", "Clean", "2 trips, Cy 1 trip too long ago, with Ana, Yet to run: Bea."),
    ("2027-02-28", "6.01", "Clean", "2 trips, Cy Only at other levels, with Ana, Yet to run: Bea."),
    ("2027-02-28", "5", "Portaged", "2 trips, Yet to run: Bea and Cy."),
  )
  tab = open_office(book: office_of_three(trips: anas_trips))
  begin_trip(tab, "Ana", date: date, level: level, aboard: "Cy")
  for rapid in ["Gate", "Maw"] { tab.click("{rapid}: {outcome}") }
  tab.click("Save trip")
  expect crew(tab) == "Ana, {shown}"
}

test "a ride follows its trip when that's corrected, deleted or brought back" {
  beas = "Ana, 3 trips, Bea 1 trip as a trainee, with Ana, Yet to run: Cy."
  tab = open_after_ride()
  correct(tab, ride, "Bea")
  expect crew(tab) == beas
  tab.click("Trips")
  tab.click("Delete {ride}")
  expect crew(tab) == "Ana, 2 trips, Yet to run: Bea and Cy."
  tab.click("Undo")
  expect crew(tab) == beas
  correct(tab, ride, "Nobody")
  expect crew(tab) == "Ana, 3 trips, Yet to run: Bea and Cy."
}

test "a guide can't be her own trainee or take one as a trainee, and the form keeps its answers" {
  tab = open_office(book: office_of_three(trips: anas_trips))
  begin_trip(tab, "Ana", date: "2027-02-28", level: "5", aboard: "Ana")
  tab.click("Mark the rest clean")
  tab.click("Maw: Swim")
  tab.type("Note on Maw", "Go left.")
  tab.type("Notes on the day", "Windy.")
  expect refusal(tab, "Save trip") == "The trip's own guide can't also be the trainee aboard."
  tab.type("Guide's name", "Bea")
  tab.type("Role", "Trainee")
  tab.type("Trainee aboard", "Cy")
  expect refusal(tab, "Save trip") == "A trip in the role of Trainee can't have a trainee aboard."
  expect tab.is_checked("Gate: Clean") and tab.is_checked("Maw: Swim")
  expect tab.value("Note on Maw") == "Go left." and tab.value("Notes on the day") == "Windy."
  tab.type("Role", "Guide")
  tab.click("Save trip")
  tab.click("Trips")
  expect tab.count(css("tbody tr")) == 3
  expect tab.texts(css("tbody tr"))[0]
    == "Feb 28, 2027 5 ft Bea with Cy aboard Guide 1 of 2 runs Windy. Maw: Go left."
  tab.click("Log a trip")
  expect tab.value("Trainee aboard") == "" and offered(tab) == "Nobody Ana Bea Cy"
}

test "a trainee who has left isn't offered for a new trip, and stays aboard an old one" {
  tab = open_after_ride()
  tab.click("Guides")
  tab.click("Edit Cy")
  tab.click("Still guiding here")
  tab.click("Save guide")
  expect crew(tab) == "Ana, 3 trips, Yet to run: Bea."
  tab.click("Log a trip")
  expect offered(tab) == "Nobody Ana Bea"
  tab.click("Cancel")
  tab.click("Trips")
  tab.click("Edit {ride}")
  expect tab.value("Trainee aboard") == "cy"
  tab.type("Notes on the day", "Windy.")
  tab.click("Save trip")
  expect tab.texts(css("tbody tr"))[0].contains("Ana with Cy aboard Guide 0 of 2 runs Windy.")

  // A slip of the thumb doesn't take her off the list.
  tab.click("Edit {ride}")
  tab.type("Trainee aboard", "Nobody")
  expect offered(tab) == "Nobody Ana Bea Cy"
}

test "the form still shows who was chosen, if another tab marks her as having left" {
  tab = open_office(book: office_of_three(trips: anas_trips))
  begin_trip(tab, "Ana", aboard: "Bea")
  save_elsewhere(tab, :guide(Guide { id: "bea", name: "Bea", is_active: false }))
  expect tab.value("Trainee aboard") == "bea"
}

test "a form that was left open doesn't erase a ride that another tab has added" {
  stale = open_office(book: office_of_three(trips: anas_trips + [trip(5)]))
  stale.click("Trips")
  stale.click("Edit {ride}")
  other = open_tab("/")
  correct(other, ride, "Cy")
  stale.click("Save trip")
  expect crew(other) == "Ana, 3 trips, Cy 1 trip as a trainee, with Ana, Yet to run: Bea."
}

test "a trainee who's missing from a backup is pointed out, and her ride goes to nobody" {
  tab = open_office()
  tab.click("Setup")
  choose_file(tab, backup.write(office_log(more: [trip(5, aboard: "cy")])).bytes)
  expect tab.has_text(role(:dialog), "A guide, a stretch or a rapid is missing for 1 of them.")
  tab.click("Replace")
  tab.click("Today")
  enter_reading(tab, "5")
  expect crew(tab) == "Ana, 3 trips, Yet to run: Bea."
  tab.click("Trips")
  tab.click("Edit {ride}")
  expect offered(tab) == "Nobody Ana Bea A guide who was removed"
  expect refusal(tab, "Save trip") == "The trainee aboard is no longer in the log. Choose again."
  tab.type("Trainee aboard", "Nobody")
  tab.click("Save trip")
  expect tab.texts(css("tbody tr"))[0] == "Feb 28, 2027 5 ft Ana Guide 0 of 2 runs"
}

test "Undo doesn't bring a ride into a log that hasn't its trainee" {
  tab = open_after_ride()
  tab.click("Trips")
  tab.click("Delete {ride}")
  tab.click("Setup")
  choose_file(tab, backup.write(office_log()).bytes)
  tab.click("Replace")
  tab.click("Undo")
  expect tab.is_visible("That trip's trainee is no longer in the log.")
  expect counts(tab) == "Gate 0/2, Maw 0/2"
}
