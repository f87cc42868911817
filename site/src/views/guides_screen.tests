import test_tabs { css, role, wait }
import ../keeping { Keeper }
import ../testing/fake_keeper { FakeKeeper }
import ../testing/fixtures { trip }
import ../testing/logs { small_log }
import ../testing/steps { enter_reading }
import ../testing/tabs { open_log, open_small_log }

with test_tabs, Keeper = FakeKeeper {}

test "each guide's trips on this stretch are counted by level" {
  tab = open_small_log()
  enter_reading(tab, "5")
  tab.click("Guides")
  expect tab.texts(css("thead th"))[2..7] == ["2–3 ft", "3–4 ft", "4–5 ft", "5–6 ft", "6–7 ft"]
  expect tab.texts(css("tbody tr")) == [
    "A Ana Current – – – 1 1 Feb 27, 2027",
    "B Bea Current Didn't run Maw – – 1 1 – Feb 26, 2027",
    "C Cy Not current – – 1 1 – Feb 24, 2027",
    "D Dot Not current – – – 1 – Jan 29, 2027",
    "E Eve Not current 3 – – – – Feb 20, 2027",
    "F Flo New here – – – – – Never",
    "G Gus Has left – – – 2 – Feb 22, 2027",
  ]
  expect tab.count(css("tbody .lately")) == 8
}

test "a guide who leaves drops out of the crew, but her trips stay on the map" {
  tab = open_small_log("/guides")
  tab.click("Edit Ana")
  tab.click("Still guiding here")
  tab.click("Save guide")
  tab.click(role(:link, "Today"))
  enter_reading(tab, "5")
  expect tab.texts(css(".current .who b")) == ["Bea"]
  expect tab.texts(css(".similar tr")) == ["Similar water 8 trips 0/8 3/6"]
}

test "a guide needs a name that nobody else has" {
  tab = open_small_log("/guides")
  tab.click("Add a guide")
  tab.click("Save guide")
  expect tab.is_visible("Enter a name.")
  tab.type("Name", " ana ")
  tab.click("Save guide")
  expect tab.is_visible("There's already a guide of that name.")
  tab.type("Name", "Ana B")
  tab.click("Save guide")
  expect tab.count(css("tbody tr")) == 8 and tab.count(role(:dialog)) == 0
}

test "a guide can be added in the middle of logging her trip" {
  tab = open_small_log()
  tab.click("Log a trip")
  tab.click("Maw: Flip")
  tab.click("New guide")
  tab.type("Name", "Hal")
  tab.click("Save guide")
  tab.type("Role", "Trainee")
  tab.type("Gauge level (ft)", "3")
  tab.click("Gate: Clean")
  tab.click("Save trip")
  tab.click("Trips")
  expect tab.texts(css("tbody tr"))[0] == "Mar 1, 2027 3 ft Hal Trainee 1 of 2 runs"
}

test "one recent trip marks a band as recent, whatever older ones are beside it" {
  var book = small_log()
  book.trips = [
    trip(4, days_ago: 30),
    trip(4.5, days_ago: 31),
    trip(5, days_ago: 31),
    trip(5.5, days_ago: 32),
    trip(5.9, days_ago: 33),
  ]
  tab = open_log(book, "/guides")
  expect tab.texts(css("tbody .lately")) == ["2"]
  expect tab.attribute(css("tbody .lately"), "aria-label") == "2 trips, 1 recent"
  expect tab.attribute(css("tbody .trips", text: "3"), "aria-label") == "3 trips, 0 recent"
}

test "nobody has a standing without a reading, and only a current guide's is green" {
  tab = open_small_log("/guides")
  expect tab.texts(css("tbody .badge")) == List<Text>.filled(6, "No reading") + ["Has left"]
  expect tab.count(css("tbody .success")) == 0
  tab.click(role(:link, "Today"))
  enter_reading(tab, "5")
  tab.click("Guides")
  expect tab.texts(css("tbody .success")) == ["Current", "Current"]
}

test "correcting the name of a guide who has left doesn't put her back in the crew" {
  tab = open_small_log("/guides")
  tab.click("Edit Gus")
  tab.type("Name", "Gustav")
  tab.click("Save guide")
  expect tab.texts(css("tbody tr"))[6].starts_with("G Gustav Has left")
}

test "a name is taken however its accents were typed" {
  var book = small_log()
  book.guides[0].name = "Élise"
  tab = open_log(book, "/guides")
  tab.click("Add a guide")
  for name in ["élise", "E\u{301}lise", "Élise\u{a0}"] {
    tab.type("Name", name)
    tab.click("Save guide")
    expect tab.is_visible("There's already a guide of that name.")
  }

  tab.type("Name", "Elise")
  tab.click("Save guide")
  expect tab.count(css("tbody tr")) == 8
}

test "the keyboard is told how many of a band's trips are recent" {
  var book = small_log()
  book.trips = [trip(4, guide: "bea", days_ago: 30), trip(4.5, guide: "bea", days_ago: 31)]
  tab = open_log(book, "/guides")
  tab.press_in("Edit Ana", "tab")
  wait(1s)
  expect tab.texts(role(:tooltip)) == ["2 trips, 1 recent"]
}
