import random
import test_tabs { BrowserTab, css, open_tab, role, wait }
import time { Date }
import ../backup
import ../keeping { Keeper }
import ../logbook { Trip }
import ../testing/fake_keeper { FakeKeeper }
import ../testing/fixtures { today, trip }
import ../testing/logs { log_with_two_anas, portage_log, small_log }
import ../testing/steps {
  backup_of, begin_trip, choose_file, enter_reading, finish_trip, offer, start_own_log,
}
import ../testing/tabs { open_log, open_small_log, save_elsewhere }

with test_tabs, Keeper = FakeKeeper {}

test "an outfitter goes from the example to a first current guide" {
  tab = open_tab("/")
  start_own_log(tab, trips_needed: "1")
  expect tab.texts(css("h1")) == ["Narrows"] and tab.value("Today's reading") == ""
  expect tab.is_visible("Your log is ready for its first trip.")
  enter_reading(tab, "3.2")
  tab.click("Log a trip")
  tab.click("New guide")
  tab.type("Name", "Ida")
  tab.click("Save guide")
  tab.type("Role", "Trip leader")
  tab.click("Chute: Swim")
  tab.click("Save trip")
  tab.reload()
  expect tab.texts(css(".current .who")) == ["Ida Last on this water today"]
  expect tab.texts(css(".bands tr"))[1] == "3–4 ft 1 trip 1/1"
  expect not tab.is_visible("Start your own log")
}

test "an example that has been changed is still an example, and none of it is left behind" {
  tab = open_tab("/trips")
  tab.click("Delete June Park's trip on Feb 28, 2027")
  start_own_log(tab)
  tab.click("Erase")
  tab.click("Undo")
  expect tab.is_visible("That trip's guide or stretch is no longer in the log.")
  tab.visit("/guides")
  expect tab.is_visible("Add your first guide.")
}

test "a tab that's still on the example can't clear or add to the log that another has started" {
  starting = open_tab("/")
  logging = open_tab("/")
  starting.click("Start your own log")
  logging.click("Log a trip")
  start_own_log(open_tab("/"))
  expect starting.count(role(:dialog)) == 0
  logging.click("Save trip")
  expect logging.is_visible("This stretch is no longer in the log.")
}

test "a record that can't be read is owned up to" {
  tab = open_small_log()
  tab.store_file("log/trip-torn", "\{".bytes)
  expect tab.has_text(css(".alert"), "1 saved record couldn't be read")
}

test "a log that can't be read at all isn't passed off as the example" {
  tab = open_tab("/")
  expect tab.is_visible("Start your own log")
  tab.store_file("log/trip-torn", "\{".bytes)
  tab.reload()
  expect tab.has_text(css(".alert.warning"), "1 saved record couldn't be read")
  expect not tab.is_visible("Start your own log")
}

test "a trip that's deleted from the example stays deleted" {
  tab = open_tab("/trips")
  tab.click("Delete June Park's trip on Feb 28, 2027")
  tab.reload()
  expect tab.is_visible("Start your own log")
  expect not tab.is_visible("Delete June Park's trip on Feb 28, 2027")
}

test "trips that were logged in the example are counted, and erased only after a yes" {
  tab = open_tab("/trips")
  begin_trip(tab, "Walt Jessen")
  finish_trip(tab)
  start_own_log(tab)
  expect tab.has_text(css("body"), "You've logged 1 trip in it.")
  tab.click("Keep them")
  expect tab.is_visible("Edit Walt Jessen's trip on Mar 1, 2027")
  tab.click("Save stretch")
  tab.click("Erase")
  expect tab.texts(css("h1")) == ["Narrows"]
}

test "a log is called the example if it has even one made-up trip, however that got there" (
  seed: u32,
) {
  made_up = example.log(today)
  var rng = random.new(seed)
  var book = Logbook { ..made_up, trips: small_log().trips[..rng.below(3)] }
  count = rng.below(3)
  for _ in 0..count {
    book.trips.push(made_up.trips[rng.below(made_up.trips.size)])
  }

  expect open_log(book, "/setup").is_visible("Start your own log") == (count > 0)
}

fn delete_stretch(tab: BrowserTab, name: Str) {
  tab.click("Setup")
  tab.click("Delete {name}")
  tab.click("Delete stretch")
}

fn is_called_example(tab: BrowserTab) -> Bool {
  expect tab.is_visible("Start your own log") == tab.screen().contains("This is an example")
  tab.is_visible("Start your own log")
}

test "once both of the example's stretches are deleted, the log is the outfitter's own" {
  tab = open_tab("/setup")
  tab.click("Add a stretch")
  tab.type("Name of the stretch", "Mine")
  tab.type("Name of rapid 1", "Chute")
  tab.click("Save stretch")
  delete_stretch(tab, "Lower Valley")
  expect is_called_example(tab) and Keeper.ask never called
  delete_stretch(tab, "Tamarack Gorge")
  expect not is_called_example(tab) and Keeper.ask called
  tab.reload()
  expect not is_called_example(tab)
  expect offer(tab, log_with_two_anas()) == ["New: 4 trips"]
  tab.click("Add")
  expect tab.is_visible("Added 4 trips and replaced 0.")
}

// The ways that a log can lose a made-up trip, or get one.
type Turn = delete_trip | delete_and_undo | delete_stretch | restore_own | restore_made_up | reload

test "whatever is done to it, a log is the example exactly when it has a made-up trip" {
  (first, second, has_marker) = (each(Turn.all), each(Turn.all), each(false, true))
  made_up = example.log(today).trips.filter(it => it.stretch_id == "gorge")[..1]
  own = Logbook { ..small_log(), guides: example.log(today).guides, trips: [] }
  tab = open_log(Logbook { ..own, trips: made_up }, "/setup")

  // Older logs that began as the example have this.
  if has_marker { save_elsewhere(tab, :example) }

  for turn in [first, second] {
    match turn {
      :delete_trip | :delete_and_undo => {
        tab.click("Trips")
        delete = css("tbody button[aria-label^=Delete]")
        if tab.count(delete) == 0 { continue }
        tab.click(delete)
        if turn == :delete_and_undo { tab.click("Undo") } else { tab.reload() }
      }
      :delete_stretch => if tab.is_visible("Delete Gorge") { delete_stretch(tab, "Gorge") }
      :restore_own | :restore_made_up => {
        tab.click("Setup")
        file = Logbook { ..own, trips: if turn == :restore_own { [] } else { made_up } }
        choose_file(tab, backup.write(file).bytes)
        tab.click("Replace")
      }
      :reload => tab.reload()
    }

    has_made_up = backup.parse(backup_of(tab)).trips.any(it => it.id == made_up[0].id)
    expect is_called_example(tab) == has_made_up
  }
}

const misdated_warning = "1 trip on Gorge is dated after today. It counts on the map, but not as experience. Check it in Trips."

test "a trip that's dated 2051 is restored and counted, with a warning until it's corrected" {
  var book = portage_log()
  book.trips.push(Trip { ..trip(9), date: Date { year: 2051, month: 3, day: 1 } })
  tab = open_tab("/setup")
  choose_file(tab, backup.write(book).bytes)
  expect tab.has_text(role(:dialog), "The backup has 8 trips. 1 trip is dated after today.")
  tab.click("Replace")
  for address in ["/setup", "/rapids", "/rapids/maw", "/guides", "/trips", "/nowhere", "/"] {
    tab.visit(address)
    expect tab.texts(css(".misdated")) == [misdated_warning]
  }

  expect tab.texts(css(".bands tr"))[1] == "9–10 ft 1 trip 0/1 0/1"
  tab.type("Stretch", "Meadow")
  expect tab.count(css(".misdated")) == 0
  tab.type("Stretch", "Gorge")
  tab.click("Check it in Trips.")
  expect tab.texts(css("tbody tr")).filter(row => row.contains("After today"))
    == ["Mar 1, 2051 After today 9 ft Ana Guide 0 of 2 runs"]
  tab.click("Edit Ana's trip on Mar 1, 2051")
  tab.type("Date", "2027-03-01")
  tab.click("Save trip")
  expect tab.count(css(".misdated")) == 0 and not tab.is_visible("After today")
}

test "tomorrow's trip is warned of, and isn't experience, until its day comes" {
  tab = open_log(Logbook { ..small_log(), trips: [trip(5), trip(5, days_ago: -1)] }, "/")
  enter_reading(tab, "5")
  wait(14h + 59m)
  expect tab.is_visible(misdated_warning) and tab.count(css(".current li")) == 0
  wait(2m)
  enter_reading(tab, "5")
  expect tab.count(css(".misdated")) == 0 and tab.texts(css(".current .who b")) == ["Ana"]
}
