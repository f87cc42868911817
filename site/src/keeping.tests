import test_tabs { BrowserTab, css, open_tab }
import ./backup
import ./example/example
import ./logbook { Logbook }
import ./testing/fake_keeper { FakeKeeper }
import ./testing/fixtures { today, trip }
import ./testing/logs { small_log }
import ./testing/steps {
  add_guide, begin_trip, choose_file, enter_reading, finish_trip, start_own_log,
}
import ./testing/tabs { make_example, open_small_log }

// Whatever can be done to a log, and whether the browser is then asked to keep it.
table Deed        | asks_in_own: Bool | asks_in_example: Bool {
  look_around     | false             | false
  log_trip        | true              | false
  delete_trip     | true              | false
  add_guide       | true              | false
  edit_stretch    | true              | false
  delete_stretch  | true              | false
  restore_own     | true              | true
  decline_restore | false             | false
  restore_example | false             | false
  add_trips       | true              | false
  decline_adding  | false             | false
}

fn restore(tab: BrowserTab, book: Logbook, answer: Str) {
  tab.click("Setup")
  choose_file(tab, backup.write(book).bytes)
  tab.click(answer)
}

// The example refuses the file, so then there's nothing to answer.
fn add_trips(tab: BrowserTab, answer: Str) {
  tab.click("Setup")
  file = Logbook { ..small_log(), trips: [trip(9, guide: "dot")] }
  choose_file(tab, backup.write(file).bytes, button: "Add from a backup")
  if not tab.is_visible("Start your own log") { tab.click(answer) }
}

fn carry_out(deed: Deed, tab: BrowserTab) {
  match deed {
    :look_around => {
      enter_reading(tab, "5")
      tab.type("Stretch", "Meadow")
      tab.click("Setup")
      tab.click("Download a backup")
    }
    :log_trip => {
      begin_trip(tab, "Ana", level: "5")
      finish_trip(tab)
    }
    :delete_trip => {
      tab.click("Trips")
      tab.click("Delete Ana's trip on Feb 27, 2027")
    }
    :add_guide => add_guide(tab, "Hal")
    :edit_stretch => {
      tab.click("Setup")
      tab.click("Edit Gorge")
      tab.type("Trips needed", "3")
      tab.click("Save stretch")
    }
    :delete_stretch => {
      tab.click("Setup")
      tab.click("Delete Meadow")
      tab.click("Delete stretch")
    }
    :restore_own => restore(tab, small_log(), "Replace")
    :decline_restore => restore(tab, small_log(), "Cancel")
    :add_trips => add_trips(tab, "Add")
    :decline_adding => add_trips(tab, "Cancel")
    :restore_example => {
      made_up = example.log(today)
      restore(tab, Logbook { ..made_up, trips: made_up.trips[..2] }, "Replace")
    }
  }
}

test "the browser is asked once a visit, at the first change that leaves an outfitter's own log"
    with test_tabs, Keeper = FakeKeeper {} {
  (deed, is_example) = (each(Deed.all), each(false, true))
  tab = open_small_log()
  if is_example { make_example(tab) }
  carry_out(deed, tab)
  asks = if is_example { deed.asks_in_example } else { deed.asks_in_own }
  expect Keeper.ask.calls.size == if asks { 1 } else { 0 }
  if not asks { return }

  add_guide(tab, "Ida")
  tab.reload()
  expect Keeper.ask.calls.size == 1
  add_guide(tab, "Jo")
  expect Keeper.ask.calls.size == 2
}

const kept = "This browser has agreed to keep the log, unless you clear it yourself."

const at_risk =
  "This browser hasn't agreed to keep the log, and may clear it. Only a backup protects it."

test "starting a log asks, and whatever the browser says, trips are saved and Setup tells of it"
    with test_tabs, Keeper = FakeKeeper { reply: each(:agrees, :refuses, :keeps_quiet) } {
  tab = open_tab("/setup")
  begin_trip(tab, "Walt Jessen", level: "5")
  finish_trip(tab)
  expect Keeper.ask never called
  start_own_log(tab)
  tab.click("Erase")
  expect Keeper.ask.calls.size == 1 and tab.is_visible("Your log is ready for its first trip.")
  for name in ["Ida", "Jo"] {
    add_guide(tab, name)
    begin_trip(tab, name, level: "5")
    finish_trip(tab)
    expect tab.is_visible("Saved {name}'s trip.")
  }

  agreed = Keeper.ask returned :agreed
  tab.click("Setup")
  for _ in 0..2 {
    expect tab.is_visible(kept) == agreed and tab.is_visible(at_risk) == not agreed
    tab.reload()
  }

  tab.click("Trips")
  expect tab.count(css("tbody tr")) == 2 and Keeper.ask.calls.size == 1
}

test "Setup shows the browser's yes as soon as it comes"
    with test_tabs, Keeper = FakeKeeper { reply: :agrees } {
  tab = open_tab("/setup")
  expect tab.is_visible(at_risk)
  restore(tab, small_log(), "Replace")
  expect tab.is_visible(kept)
}
