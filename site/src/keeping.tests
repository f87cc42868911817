import json
import tasks
import test_tabs { BrowserTab, css }
import ./backup
import ./entries { Entry }
import ./example/example
import ./fixtures { today }
import ./logbook { Logbook }
import ./views/small_log { choose_file, enter_reading, open_small_log, small_log }

type Reply = agrees | refuses | keeps_quiet

type FakeKeeper { reply: Reply, has_agreed: Bool = false }

FakeKeeper is Keeper {
  fn ask(edit self) -> Keeper.ask {
    if @reply == :keeps_quiet { _ = tasks.sleep(1000h) }
    @has_agreed = @reply == :agrees
    if @has_agreed { :agreed } else { :refused }
  }

  fn look(self) -> Keeper.look {
    if @has_agreed { :agreed } else { :refused }
  }
}

// Whatever can be done to a log, and whether the browser is then asked to keep it.
table Deed        | asks_in_own: Bool | asks_in_example: Bool {
  look_around     | false             | false
  log_trip        | true              | false
  delete_trip     | true              | false
  add_guide       | true              | false
  edit_stretch    | true              | false
  delete_stretch  | true              | false
  restore_own     | true              | true
  decline_restore | false             | false
  restore_example | false             | false
}

fn log_trip(tab: BrowserTab, guide: Str) {
  tab.click("Log a trip")
  tab.type("Guide's name", guide)
  tab.type("Role", "Guide")
  tab.type("Gauge level (ft)", "5")
  tab.click("Mark the rest clean")
  tab.click("Save trip")
}

fn add_guide(tab: BrowserTab, name: Str) {
  tab.click("Guides")
  tab.click("Add a guide")
  tab.type("Name", name)
  tab.click("Save guide")
}

fn restore(tab: BrowserTab, book: Logbook, answer: Str) {
  tab.click("Setup")
  choose_file(tab, backup.write(book).bytes)
  tab.click(answer)
}

fn carry_out(deed: Deed, tab: BrowserTab) {
  match deed {
    :look_around => {
      enter_reading(tab, "5")
      tab.type("Stretch", "Meadow")
      tab.click("Setup")
      tab.click("Download a backup")
    }
    :log_trip => log_trip(tab, "Ana")
    :delete_trip => {
      tab.click("Trips")
      tab.click("Delete Ana's trip on Feb 27, 2027")
    }
    :add_guide => add_guide(tab, "Hal")
    :edit_stretch => {
      tab.click("Setup")
      tab.click("Edit Gorge")
      tab.type("Trips needed", "3")
      tab.click("Save stretch")
    }
    :delete_stretch => {
      tab.click("Setup")
      tab.click("Delete Meadow")
      tab.click("Delete stretch")
    }
    :restore_own => restore(tab, small_log(), "Replace")
    :decline_restore => restore(tab, small_log(), "Cancel")
    :restore_example => {
      made_up = example.log(today)
      restore(tab, Logbook { ..made_up, trips: made_up.trips[..2] }, "Replace")
    }
  }
}

test "the browser is asked once a visit, at the first change that leaves an outfitter's own log"
    with test_tabs, Keeper = FakeKeeper { reply: :refuses } {
  (deed, is_example) = (each(Deed.all), each(false, true))
  tab = open_small_log()
  if is_example {
    tab.store_file("log/example", json.encode(Entry.example).bytes)
  }

  carry_out(deed, tab)
  asks = if is_example { deed.asks_in_example } else { deed.asks_in_own }
  expect Keeper.ask.calls.size == if asks { 1 } else { 0 }
  if not asks { return }

  add_guide(tab, "Ida")
  tab.reload()
  expect Keeper.ask.calls.size == 1
  add_guide(tab, "Jo")
  expect Keeper.ask.calls.size == 2
}
