import test_tabs { BrowserTab }
import ../backup
import ../entries { Entry }
import ../keeping { Keeper }
import ../logbook { Logbook }
import ../testing/fake_keeper { FakeKeeper }
import ../testing/fixtures { trip }
import ../testing/logs { small_log }
import ../testing/steps { choose_file, start_own_log }
import ../testing/tabs { make_example, open_small_log, save_elsewhere }

with test_tabs, Keeper = FakeKeeper {}

// The ways to erase trips for good, each with the button that says yes.
table Erasure | button: Str {
  stretch     | "Delete stretch"
  restore     | "Replace"
  example     | "Erase"
}

// Takes an erasure as far as its question.
fn begin(erasure: Erasure) -> BrowserTab {
  tab = open_small_log("/setup")
  match erasure {
    :stretch => tab.click("Delete Gorge")
    :restore => choose_file(tab, backup.write(Logbook { ..small_log(), trips: [] }).bytes)
    :example => {
      make_example(tab)
      start_own_log(tab)
    }
  }

  tab
}

test "a yes erases only the log that it was asked about" {
  (erasure, is_added_to) = (each(Erasure.all), each(false, true))
  tab = begin(erasure)
  late = Entry.trip(trip(9))
  if is_added_to { save_elsewhere(tab, late) }
  tab.click(erasure.button)
  for entry in [late, Entry.trip(small_log().trips[0])] {
    expect (tab.stored_file("log/{entry.key()}") is not none) == is_added_to
  }

  expect tab.screen().contains("Nothing was erased") == is_added_to
}
