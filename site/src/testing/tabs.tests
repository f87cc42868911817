// Opening the page on a log, and changing that log from another tab.
import json
import test_tabs { BrowserTab, open_tab }
import ../entries { Entry }
import ../logbook { Logbook }
import ./logs { made_up_entry, office_log, small_log }
import ./steps { choose_file, enter_reading }

pub fn open_log(book: Logbook, address: Str) -> BrowserTab {
  tab = open_tab(address)
  for entry in entries.from_logbook(book) { save_elsewhere(tab, entry) }

  tab.reload()
  tab
}

pub fn open_small_log(address: Str = "/") -> BrowserTab { open_log(small_log(), address) }

// Opens Today, with a reading of 5 ft.
pub fn open_office(book: Logbook = office_log()) -> BrowserTab {
  tab = open_log(book, "/")
  enter_reading(tab, "5")
  tab
}

// Another device, which was restored from this backup.
pub fn open_restored(file: Str, device: Str) -> BrowserTab {
  tab = open_tab("/setup", browser: device)
  choose_file(tab, file.bytes)
  tab.click("Replace")
  tab
}

// Saves a record, as if from another tab.
pub fn save_elsewhere(tab: BrowserTab, entry: Entry) {
  tab.store_file("log/{entry.key()}", json.encode(entry).bytes)
}

// Turns a log into the example, as if from another tab.
pub fn make_example(tab: BrowserTab) { save_elsewhere(tab, made_up_entry()) }
