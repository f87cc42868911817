import json
import test_tabs { BrowserTab, open_tab }
import ../entries { Entry }
import ../keeping { Keeper }
import ../logbook { Guide, Stretch, Trip }
import ../testing/fake_keeper { FakeKeeper }
import ../testing/logs { small_log }
import ../testing/tabs { open_small_log, save_elsewhere }

with test_tabs, Keeper = FakeKeeper {}

// The ways to save over a record, each with the button that does it.
table Change | button: Str {
  trip       | "Save trip"
  stretch    | "Save stretch"
  guide      | "Save guide"
  undo       | "Undo"
}

// What another tab does before that button is pressed.
type Meanwhile = other_record_saved | changed | deleted

const zed = Entry.guide(Guide { id: "zed", name: "Zed" })

// Takes a change as far as its button.
fn begin(change: Change) -> BrowserTab {
  tab = open_small_log()
  match change {
    :trip => {
      tab.click("Trips")
      tab.click("Edit Ana's trip on Feb 27, 2027")
      tab.type("Notes on the day", "Mine")
    }
    :stretch => {
      tab.click("Setup")
      tab.click("Edit Gorge")
      tab.type("Name of the stretch", "Mine")
    }
    :guide => {
      tab.click("Guides")
      tab.click("Edit Ana")
      tab.type("Name", "Mine")
    }
    :undo => {
      tab.click("Trips")
      tab.click("Delete Ana's trip on Feb 27, 2027")
    }
  }

  tab
}

// The record that a change is to, as it is in the small log and as someone else might leave it.
fn versions(change: Change) -> (Entry, Entry) {
  book = small_log()
  (trip, stretch, guide) = (book.trips[0], book.stretches[0], book.guides[0])
  match change {
    :trip | :undo => (:trip(trip), :trip(Trip { ..trip, level: 7 }))
    :stretch => (:stretch(stretch), :stretch(Stretch { ..stretch, band_height: 2 }))
    :guide => (:guide(guide), :guide(Guide { ..guide, is_active: false }))
  }
}

fn stored(tab: BrowserTab, key: Str) -> Entry? {
  json.try_decode<Entry>((try tab.stored_file("log/{key}")).text())
}

test "a change is saved only over the record that it began from" {
  (change, meanwhile) = (each(Change.all), each(Meanwhile.all))
  tab = begin(change)
  (original, theirs) = versions(change)
  key = original.key()
  began_from = stored(tab, key)
  match meanwhile {
    :other_record_saved => save_elsewhere(tab, zed)
    :changed => save_elsewhere(tab, theirs)
    :deleted => tab.store_file("log/{key}", none)
  }

  before = stored(tab, key)
  tab.click(change.button)
  expect (stored(tab, key) != before) == (before == began_from)
  expect tab.screen().contains("has been changed or deleted") == (before != began_from)
}

test "a half-filled form isn't lost to Back or a reload without a question" {
  for (screen, opener, field) in [
    ("Trips", "Log a trip", "Notes on the day"),
    ("Guides", "Add a guide", "Name"),
    ("Setup", "Add a stretch", "Name of the stretch"),
    ("Setup", "Start your own log", "Name of the stretch"),
  ] {
    tab = open_tab("/", browser: opener)
    tab.click(screen)
    tab.click(opener)
    tab.type(field, "Half done")
    tab.back()
    expect tab.browser_messages() == ["Leave without saving?"] and tab.value(field) == "Half done"
    tab.reload()
    expect tab.browser_messages() == ["Leave without saving?", "Leave site?"]
  }
}

test "nothing is asked about a form that's untouched, or has been saved" {
  tab = open_tab("/guides")
  tab.click("Add a guide")
  tab.reload()
  tab.click("Add a guide")
  tab.type("Name", "Ida")
  tab.click("Save guide")
  tab.click("Trips")
  tab.reload()
  expect tab.browser_messages().is_empty()
}
