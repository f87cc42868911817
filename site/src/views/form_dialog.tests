import json
import test_tabs { BrowserTab, css, open_tab }
import ../backup
import ../entries { Entry }
import ../keeping { Keeper }
import ../logbook { Guide, Stretch, Trip }
import ../testing/fake_keeper { FakeKeeper }
import ../testing/fixtures { gorge }
import ../testing/logs { office_of_three, small_log }
import ../testing/shown { complaint }
import ../testing/steps { backup_of, refusal }
import ../testing/tabs { open_log, open_office, open_small_log, save_elsewhere }

with test_tabs, Keeper = FakeKeeper {}

// The ways to save over a record, each with the button that does it.
table Change | button: Str {
  trip       | "Save trip"
  stretch    | "Save stretch"
  guide      | "Save guide"
  undo       | "Undo"
}

// What another tab does before that button is pressed.
type Meanwhile = other_record_saved | changed | deleted

const zed = Entry.guide(Guide { id: "zed", name: "Zed" })

// Takes a change as far as its button.
fn begin(change: Change) -> BrowserTab {
  tab = open_small_log()
  match change {
    :trip => {
      tab.click("Trips")
      tab.click("Edit Ana's trip on Feb 27, 2027")
      tab.type("Notes on the day", "Mine")
    }
    :stretch => {
      tab.click("Setup")
      tab.click("Edit Gorge")
      tab.type("Name of the stretch", "Mine")
    }
    :guide => {
      tab.click("Guides")
      tab.click("Edit Ana")
      tab.type("Name", "Mine")
    }
    :undo => {
      tab.click("Trips")
      tab.click("Delete Ana's trip on Feb 27, 2027")
    }
  }

  tab
}

// The record that a change is to, as it is in the small log and as someone else might leave it.
fn versions(change: Change) -> (Entry, Entry) {
  book = small_log()
  (trip, stretch, guide) = (book.trips[0], book.stretches[0], book.guides[0])
  match change {
    :trip | :undo => (:trip(trip), :trip(Trip { ..trip, level: 7 }))
    :stretch => (:stretch(stretch), :stretch(Stretch { ..stretch, band_height: 2 }))
    :guide => (:guide(guide), :guide(Guide { ..guide, is_active: false }))
  }
}

fn stored(tab: BrowserTab, key: Str) -> Entry? {
  json.try_decode<Entry>((try tab.stored_file("log/{key}")).text())
}

test "a change is saved only over the record that it began from" {
  (change, meanwhile) = (each(Change.all), each(Meanwhile.all))
  tab = begin(change)
  (original, theirs) = versions(change)
  key = original.key()
  began_from = stored(tab, key)
  match meanwhile {
    :other_record_saved => save_elsewhere(tab, zed)
    :changed => save_elsewhere(tab, theirs)
    :deleted => tab.store_file("log/{key}", none)
  }

  before = stored(tab, key)
  tab.click(change.button)
  expect (stored(tab, key) != before) == (before == began_from)
  expect tab.screen().contains("has been changed or deleted") == (before != began_from)
}

test "a half-filled form isn't lost to Back or a reload without a question" {
  for (screen, opener, field) in [
    ("Trips", "Log a trip", "Notes on the day"),
    ("Guides", "Add a guide", "Name"),
    ("Setup", "Add a stretch", "Name of the stretch"),
    ("Setup", "Start your own log", "Name of the stretch"),
  ] {
    tab = open_tab("/", browser: opener)
    tab.click(screen)
    tab.click(opener)
    tab.type(field, "Half done")
    tab.back()
    expect tab.browser_messages() == ["Leave without saving?"] and tab.value(field) == "Half done"
    tab.reload()
    expect tab.browser_messages() == ["Leave without saving?", "Leave site?"]
  }
}

test "nothing is asked about a form that's untouched, or has been saved" {
  tab = open_tab("/guides")
  tab.click("Add a guide")
  tab.reload()
  tab.click("Add a guide")
  tab.type("Name", "Ida")
  tab.click("Save guide")
  tab.click("Trips")
  tab.reload()
  expect tab.browser_messages().is_empty()
}

test "the trip form complains only once Save trip is pressed, and then follows each answer" {
  tab = open_office(book: office_of_three())
  tab.click("Log a trip")
  expect complaint(tab) == ""
  expect refusal(tab, "Save trip") == "Choose the guide."
  tab.type("Guide's name", "Ana")
  expect complaint(tab) == "Choose a role."
  tab.type("Role", "Guide")
  expect complaint(tab) == "Say how Gate went."
  tab.click("Mark the rest clean")
  expect complaint(tab) == "" and tab.is_visible("Save trip")
  tab.click("Cancel")
  tab.click("Discard")
  tab.click("Log a trip")
  expect complaint(tab) == "" and tab.is_visible("Save trip")
  tab.click("Cancel")
  expect backup.parse(backup_of(tab)) == office_of_three()
}

test "the guide form complains only once Save guide is pressed, and saves only at a press" {
  tab = open_log(office_of_three(), "/guides")
  tab.click("Add a guide")
  tab.type("Name", "ana")
  expect complaint(tab) == ""
  expect refusal(tab, "Save guide") == "There's already a guide of that name."
  tab.type("Name", "Dot")
  expect complaint(tab) == "" and tab.count(css("tbody tr")) == 3
  tab.click("Save guide")
  expect tab.texts(css("tbody .name")) == ["A Ana", "B Bea", "C Cy", "D Dot"]
}

test "the stretch form complains only once Save stretch is pressed, and saves only at a press" {
  tab = open_log(office_of_three(), "/setup")
  tab.click("Edit Gorge")
  tab.type("Map's bands (ft each)", "")
  expect complaint(tab) == ""
  expect refusal(tab, "Save stretch") == "Enter the height of a band."
  tab.type("Map's bands (ft each)", "2")
  expect complaint(tab) == "" and stored(tab, "stretch-gorge") == Entry.stretch(gorge)
  tab.click("Save stretch")
  expect stored(tab, "stretch-gorge") == Entry.stretch(Stretch { ..gorge, band_height: 2 })
}

test "a press that finds nothing wrong, but doesn't save, starts the complaints too" {
  tab = begin(:guide)
  save_elsewhere(tab, versions(:guide).1)
  expect refusal(tab, "Save guide") == ""
  tab.type("Name", "")
  expect complaint(tab) == "Enter a name."
}

test "a complaint follows what another tab does to the log" {
  (screen, opener, field, button, namesake) = each(
    ("/guides", "Add a guide", "Name", "Save guide", zed),
    (
      "/setup",
      "Add a stretch",
      "Name of the stretch",
      "Save stretch",
      Entry.stretch(Stretch { ..gorge, id: "zed", name: "Zed" }),
    ),
  )
  tab = open_log(office_of_three(), screen)
  tab.click(opener)
  tab.click(button)
  tab.type(field, "Zed")
  expect not complaint(tab).contains("of that name")
  save_elsewhere(tab, namesake)
  expect complaint(tab).contains("of that name")
}
