// A log that's small enough to work out by hand, for page tests. At a reading of 5 ft, similar
// water is 4.5 to 6 ft, and a guide needs two trips on it in the last 30 days.
import json
import test_tabs { BrowserTab, css, open_tab }
import ../entries { Entry }
import ../example/example
import ../fixtures { gorge, today, trip }
import ../logbook { Guide, Logbook, Outcome, Stretch }

pub fn small_log() -> Logbook {
  var guides = List<Guide>()
  for name in "Ana Bea Cy Dot Eve Flo Gus".words() {
    guides.push(Guide { id: name.lower_ascii(), name, is_active: name != "Gus" })
  }

  Logbook {
    stretches: [gorge, Stretch { ..gorge, id: "meadow", name: "Meadow" }],
    guides,
    trips: [
      trip(5, maw: :flip, days_ago: 2, maw_note: "Go left."),
      trip(6, maw: :swim, role: :leader, days_ago: 30),
      trip(4.5, maw: :portaged, guide: "bea", days_ago: 3),
      trip(5.5, maw: :portaged, gate: :scrappy, guide: "bea", days_ago: 4, note: "Cold and fast."),
      trip(5.2, guide: "cy", role: :trainee, days_ago: 5),
      trip(4.49, maw: :skipped, guide: "cy", days_ago: 6, note: "A little lower."),
      trip(5, maw: :pin, guide: "dot", days_ago: 31),
      trip(2, gate: :pin, guide: "eve", days_ago: 9),
      trip(2.5, gate: :pin, guide: "eve", days_ago: 10),
      trip(2.99, guide: "eve", days_ago: 11),
      trip(5, gate: :flip, guide: "flo", days_ago: 1, stretch: "meadow", note: "Other water."),
      trip(5, guide: "flo", days_ago: 2, stretch: "meadow"),
      trip(5.8, guide: "gus", days_ago: 7),
      trip(5.8, guide: "gus", days_ago: 8),
    ],
  }
}

// At 5 ft, Bea and Ana are current, and Bea has the most trips, but she always walks round Maw.
// Ana's two trips go as they're given here, each as Gate and then Maw.
pub fn portage_log(
  first: (Outcome, Outcome) = (:clean, :flip),
  second: (Outcome, Outcome) = (:clean, :clean),
) -> Logbook {
  walked = List.filled_by(3, i => trip(5, maw: :portaged, guide: "bea", days_ago: 1 + i))
  trips = walked + [
    trip(5, maw: first.1, gate: first.0, days_ago: 1),
    trip(5, maw: second.1, gate: second.0, days_ago: 2),
    trip(5, guide: "cy"),
    trip(2, guide: "dot"),
  ]
  Logbook { ..small_log(), guides: small_log().guides[..4], trips }
}

pub fn open_log(book: Logbook, address: Str) -> BrowserTab {
  tab = open_tab(address)
  for entry in entries.from_logbook(book) {
    tab.store_file("log/{entry.key()}", json.encode(entry).bytes)
  }

  tab.reload()
  tab
}

// One of the example's trips, on Gorge.
pub fn made_up_entry() -> Entry { :trip(example.log(today).trips[0]) }

// Turns a log into the example, as if from another tab.
pub fn make_example(tab: BrowserTab) {
  entry = made_up_entry()
  tab.store_file("log/{entry.key()}", json.encode(entry).bytes)
}

pub fn enter_reading(tab: BrowserTab, level: Str) {
  tab.type("Today's reading", level)
  tab.press("enter")
}

pub fn choose_file(tab: BrowserTab, contents: [u8], button: Str = "Restore a backup") {
  tab.add_file("log.json", "application/json", contents)
  tab.click(button)
  place = if button == "Restore a backup" { 1 } else { 2 }
  tab.type(css("input[type=file]:nth-of-type({place})"), "log.json")
}

pub fn open_small_log(address: Str = "/") -> BrowserTab { open_log(small_log(), address) }
