import random
import test_tabs { BoundingBox, BrowserTab, css, open_tab }
import ../logbook { Logbook, Passage, Rapid, Stretch }
import ../testing/fixtures { gorge, trip }
import ../testing/logs { small_log }
import ../testing/steps { enter_reading }
import ../testing/tabs { open_log, open_small_log }

with test_tabs

test "the map counts trouble out of runs, and shows unvisited levels as unknown" {
  tab = open_small_log()
  expect tab.texts(css(".map thead th")) == ["Level", "Gate class III", "Maw class IV"]
  expect tab.texts(css(".bands tr")) == [
    "7 ft and up Unknown: no trips on record",
    "6–7 ft 1 trip 0/1 1/1",
    "5–6 ft 6 trips 0/6 2/5",
    "4–5 ft 2 trips 0/2 not run",
    "3–4 ft Unknown: no trips on record",
    "2–3 ft 3 trips 2/3 0/3",
    "Under 2 ft Unknown: no trips on record",
  ]
}

test "a square's color follows its count" {
  tab = open_small_log()
  expect tab.texts(css(".bands .heat-severe")) == ["1/1", "2/3"]
  expect tab.texts(css(".bands .heat-rough")) == ["2/5"]
  expect tab.texts(css(".bands .heat-calm")) == ["0/1", "0/6", "0/2", "0/3"]
}

test "clusters are listed with the most trouble first, for the chosen stretch alone" {
  tab = open_small_log()
  expect tab.texts(css(".clusters li"))
    == ["Maw 5–7 ft Trouble on 3 of 6 runs", "Gate 2–3 ft Trouble on 2 of 3 runs"]
  tab.type("Stretch", "Meadow")
  expect tab.count(css(".clusters li")) == 0
  expect tab.texts(css(".bands tr"))[1] == "5–6 ft 2 trips 1/2 0/2"
}

test "unknown water and a rapid that wasn't run each have their own shade" {
  tab = open_small_log()
  expect tab.texts(css(".bands .heat-unknown")) == List.filled(3, "Unknown: no trips on record")
  expect tab.texts(css(".bands .heat-unrun")) == ["not run"]
}

test "a square's tip gives its count out of the runs, and the key shows each shade" {
  tab = open_small_log()
  expect tab.attribute(css(".bands td", text: "2/5"), "data-tip")
    == "Maw, 5–6 ft: trouble on 2 of 5 runs"
  expect tab.attribute(css(".bands .heat-unrun"), "data-tip") == "Maw, 4–5 ft: not run"
  expect tab.texts(css(".legend li:has(.heat-unknown)")) == ["Unknown"]
  expect tab.texts(css(".legend li:has(.heat-calm)")) == ["No trouble"]
}

test "a cluster leads to its rapid" {
  tab = open_small_log()
  tab.click(css(".clusters a", text: "Maw"))
  expect tab.texts(css("h1")) == ["Maw class IV"]
}

const more_rapids = "Some rapids are out of view. Slide the map sideways for more."

// A stretch with these rapids, and a clean trip at 2 ft and at 5 ft.
fn log_with(names: [Text]) -> Logbook {
  rapids = List.filled_by(names.size, at => Rapid { id: "r{at}", name: names[at], grade: :three })
  var trips = [trip(2), trip(5)].list()
  for edit made in trips {
    made.passages = Map.of(rapids, rapid => (rapid.id, Passage { outcome: :clean }))
  }

  Logbook { ..small_log(), stretches: [Stretch { ..gorge, rapids }], trips }
}

fn right(box: BoundingBox) -> F64 { box.x + box.width }

fn is_between(box: BoundingBox, from: F64, to: F64) -> Bool {
  from - 0.5 <= box.x and right(box) <= to + 0.5
}

// Each row's level has to be in the map's window, and so has each "Unknown", clear of the levels.
fn check_labels(tab: BrowserTab) {
  window = tab.bounding_box(css(".scroller"))
  levels = tab.bounding_boxes(css(".map .level"))
  expect levels.all(box => is_between(box, window.x, right(window)))
  expect is_between(tab.bounding_box(css(".staff")), window.x, right(levels[0]))
  for box in tab.bounding_boxes(css(".map td[colspan] > span")) {
    expect is_between(box, right(levels[0]), right(window))
  }

  if tab.is_visible(more_rapids) {
    expect is_between(tab.bounding_box(css(".overhang span")), window.x, right(window))
  }
}

fn can_read(tab: BrowserTab, target: Str) -> Bool {
  (window, level) = (tab.bounding_box(css(".scroller")), tab.bounding_box(css(".similar .level")))
  tab.bounding_boxes(target).all(box => is_between(box, right(level), right(window)))
}

// A name of one word is whole if it's one line thick, whichever way it runs, and fits its column.
fn check_names(tab: BrowserTab) {
  for box in tab.bounding_boxes(css(".map .name")) { expect min(box.width, box.height) < 20.0 }

  expect not tab.overflows_horizontally(css(".map thead th[scope=col]:has(.name)"))
}

const long_stretch = """
  Badger Soap Insignificant Boulder Indian Georgie Cave Shipwreck President Nankoweap Kwagunt
  Tanner Unkar Nevills Hance Fingernail Sockdolager Grapevine Horn Granite Hermit Crystal
  """

test "a long stretch says that it slides, and keeps its levels in view and its names whole" {
  set_time_limit(120s)
  tab = open_log(log_with(long_stretch.words().map(it => Text(it))), "/")
  enter_reading(tab, "5")
  tab.resize(each(1280, 390), 900)
  expect tab.texts(css(".bands tr"))[2] == "3–5 ft Unknown: no trips on record"
  check_names(tab)
  for slide in [5000.0, -5000.0] {
    tab.scroll_by(css(".scroller"), slide, 0.0)
    expect tab.is_visible(more_rapids)
    check_labels(tab)
    expect can_read(tab, css(".map td:not([colspan]):last-child")) == (slide > 0.0)
  }
}

test "a map that fits says nothing of more rapids" {
  set_time_limit(120s)
  tab = if each(false, true) { open_tab("/") } else { open_small_log() }
  for width in [1280, 390] {
    tab.resize(width, 900)
    expect not tab.overflows_horizontally(css(".scroller")) and not tab.is_visible(more_rapids)
  }
}

// The names run to the 40 letters that the form allows, and cfs has the widest labels.
test "whatever the rapids and the window, the map says so exactly when it hides one" {
  set_time_limit(120s)
  (count, longest, is_cfs) = each((1, 40, true), (3, 40, false), (9, 12, true), (40, 20, false))
  var rng = random.new(count)
  var book = log_with(List.filled_by(count, _ => "W" + "a".repeat(rng.below(longest))))
  if is_cfs {
    book.stretches[0] = Stretch { ..book.stretches[0], unit: :cubic_feet, band_height: 500 }
    book.trips[1].level = 12_000
  }

  tab = open_log(book, "/")
  for width in [1280, 320, 700, 390, 1000] {
    tab.resize(width, 900)
    check_names(tab)
    for slide in [F64(rng.below(400)), 5000.0, -5000.0] {
      tab.scroll_by(css(".scroller"), slide, 0.0)
      expect tab.is_visible(more_rapids) == not can_read(tab, css(".map td:not([colspan])"))
      check_labels(tab)
    }

    expect not tab.overflows_horizontally(css("html"))
  }
}
