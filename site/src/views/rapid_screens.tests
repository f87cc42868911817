import test_tabs { css }
import ../logbook { Outcome }
import ../testing/fixtures { trip }
import ../testing/logs { small_log }
import ../testing/steps { enter_reading }
import ../testing/tabs { open_log, open_small_log }

with test_tabs

test "a rapid's page gives each band's count, its outcomes and what was written" {
  tab = open_small_log()
  enter_reading(tab, "6")
  tab.click(css(".map a", text: "Maw"))
  expect tab.texts(css(".verdict")) == ["Trouble clusters at 5–7 ft (3 of 6 runs)."]
  expect tab.texts(css(".tally"))
    == ["unknown", "1 of 1 run", "2 of 5 runs", "not run", "unknown", "0 of 3 runs", "unknown"]
  expect tab.texts(css(".shares")) == [
    "Of 1 run: swim 1.",
    "Of 5 runs: flip 1, pin 1, clean 3. Portaged by 1 boat.",
    "Portaged by 1 boat.",
    "Of 3 runs: clean 3.",
  ]
  expect tab.texts(css("li:nth-child(4) .remark"))
    == ["Go left. Flip 5 ft · Ana, guide · Feb 27, 2027"]
  expect tab.texts(css(".today .band")) == ["6–7 ft (today)"]
}

test "a bar's length is its number of boats, out of the busiest band's" {
  tab = open_small_log("/rapids/gate")
  whole = tab.bounding_box(css("li:nth-child(7) .bar")).width
  boats = tab.bounding_boxes(css(".bar > span")).map(box => (box.width * 6.0 / whole).round())
  expect boats == [1.0, 1.0, 5.0, 2.0, 2.0, 1.0]
}

test "another stretch shows its own rapids" {
  tab = open_small_log("/rapids")
  expect tab.texts(css(".verdict"))
    == ["Trouble clusters at 2–3 ft (2 of 3 runs).", "Trouble clusters at 5–7 ft (3 of 6 runs)."]
  tab.type("Stretch", "Meadow")
  expect tab.texts(css(".verdict")) == List.filled(2, "No cluster of trouble so far.")
  tab.visit("/rapids/gone")
  expect tab.texts(css("h1")) == ["Rapids"]
}

test "a band with no trips is hatched, and no other band is" {
  tab = open_small_log("/rapids/maw")
  unknown: List<Text> = ["7 ft and up", "3–4 ft", "Under 2 ft"]
  expect tab.texts(css("li:has(.bar.heat-unknown) .band")) == unknown
  expect tab.count(css(".bar[class*=heat-]")) == 3 and tab.count(css(".heat-unknown > *")) == 0
  tab.visit("/rapids")
  expect tab.texts(css("li:has(.bar.heat-unknown) .band")) == unknown + unknown
}

test "a rapid's page has only what was written on its own stretch" {
  var book = small_log()
  book.trips.push(trip(5.1, stretch: "meadow", maw_note: "Go right."))
  tab = open_log(book, "/rapids/maw")
  expect tab.texts(css(".remark blockquote")) == ["Go left."]
  tab.type("Stretch", "Meadow")
  expect tab.texts(css(".remark blockquote")) == ["Go right."]
}

test "side by side, each rapid has its own counts" {
  tab = open_small_log("/rapids")
  expect tab.texts(css("section:first-child li:not(:has(.heat-unknown)) .tally"))
    == ["0 of 1 run", "0 of 6 runs", "0 of 2 runs", "2 of 3 runs"]
  expect tab.texts(css("section:last-child li:not(:has(.heat-unknown)) .tally"))
    == ["1 of 1 run", "2 of 5 runs", "not run", "0 of 3 runs"]
}

test "a bar has a part for each outcome in its band" {
  tab = open_small_log("/rapids/maw")
  bands_with = [:swim, :flip, :pin, :portaged, :clean, Outcome.scrappy].map(outcome => {
    tab.texts(css("li:has(.bar .outcome-{outcome.name}) .band")).join(", ")
  })

  expect bands_with == ["6–7 ft", "5–6 ft", "5–6 ft", "5–6 ft, 4–5 ft", "5–6 ft, 2–3 ft", ""]
}

test "a rapid's page names every cluster, and each remark has its own outcome" {
  var book = small_log()
  book.trips = [
    trip(2, maw: :pin, maw_note: "Bony."),
    trip(2.5, maw: :pin),
    trip(5, maw: :swim),
    trip(5.5, maw: :flip),
    trip(5.6, maw: :portaged, maw_note: "Too big."),
  ]
  tab = open_log(book, "/rapids/maw")
  expect tab.texts(css(".verdict"))
    == ["Trouble clusters at 2–3 ft (2 of 2 runs) and 5–6 ft (2 of 2 runs)."]
  expect tab.texts(css(".remark .tag")) == ["Portaged", "Pin"]
}
