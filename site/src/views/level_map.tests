import test_tabs { css }
import ./small_log { open_small_log }

with test_tabs

test "the map counts trouble out of runs, and shows unvisited levels as unknown" {
  tab = open_small_log()
  expect tab.texts(css(".map thead th")) == ["Level", "Gate class III", "Maw class IV"]
  expect tab.texts(css(".bands tr")) == [
    "7 ft and up Unknown: no trips on record",
    "6–7 ft 1 trip 0/1 1/1",
    "5–6 ft 6 trips 0/6 2/5",
    "4–5 ft 2 trips 0/2 not run",
    "3–4 ft Unknown: no trips on record",
    "2–3 ft 3 trips 2/3 0/3",
    "Under 2 ft Unknown: no trips on record",
  ]
}

test "a square's color follows its count" {
  tab = open_small_log()
  expect tab.texts(css(".bands .heat-severe")) == ["1/1", "2/3"]
  expect tab.texts(css(".bands .heat-rough")) == ["2/5"]
  expect tab.texts(css(".bands .heat-calm")) == ["0/1", "0/6", "0/2", "0/3"]
}

test "clusters are listed with the most trouble first, for the chosen stretch alone" {
  tab = open_small_log()
  expect tab.texts(css(".clusters li"))
    == ["Maw 5–7 ft Trouble on 3 of 6 runs", "Gate 2–3 ft Trouble on 2 of 3 runs"]
  tab.type("Stretch", "Meadow")
  expect tab.count(css(".clusters li")) == 0
  expect tab.texts(css(".bands tr"))[1] == "5–6 ft 2 trips 1/2 0/2"
}

test "unknown water and a rapid that wasn't run each have their own shade" {
  tab = open_small_log()
  expect tab.texts(css(".bands .heat-unknown")) == List.filled(3, "Unknown: no trips on record")
  expect tab.texts(css(".bands .heat-unrun")) == ["not run"]
}

test "a square's tip gives its count out of the runs, and the key shows each shade" {
  tab = open_small_log()
  expect tab.attribute(css(".bands td", text: "2/5"), "data-tip")
    == "Maw, 5–6 ft: trouble on 2 of 5 runs"
  expect tab.attribute(css(".bands .heat-unrun"), "data-tip") == "Maw, 4–5 ft: not run"
  expect tab.texts(css(".legend li:has(.heat-unknown)")) == ["Unknown"]
  expect tab.texts(css(".legend li:has(.heat-calm)")) == ["No trouble"]
}

test "a cluster leads to its rapid" {
  tab = open_small_log()
  tab.click(css(".clusters a", text: "Maw"))
  expect tab.texts(css("h1")) == ["Maw class IV"]
}
