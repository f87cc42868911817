import test_tabs { css }
import ../testing/steps { enter_reading }
import ../testing/tabs { open_small_log }

with test_tabs

// The small log's staff has seven bands of ten ticks, from 1 ft to 8 ft.
test "the gauge stands at the reading, and brackets the similar water" {
  tab = open_small_log()
  enter_reading(tab, "5.5")
  expect tab.texts(css(".here th")) == ["5–6 ft 6 trips"]
  row = tab.bounding_box(css(".here"))
  middle = row.y + row.height / 2.0
  expect (tab.bounding_box(css(".staff .water")).y - middle).abs() < 1.0
  bracket = tab.bounding_box(css(".bracket"))
  expect (bracket.y - (middle - row.height)).abs() < 1.0
  expect (bracket.height - row.height * 1.5).abs() < 1.0
}

test "dragging the gauge tries the level under the pointer" {
  tab = open_small_log()
  enter_reading(tab, "5")
  tab.resize(1280, 1000)
  staff = tab.bounding_box(css(".staff"))
  tab.point_at(css(".staff"), 10.0, staff.height * 3.0 / 7.0)
  tab.pointer_down()
  tab.point_at(css(".staff"), 10.0, staff.height * 5.5 / 7.0)
  tab.pointer_up()
  expect tab.is_visible("What if it read 2.5 ft?")
  expect tab.texts(css(".current .who b")) == ["Eve"]
}

test "a level that's tried isn't today's reading until it's made so" {
  tab = open_small_log()
  enter_reading(tab, "5")
  tab.type("Try another level", "15")
  expect tab.texts(css("#current-title")) == ["Current at 2.5 ft"]
  expect tab.value("Today's reading") == "5"
  tab.click("Back to today")
  expect tab.texts(css("#current-title")) == ["Current at 5 ft"]
  tab.type("Try another level", "15")
  tab.click("Make it today's reading")
  expect tab.count(css(".what-if")) == 0 and tab.value("Today's reading") == "2.50"
  tab.reload()
  expect tab.texts(css("#current-title")) == ["Current at 2.5 ft"]
}

test "a new reading, or another stretch, ends the trial" {
  tab = open_small_log()
  tab.type("Try another level", "15")
  enter_reading(tab, "6")
  expect tab.texts(css("#current-title")) == ["Current at 6 ft"]
  tab.type("Try another level", "15")
  tab.type("Stretch", "Meadow")
  expect tab.count(css(".what-if")) == 0 and tab.count(css(".current")) == 0
}

test "the whole screen follows a level that's being tried, and comes back to today's" {
  tab = open_small_log()
  enter_reading(tab, "5")
  before = tab.screen()
  tab.type("Try another level", "30")
  expect tab.texts(css(".summary")) == ["4 trips on water like 4 ft. Similar water is 3.5 to 5 ft."]
  expect tab.texts(css(".similar tr")) == ["Similar water 4 trips 0/4 2/2"]
  expect tab.texts(css(".here th")) == ["4–5 ft 2 trips"]
  expect tab.texts(css("#current-title")) == ["Current at 4 ft"]
  expect tab.texts(css(".note blockquote")) == ["Go left.", "A little lower."]
  tab.click("Back to today")
  expect tab.texts(css(".note blockquote")) == ["Go left.", "Cold and fast."]
  expect tab.screen() == before
}
