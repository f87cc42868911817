import test_tabs { css }
import ../testing/fixtures { trip }
import ../testing/logs { small_log }
import ../testing/steps { enter_reading }
import ../testing/tabs { open_log, open_small_log }

with test_tabs

test "the notes are those from similar water on this stretch" {
  tab = open_small_log()
  enter_reading(tab, "5")
  expect tab.texts(css(".note")) == [
    "Maw Flip Go left. 5 ft · Ana, guide · Feb 27, 2027",
    "Cold and fast. 5.5 ft · Bea, guide · Feb 25, 2027",
  ]
  enter_reading(tab, "2")
  expect tab.is_visible("Nobody has written about this water yet.")
}

test "older notes wait behind a button" {
  var book = small_log()
  book.trips = List.filled_by(7, i => trip(5, days_ago: i, note: "Day {i}"))
  tab = open_log(book, "/")
  enter_reading(tab, "5")
  expect tab.count(css(".note")) == 6
  tab.click("Show all 7")
  expect tab.texts(css(".note blockquote")) == List.filled_by(7, i => "Day {i}")
}
