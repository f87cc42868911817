import test_tabs { BrowserTab, css }
import ../testing/logs { portage_log }
import ../testing/tabs { open_office }

with test_tabs

const no_mentor = "Nobody can mentor, because each of these guides missed a rapid that another ran."

test "a guide who walks round a rapid that another runs is current, but takes no learner" {
  tab = open_office(book: portage_log())
  expect tab.texts(css(".current .who b")) == ["Bea", "Ana"]
  expect tab.texts(css(".learners li"))
    == ["C Cy 1 of 2 trips with Ana", "D Dot Only at other levels"]
  expect not tab.is_visible(no_mentor)
  tab.click("Guides")
  expect tab.texts(css("tbody td:nth-child(2)"))
    == ["Current", "Current Didn't run Maw", "Not current", "Not current"]
}

test "a rapid that no current guide ran stops nobody from mentoring" {
  tab = open_office(book: portage_log(first: (:clean, :portaged), second: (:clean, :portaged)))
  expect tab.texts(css(".learners .who b")) == ["Cy", "Dot"]
  expect tab.texts(css(".learners .badge")) == ["with Bea", "with Ana"]
}

test "if each current guide missed a rapid that the other ran, Today says why nobody mentors" {
  tab = open_office(book: portage_log(first: (:portaged, :clean), second: (:portaged, :clean)))
  expect tab.texts(css(".current .who b")) == ["Bea", "Ana"]
  expect tab.texts(css(".learners .who b")) == ["Cy", "Dot"]
  expect tab.count(css(".learners .badge")) == 0
  expect tab.is_visible(no_mentor) and tab.is_visible("Not current")
}
