// What the page shows, in short texts that a test can compare.
import test_tabs { BrowserTab, css, role }

// The map's counts for 5 to 6 ft, each after its rapid's name.
pub fn counts(tab: BrowserTab) -> Text {
  tab.click("Today")
  row = tab.texts(css(".bands tr")).first_where(it => it.starts_with("5–6 ft")) else return ""
  figures = row.replace("not run", "unrun").words().list()[4..]
  names = tab.texts(css(".map .name"))
  List.filled_by(names.size, at => "{names[at]} {figures[at]}").join(", ")
}

// Who's current, who could train, and who's yet to run the stretch.
pub fn crew(tab: BrowserTab) -> Text {
  tab.click(role(:link, "Today"))
  tab.texts(css(".current .who b, .current .badge, .learners .who, .learners .badge, .newcomers"))
    .join(", ")
    .replace("Yet to run this stretch at any level", "Yet to run")
}

// Why the open form won't save. It's empty if the form has no complaint.
pub fn complaint(tab: BrowserTab) -> Text { tab.texts(css(".form-end p")).join("") }

// What the open form or preview warns of, which doesn't stop it from saving.
pub fn warnings(tab: BrowserTab) -> List<Text> { tab.texts(css("dialog .alert.warning")) }

// The lines that a preview marks as differing between two versions of a trip.
pub fn differences(tab: BrowserTab) -> List<Text> { tab.texts(css("tr.differs")) }
