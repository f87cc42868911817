// An office and a guide's phone, for the tests of adding from a backup.
import test_tabs { BrowserTab, css, open_tab, role }
import ../backup
import ../fixtures { gorge, trip }
import ../logbook { Guide, Logbook, Trip }
import ./small_log { choose_file, enter_reading, open_log }

// Ana's trips are on February 20 and 21.
pub fn office_log(more: List<Trip> = []) -> Logbook {
  Logbook {
    stretches: [gorge],
    guides: [Guide { id: "ana", name: "Ana" }, Guide { id: "bea", name: "Bea" }],
    trips: [trip(5, days_ago: 9), trip(5, days_ago: 8)] + more,
  }
}

// The office with a third guide, Cy, and just these trips.
pub fn office_of_three(trips: List<Trip> = []) -> Logbook {
  Logbook { ..office_log(), guides: office_log().guides + [Guide { id: "cy", name: "Cy" }], trips }
}

// A phone that was restored from the office has renamed Ana, and added another.
pub fn log_with_two_anas() -> Logbook {
  var file = office_of_three(trips: [
    trip(5, guide: "new-ana", days_ago: 3),
    trip(5, guide: "new-ana", days_ago: 2),
    trip(5, guide: "bea", days_ago: 4),
    trip(5, guide: "bea", aboard: "new-ana"),
  ])
  file.guides[0].name = "Ana Ruiz"
  file.guides.push(Guide { id: "new-ana", name: "Ana" })
  file
}

pub fn open_office(book: Logbook = office_log()) -> BrowserTab {
  tab = open_log(book, "/")
  enter_reading(tab, "5")
  tab
}

// Another device, which was restored from this backup.
pub fn open_restored(file: Str, device: Str) -> BrowserTab {
  tab = open_tab("/setup", browser: device)
  choose_file(tab, file.bytes)
  tab.click("Replace")
  tab
}

pub fn backup_of(tab: BrowserTab) -> Text {
  tab.click("Setup")
  tab.click("Download a backup")
  file = tab.downloads().last() else panic("nothing was downloaded")
  file.body.utf8_lossy()
}

// Opens a file's preview, and returns its groups.
pub fn offer_text(tab: BrowserTab, file: Str) -> List<Text> {
  tab.click("Setup")
  choose_file(tab, file.bytes, button: "Add from a backup")
  tab.texts(css(".groups b"))
}

pub fn offer(tab: BrowserTab, file: Logbook) -> List<Text> { offer_text(tab, backup.write(file)) }

// The map's counts for 5 to 6 ft, each after its rapid's name.
pub fn counts(tab: BrowserTab) -> Text {
  tab.click("Today")
  row = tab.texts(css(".bands tr")).first_where(it => it.starts_with("5–6 ft")) else return ""
  figures = row.replace("not run", "unrun").words().list()[4..]
  names = tab.texts(css(".map .name"))
  List.filled_by(names.size, at => "{names[at]} {figures[at]}").join(", ")
}

// Who's current, who could train, and who's yet to run the stretch.
pub fn crew(tab: BrowserTab) -> Text {
  tab.click(role(:link, "Today"))
  tab.texts(css(".current .who b, .current .badge, .learners .who, .learners .badge, .newcomers"))
    .join(", ")
    .replace("Yet to run this stretch at any level", "Yet to run")
}
