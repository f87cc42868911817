// What a person does on the page.
import test_tabs { BrowserTab, css }
import ../backup
import ../logbook { Logbook }
import ./shown { complaint }

pub fn enter_reading(tab: BrowserTab, level: Str) {
  tab.type("Today's reading", level)
  tab.press("enter")
}

// Opens the trip form, and fills in what's given. The rapids are left unanswered.
pub fn begin_trip(
  tab: BrowserTab,
  guide: Str,
  role: Str = "Guide",
  date: Str? = none,
  level: Str? = none,
  aboard: Str? = none,
) {
  tab.click("Log a trip")
  tab.type("Guide's name", guide)
  tab.type("Role", role)
  if date is some(typed) { tab.type("Date", typed) }
  if level is some(typed) { tab.type("Gauge level (ft)", typed) }
  if aboard is some(name) { tab.type("Trainee aboard", name) }
}

// Saves the open trip form, with a clean run at each rapid that's still unanswered.
pub fn finish_trip(tab: BrowserTab) {
  tab.click("Mark the rest clean")
  tab.click("Save trip")
}

// Presses the open form's button, and returns its complaint.
pub fn refusal(tab: BrowserTab, button: Str) -> Text {
  tab.click(button)
  complaint(tab)
}

pub fn add_guide(tab: BrowserTab, name: Str) {
  tab.click("Guides")
  tab.click("Add a guide")
  tab.type("Name", name)
  tab.click("Save guide")
}

pub fn rename_guide(tab: BrowserTab, name: Str, new_name: Str) {
  tab.click("Guides")
  tab.click("Edit {name}")
  tab.type("Name", new_name)
  tab.click("Save guide")
}

// Leaves the example for Narrows, whose one rapid is Chute. If the example has been changed, this
// stops at the question before it's erased.
pub fn start_own_log(tab: BrowserTab, trips_needed: Str? = none) {
  tab.click("Start your own log")
  tab.type("Name of the stretch", "Narrows")
  tab.type("Name of rapid 1", "Chute")
  if trips_needed is some(typed) { tab.type("Trips needed", typed) }
  tab.click("Save stretch")
}

pub fn choose_file(tab: BrowserTab, contents: [u8], button: Str = "Restore a backup") {
  tab.add_file("log.json", "application/json", contents)
  tab.click(button)
  place = if button == "Restore a backup" { 1 } else { 2 }
  tab.type(css("input[type=file]:nth-of-type({place})"), "log.json")
}

pub fn backup_of(tab: BrowserTab) -> Text {
  tab.click("Setup")
  tab.click("Download a backup")
  file = tab.downloads().last() else panic("nothing was downloaded")
  file.body.utf8_lossy()
}

// Opens a file's preview, and returns its groups.
pub fn offer_text(tab: BrowserTab, file: Str) -> List<Text> {
  tab.click("Setup")
  choose_file(tab, file.bytes, button: "Add from a backup")
  tab.texts(css(".groups b"))
}

pub fn offer(tab: BrowserTab, file: Logbook) -> List<Text> { offer_text(tab, backup.write(file)) }
