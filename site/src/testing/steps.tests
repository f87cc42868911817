// What a person does on the page.
import test_tabs { BrowserTab, css }
import ../backup
import ../logbook { Logbook }

pub fn enter_reading(tab: BrowserTab, level: Str) {
  tab.type("Today's reading", level)
  tab.press("enter")
}

pub fn choose_file(tab: BrowserTab, contents: [u8], button: Str = "Restore a backup") {
  tab.add_file("log.json", "application/json", contents)
  tab.click(button)
  place = if button == "Restore a backup" { 1 } else { 2 }
  tab.type(css("input[type=file]:nth-of-type({place})"), "log.json")
}

pub fn backup_of(tab: BrowserTab) -> Text {
  tab.click("Setup")
  tab.click("Download a backup")
  file = tab.downloads().last() else panic("nothing was downloaded")
  file.body.utf8_lossy()
}

// Opens a file's preview, and returns its groups.
pub fn offer_text(tab: BrowserTab, file: Str) -> List<Text> {
  tab.click("Setup")
  choose_file(tab, file.bytes, button: "Add from a backup")
  tab.texts(css(".groups b"))
}

pub fn offer(tab: BrowserTab, file: Logbook) -> List<Text> { offer_text(tab, backup.write(file)) }
