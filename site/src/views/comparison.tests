import test_tabs { BrowserTab, becomes_true, css }
import ../backup
import ../keeping { Keeper }
import ../logbook { Guide, Logbook, Passage, Rapid, Stretch }
import ../testing/fake_keeper { FakeKeeper }
import ../testing/fixtures { gorge, trip }
import ../testing/logs { office_log, office_of_three }
import ../testing/shown { complaint, counts, differences }
import ../testing/steps { backup_of, offer }
import ../testing/tabs { open_office }

with test_tabs, Keeper = FakeKeeper {}

test "a changed trip stays as ours, unless the file's is chosen" {
  is_chosen = each(false, true)
  var file = office_log()
  file.trips[0] = trip(5, gate: :swim, days_ago: 9)
  tab = open_office()
  expect offer(tab, file) == ["Changed: 1 trip", "Already here: 1 trip"]
  expect tab.texts(css(".question h3")) == ["Changed: Ana on Gorge, Feb 20, 2027"]
  expect tab.texts(css(".question tr")) == [
    "Ours The file's",
    "Level 5 ft 5 ft",
    "Role Guide Guide",
    "Gate Differs Clean Swim",
    "Maw Clean Clean",
    "Notes None None",
  ]
  expect tab.is_checked("Keep ours")
  if is_chosen { tab.click("Use the file's") }
  tab.click("Add")
  expect tab.is_visible("Added 0 trips and replaced {if is_chosen { 1 } else { 0 }}.")
  expect counts(tab) == if is_chosen { "Gate 1/2, Maw 0/2" } else { "Gate 0/2, Maw 0/2" }
  expect backup.parse(backup_of(tab)).trips.size == 2
}

fn beas_flip() -> Logbook { office_log(more: [trip(5.2, maw: :flip, guide: "bea")]) }

fn open_with_typed_flip() -> BrowserTab {
  open_office(book: office_log(more: [trip(5, maw: :flip, guide: "bea")]))
}

test "a possible repeat has to be answered, and the same run stays out for good" {
  (answer, after, again) = each(
    ("Same run", "Gate 0/3, Maw 1/3", "Already here: 2 trips, Not wanted: 1 trip"),
    ("Another run", "Gate 0/4, Maw 2/4", "Already here: 3 trips"),
  )
  tab = open_with_typed_flip()
  expect offer(tab, beas_flip()) == ["Possible repeat: 1 trip", "Already here: 2 trips"]
  expect differences(tab) == ["Level Differs 5 ft 5.2 ft"]
  expect tab.count(css("dialog :checked")) == 0
  tab.click("Add")
  expect tab.is_visible("1 possible repeat needs an answer.")
  expect tab.stored_file("log/trip-{beas_flip().trips[2].id}") is none
  tab.click(answer)
  tab.click("Add")
  tab.reload()
  expect counts(tab) == after
  expect offer(tab, beas_flip()).join(", ") == again
}

test "an answer is forgotten at Cancel" {
  tab = open_with_typed_flip()
  before = backup_of(tab)
  _ = offer(tab, beas_flip())
  tab.click("Same run")
  tab.click("Cancel")
  tab.click("Discard")
  expect backup_of(tab) == before
  expect offer(tab, beas_flip()) == ["Possible repeat: 1 trip", "Already here: 2 trips"]
  expect tab.count(css("dialog :checked")) == 0
}

test "a guide's second run of the day isn't asked about, if the file has her first" {
  (morning, afternoon) = (trip(5, guide: "bea"), trip(5.2, guide: "bea"))
  tab = open_office()
  expect offer(tab, office_log(more: [morning])) == ["New: 1 trip", "Already here: 2 trips"]
  tab.click("Add")
  expect offer(tab, office_log(more: [morning, afternoon]))
    == ["New: 1 trip", "Already here: 3 trips"]
  tab.click("Add")
  expect counts(tab) == "Gate 0/4, Maw 0/4"
}

test "each possible repeat is shown beside each of our trips that day, and has its own answer" {
  tab = open_office(book: office_log(more: [trip(5), trip(5.5)]))
  _ = offer(tab, office_log(more: [trip(5.1), trip(5.2, maw: :pin)]))
  expect tab.count(css(".question")) == 2 and tab.count(css(".question table")) == 4
  tab.click(css("input[name='answer-{trip(5.2).id}'][value=bring_in]"))
  tab.click("Add")
  expect tab.is_visible("1 possible repeat needs an answer.")
  tab.click(css(".question:not(:has(:checked)) label", text: "Same run"))
  tab.click("Add")
  expect tab.is_visible("Added 1 trip and replaced 0.") and counts(tab) == "Gate 0/5, Maw 1/5"
}

test "everything that differs is marked, and the new names follow the answer" {
  var book = office_log()
  book.trips[0].passages["gone"] = Passage { outcome: :pin }
  var file = office_log()
  file.guides.push(Guide { id: "cy", name: "Cy" })
  file.stretches[0].rapids.insert(1, Rapid { id: "ledge", name: "Ledge", grade: :two })
  file.trips[0] = Trip {
    ..trip(6, guide: "cy", role: :leader, days_ago: -1, note: "Cold.", maw_note: "Go left."),
    id: book.trips[0].id,
  }

  file.trips[0].passages["ledge"] = Passage { outcome: :swim }
  tab = open_office(book: book)
  _ = offer(tab, file)
  expect tab.texts(css(".question h3")) == ["Changed: Cy on Gorge, Mar 2, 2027 After today"]
  expect differences(tab) == [
    "Guide Differs Ana Cy",
    "Date Differs Feb 20, 2027 Mar 2, 2027",
    "Level Differs 5 ft 6 ft",
    "Role Differs Guide Trip leader",
    "Ledge Differs Skipped Swim",
    "Maw Differs Clean Clean Go left.",
    "A rapid that was removed Differs Pin Skipped",
    "Notes Differs None Cold.",
  ]
  expect tab.is_visible("The file's trip would bring new names. Guide: Cy. Rapid: Ledge, on Gorge.")
  expect tab.count(css(".names, dialog .alert.warning")) == 0
  tab.click("Use the file's")
  expect tab.texts(css(".names li")) == ["Guide: Cy", "Rapid: Ledge, on Gorge"]
  expect tab.is_visible("1 incoming trip is dated after today.")
}

test "a question goes by our names, and its new rapid comes only with another run" {
  var book = office_of_three(trips: [trip(5)])
  book.guides[0].name = "Ana Ruiz"
  book.stretches[0].name = "Canyon"
  book.stretches[0].rapids[1].name = "Jaws"
  var file = office_of_three(trips: [Trip { ..trip(5, maw: :flip), id: "phone" }])
  file.stretches[0].rapids.insert(1, Rapid { id: "ledge", name: "Ledge", grade: :two })
  file.trips[0].passages["ledge"] = Passage { outcome: :swim }
  tab = open_office(book: book)
  expect offer(tab, file) == ["Possible repeat: 1 trip"]
  expect tab.texts(css(".question h3")) == ["Possible repeat: Ana Ruiz on Canyon, Feb 28, 2027"]
  expect tab.texts(css(".question tbody tr"))[2..5]
    == ["Gate Clean Clean", "Ledge Differs Skipped Swim", "Jaws Differs Clean Flip"]
  expect tab.count(css(".names")) == 0
  tab.click("Another run")
  expect tab.texts(css(".names li")) == ["Rapid: Ledge, on Canyon"]
  tab.click("Same run")
  expect tab.count(css(".names")) == 0 and complaint(tab) == ""
  tab.click("Add")
  expect backup.parse(backup_of(tab)).stretches == book.stretches
}

test "who was aboard is shown in both versions, and ours stays unless the file's is chosen" {
  is_chosen = each(false, true)
  var file = office_log(more: [
    trip(5, aboard: "c"),
    trip(5, days_ago: 2),
    trip(5.1, days_ago: 3, aboard: "b"),
  ])
  file.guides = [file.guides[0], Guide { id: "b", name: "BEA" }, Guide { id: "c", name: "Cy" }]
  rides = [
    trip(5, aboard: "bea"),
    trip(5, days_ago: 2, aboard: "bea"),
    trip(5, days_ago: 3, aboard: "bea"),
  ]
  tab = open_office(book: office_log(more: rides))
  expect offer(tab, file)
    == ["Possible repeat: 1 trip", "Changed: 2 trips", "Already here: 2 trips"]
  expect tab.texts(css(".question tr")).filter(it => it.starts_with("Trainee aboard")) == [
    "Trainee aboard Bea Bea",
    "Trainee aboard Differs Bea Cy",
    "Trainee aboard Differs Bea Nobody",
  ]
  expect tab.texts(css(".brings")) == ["The file's trip would bring new names. Guide: Cy."]
  tab.click("Same run")
  if is_chosen {
    tab.click(css("input[name='answer-{trip(5).id}'][value=bring_in]"))
  }

  tab.click("Add")
  tab.click("Today")
  expect tab.texts(css(".learners .who"))
    == if is_chosen {
      ["Bea 2 trips as a trainee", "Cy 1 trip as a trainee"]
    } else {
      ["Bea 3 trips as a trainee"]
    }
}

test "a version on another stretch is shown in that stretch's unit" {
  slot = Rapid { id: "gate", name: "Slot", grade: :two }
  var file = office_log()
  file.stretches.push(Stretch {
    ..gorge,
    id: "upper",
    name: "Upper",
    unit: :meters,
    rapids: [slot],
  })

  file.trips[0] = Trip { ..trip(5, maw: :skipped, days_ago: 9), stretch_id: "upper" }
  tab = open_office()
  _ = offer(tab, file)
  expect differences(tab) == [
    "Stretch Differs Gorge Upper",
    "Level Differs 5 ft 5 m",
    "Gate Differs Clean On another stretch",
    "Maw Differs Clean On another stretch",
    "Slot Differs On another stretch Clean",
  ]
}

test "our version says so if its guide and its stretch are gone" {
  ours = Trip { ..trip(5), guide_id: "gone", stretch_id: "gone" }
  tab = open_office(book: office_of_three(trips: [ours]))
  _ = offer(tab, office_of_three(trips: [trip(5)]))
  expect differences(tab)[..3] == [
    "Guide Differs A guide who was removed Ana",
    "Stretch Differs A stretch that was removed Gorge",
    "Level Differs 5 5 ft",
  ]
}

test "both versions fit a phone, whatever is written in them" {
  long = "Unbroken".repeat(12)
  var file = office_log()
  file.stretches[0].rapids.push(Rapid { id: "long", name: long, grade: :two })
  file.trips[0] = trip(5, maw: :portaged, days_ago: 9, note: long, maw_note: long)
  file.trips[0].passages["long"] = Passage { outcome: :swim }
  tab = open_office()
  _ = offer(tab, file)
  for width in [320, 390] {
    tab.resize(width, 800)
    for part in [css("html"), css("dialog"), css(".question"), css(".question table")] {
      expect not tab.overflows_horizontally(part)
    }
  }
}

// Both of Ana's trips are changed, one at each rapid.
fn offer_two_changes(tab: BrowserTab) {
  trips = [trip(5, gate: :swim, days_ago: 9), trip(5, maw: :portaged, days_ago: 8)].list()
  expect offer(tab, Logbook { ..office_log(), trips }) == ["Changed: 2 trips"]
}

test "no rapid's name is broken inside a word, and the versions stay side by side" {
  set_time_limit(120s)
  (gate, maw) = each(("Widowmaker", "Lunchcounter"), ("Kaiserklammschlucht", "Maw"))
  var book = office_log()
  book.stretches[0].rapids[0].name = gate
  book.stretches[0].rapids[1].name = maw
  tab = open_office(book: book)
  offer_two_changes(tab)
  for width in [320, 390, 640, 1280] {
    tab.resize(width, 900)
    one_line = tab.bounding_boxes(css(".question .label", text: "Level"))[0].height
    for name in [gate, maw] {
      heights = tab.bounding_boxes(css(".question .label", text: name)).map(it => it.height)
      expect heights.size == 2 and heights.all(height => height < 1.5 * one_line)
    }

    (heads, cells) =
      (tab.bounding_boxes(css("th[scope=col]")), tab.bounding_boxes(css(".differs td")))
    expect cells[0].y == cells[1].y and cells[0].x == heads[0].x and cells[1].x == heads[1].x
    for part in [css("html"), css("dialog"), css(".question table")] {
      expect not tab.overflows_horizontally(part)
    }
  }
}

test "the message about one file doesn't cover the buttons for the next" {
  set_time_limit(120s)
  tab = open_office()
  tab.resize(1280, 900)
  _ = offer(tab, office_log(more: [trip(5, guide: "bea")]))
  tab.click("Add")
  offer_two_changes(tab)
  for (width, height) in [(390, 800), (800, 600), (1024, 700), (1280, 900)] {
    tab.resize(width, height)
    (message, buttons) = (tab.bounding_box(css(".toasts")), tab.bounding_box(css(".form-end")))
    expect not message.overlaps(buttons)
    expect 0.0 <= message.y and buttons.y + buttons.height <= F64(height)
  }

  expect tab.is_visible("Added 1 trip and replaced 0.")
  tab.click("Add")
  expect tab.is_visible("Added 0 trips and replaced 0.")
}

test "a long preview opens at its top, and Add leads to the question that's unanswered" {
  set_time_limit(120s)
  typed = List.filled_by(20, i => trip(5, guide: "bea", days_ago: i))
  logged = List.filled_by(20, i => trip(5.2, guide: "bea", days_ago: i))
  tab = open_office(book: office_log(more: typed))
  tab.resize(390, 800)
  _ = offer(tab, office_log(more: logged))
  expect is_in_view(tab, "dialog h2") and is_in_view(tab, "dialog button.primary")
  for made in logged {
    tab.click("Add")
    same_run = "input[name='answer-{made.id}'][value=leave_out]"
    expect becomes_true(5s, () => tab.count(css(same_run)) == 1 and is_in_view(tab, same_run))
    tab.click(css(same_run))
  }

  tab.click("Add")
  expect offer(tab, office_log(more: logged)) == ["Already here: 2 trips", "Not wanted: 20 trips"]
}

fn is_in_view(tab: BrowserTab, selector: Str) -> Bool {
  0.0 <= tab.bounding_box(css(selector)).y < 780.0
}
