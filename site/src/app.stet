import calls { CallError }
import widgets/dialog
import widgets/toasts
import ./adding
import ./backup
import ./day
import ./example/example
import ./guide_draft
import ./keeping { BrowserKeeper, Keeper }
import ./logbook
import ./store
import ./stretch_draft
import ./trip_draft
import ./views/erasing
import ./views/guides_screen
import ./views/layout { Layout }
import ./views/rapid_screens
import ./views/setup_screen
import ./views/today_screen
import ./views/trips_screen

with Keeper = BrowserKeeper {}

// These cover every handler, action and task, including those that are added later.

// A trip is saved only as the form accepted it, or by an Undo that found that it still fits.
claim before store.save(entry, _) {
  if entry is :trip(trip) {
    (any trip_draft.Draft.finish(_, _, _) returned accepted { accepted == trip })
      or (any logbook.Logbook.still_fits(_, checked, _) returned fits { fits and checked == trip })
  }
}

// A new trip is dated by the clock, and not by what the page remembers of it.
claim before trip_draft.blank(_, _, date, _) {
  any day.read_clock() returned now { now == date }
}

// A stretch is saved only as its form accepted it.
claim before store.save(entry, _) {
  if entry is :stretch(stretch) {
    any stretch_draft.Draft.finish(_, _) returned accepted { accepted == stretch }
  }
}

claim before store.leave_example(first) {
  any stretch_draft.Draft.finish(_, _) returned accepted { accepted == first }
}

// So is a guide.
claim before store.save(entry, _) {
  if entry is :guide(guide) {
    any guide_draft.Draft.finish(_, _) returned accepted { accepted == guide }
  }
}

// A trip has Undo. Nothing else is deleted without a yes.
claim before store.remove(entry) { entry is :trip(_) or erasing.confirm returned true }
claim before store.remove_stretch(_) { erasing.confirm returned true }

// Whatever clears the log needs a yes, unless nobody has saved anything in it.
claim before store.replace_with(_) { erasing.confirm returned true or store.is_untouched }

// An outfitter's log is replaced only after a yes, and by a backup that was checked.
claim before store.restore(book) {
  erasing.confirm returned true and any backup.parse(_) returned parsed { parsed == book }
}

// That yes is to a question that counts the backup's trips with something missing.
claim before store.restore(book) {
  any backup.describe(described, _) returned words {
    described == book and any dialog.confirm(_, detail) returned true { detail.starts_with(words) }
  }
}

// A preview is of a backup that was checked, and that has none of the example's trips.
claim before adding.preview(_, file) {
  not file.trips.any(it => example.is_made_up(it))
    and any backup.parse(_) returned parsed { parsed == file }
}

// What's added is just what a preview accepted, and is checked against the log that it was of.
claim before store.add(additions, seen) {
  any adding.Preview.finish(preview, _) returned accepted {
    accepted == additions and preview.here == seen
  }
}

// A log that the browser wouldn't open isn't an empty one, so it's neither copied nor cleared.
claim before Files.download(_) {
  not store.is_unavailable and not store.book.stretches.is_empty()
}

claim before store.replace_with(_) { not store.is_unavailable }

// Nobody is told that a change has worked until the device has it.
claim before toasts.show(_, kind, _) { kind != :success or store.reach_device returned _ }

// The browser is never asked to keep the example.
claim before keeping.ask_once() { not store.is_example }

view NotFound(_: CallError) at else in Layout {
  <title>"Not found · Water Log"</title>
  <div class="empty">
    <h1>"There's no such page"</h1>
    <a href="/">"Go to today's water"</a>
  </div>
}
