// The logbook that's saved in this browser, and the stretch that's being looked at.
import storage
import widgets/toasts
import ./day
import ./entries { Entry }
import ./example/example
import ./keeping
import ./logbook { Logbook, Stretch }

live saved = storage.records<Entry>("log")
live chosen = storage.slot("stretch", "")

pub live is_loading = @saved.is_loading
pub live is_unavailable = @saved.is_unavailable
pub live unreadable = @saved.unreadable.size

// Until something is saved, the example stands in for the log. A log that can't be read isn't an
// empty one, and mustn't have the example saved into it.
pub live is_untouched = @saved.all.is_empty() and @unreadable == 0 and not @is_unavailable
live shown = if @is_untouched { example_entries() } else { @saved.all }

pub live book: Logbook = entries.to_logbook(@shown)

pub live is_example = @book.trips.any(example.is_made_up)

// Until a stretch is chosen, the one with the most to show is.
pub live stretch: Stretch? = @book.stretches.first_where(it => it.id == @chosen.value)
  else @book.stretches.max_by(it => it.rapids.size)

fn example_entries() -> Map<Text, Entry> {
  Map.of(entries.from_logbook(example.log(day.today)), entry => (entry.key(), entry))
}

pub fn choose_stretch(id: Str) { @chosen.set(id) }

// The example is saved along with the first change to it, or that change would be the whole log.
fn keep_example() {
  if not @is_untouched { return }
  for key, entry in example_entries() { @saved.set(key, entry) }
}

fn put(entry: Entry) { @saved.set(entry.key(), entry) }

fn put_all(book: Logbook) {
  claim every trip in book.trips { put(Entry.trip(trip)) called }
  claim every id in book.unwanted { put(Entry.unwanted(id)) called }

  all = entries.from_logbook(book)
  for at, entry in all {
    invariant every done in all[..at] { put(done) called }

    put(entry)
  }
}

// A deleted trip is remembered, so that adding from a backup doesn't bring it back.
fn erase(entry: Entry) {
  @saved.remove(entry.key())
  if entry is :trip(trip) { put(:unwanted(trip.id)) }
}

fn want_again(trip_id: Str) {
  key = Entry.unwanted(trip_id).key()
  if @saved.all.has(key) { @saved.remove(key) }
}

// This comes after a change, since the change decides whose log it is.
fn ask_to_keep() {
  if not @is_example { keeping.ask_once() }
}

// `seen` is the record as it was when the change began, or none if there wasn't one. If the log has
// moved on since, saving would erase someone else's work, so this says so and returns false.
pub fn save(entry: Entry, seen: Entry?) -> Bool {
  if @shown.get(entry.key()) != seen {
    toasts.show(
      "Not saved, because this has been changed or deleted meanwhile. Open it again to see.",
      kind: :error,
    )
    return false
  }

  keep_example()
  put(entry)
  if entry is :trip(trip) { want_again(trip.id) }
  ask_to_keep()
  true
}

fn reach_device() { await until @saved.is_saved }

// Says that a change has worked, once it's on the device. If that fails, the storage says so.
pub action announce(text: Text) {
  overlap if running

  await reach_device()
  toasts.show(text, kind: :success)
}

pub fn remove(entry: Entry) {
  claim if entry is :trip(trip) { put(Entry.unwanted(trip.id)) called }

  keep_example()
  erase(entry)
  ask_to_keep()
}

pub fn remove_stretch(stretch: Stretch) {
  keep_example()
  for trip in @book.trips.filter(it => it.stretch_id == stretch.id) { erase(:trip(trip)) }

  remove(:stretch(stretch))
}

// Nothing is awaited in here, so the browser stores all of the change or none of it.
fn replace_with(book: Logbook) {
  // No trip is left out, whatever it's missing.
  claim every trip in book.trips { put(Entry.trip(trip)) called }

  for key in @saved.all.keys() + @saved.unreadable { @saved.remove(key) }

  put_all(book)
  ask_to_keep()
}

pub fn restore(backup: Logbook) { replace_with(backup) }

// `seen` is the log that the additions were worked out for. If it has changed since, this says so
// and returns false. Nothing is awaited, so the browser stores all of them or none.
pub fn add(additions: Logbook, seen: Logbook) -> Bool {
  spec has_made_up = (old @book).trips.any(it => example.is_made_up(it))
  claim result == (old @book == seen and not has_made_up and not old @is_unavailable)
  claim if result { put_all(additions) called } else { put never called }

  if @book != seen or @is_example or @is_unavailable {
    toasts.show(
      "Nothing was added, because the log changed while the preview was open. Try again.",
      kind: :error,
    )
    return false
  }

  // Otherwise a stretch that comes in with more rapids could take this one's place on the screen.
  if @stretch is some(showing) { choose_stretch(showing.id) }
  put_all(additions)
  ask_to_keep()
  true
}

// Clears the example, and begins the outfitter's own log with one stretch.
pub fn leave_example(first: Stretch) {
  claim before replace_with(_) { @book.trips.any(it => example.is_made_up(it)) }

  if not @is_example { panic("only the example can be left") }
  replace_with(Logbook { stretches: [first], guides: [], trips: [] })
}
